// Works out which parameters have an effect on each preset's sound.

part proofs/activity

import masks
import ./batch { Batch }
import ./field { Field, Pattern }
import ./lanes { LaneSet, Row, all_lanes, column, lane_count }
import ./layout { Layout, Parameter, Route }
import ./lookup { Lookup }

// Whether a parameter affects a preset's sound, as README.md defines that.
pub spec fn is_active(layout: Layout, preset: [u8], index: Int) -> Bool {
  opaque

  require 0 <= index < layout.parameters.size

  if layout.parameters[index].route is some(r) { return is_live(layout, preset, r) }

  is_turned_up(layout, preset, index)
    or (is_enabled(layout, preset, index)
      and any r in 0..layout.routes.size { moves(layout, preset, r, index) })
}

// Whether its condition holds, and so do the conditions behind that one.
pub spec fn is_enabled(layout: Layout, preset: [u8], index: Int) -> Bool {
  require 0 <= index < layout.parameters.size
  decreases index

  condition = layout.parameters[index].condition else return true
  condition.options.contains(layout.parameters[condition.choice].code_in(preset))
    and is_enabled(layout, preset, condition.choice)
}

pub spec fn is_turned_up(layout: Layout, preset: [u8], index: Int) -> Bool {
  require 0 <= index < layout.parameters.size

  is_enabled(layout, preset, index) and not layout.parameters[index].is_neutral_in(preset)
}

pub spec fn is_live(layout: Layout, preset: [u8], r: Int) -> Bool {
  opaque

  require 0 <= r < layout.routes.size

  route = layout.routes[r]
  is_turned_up(layout, preset, route.source)
    and is_turned_up(layout, preset, route.destination)
    and is_turned_up(layout, preset, route.depth)
}

// Whether route `r` is live, and moves this parameter.
pub spec fn moves(layout: Layout, preset: [u8], r: Int, index: Int) -> Bool {
  require 0 <= r < layout.routes.size

  is_live(layout, preset, r) and aims_at(layout, preset, r, index)
}

// Whether the destination of route `r` names this parameter.
pub spec fn aims_at(layout: Layout, preset: [u8], r: Int, index: Int) -> Bool {
  require 0 <= r < layout.routes.size

  route = layout.routes[r]
  any moved in route.reachable {
    moved.parameter == index and moved.code == layout.parameters[route.destination].code_in(preset)
  }
}

// Whether each parameter's set has just the lanes in which it's active.
pub spec fn are_active(sets: [LaneSet], layout: Layout, rows: [Row]) -> Bool {
  sets.size == layout.parameters.size and every i in 0..sets.size {
    every lane in 0..lane_count {
      has_bit(sets[i], lane) == is_active(layout, column(rows, lane), i)
    }
  }
}

// What a layout says about activity, sorted into lists that each need one kind of step.
pub type Rules { gates: List<Gate>, neutrals: List<Neutral>, modulators: List<Modulator> }

// A choice, and the parameters whose conditions name it.
data Gate { choice: Size, field: Field, gated: List<Gated> }
data Gated { parameter: Size, options: Lookup }

data Neutral { parameter: Size, pattern: Pattern }

// A route. Only the destinations that have a neutral value can be made active by it.
data Modulator {
  parts: [Size; 3],
  destination: Field,
  waking_codes: Lookup,
  woken: List<Size>,  // the parameter, by each of those codes
}

pub spec fn Rules.are_for(self, layout: Layout) -> Bool {
  opaque

  are_gates(@gates, layout)
    and are_neutrals(@neutrals, layout, layout.parameters.size)
    and @modulators.size == layout.routes.size
    and every r in 0..layout.routes.size { @modulators[r].fits(layout, layout.routes[r]) }
}

pub fn Rules.of(layout: Layout) -> Rules {
  claim result.are_for(layout)

  Rules {
    gates: gates_of(layout),
    neutrals: neutrals_of(layout),
    modulators: layout.routes.map(route => Modulator.of(layout, route)),
  }
}

// They're in the order of their choices.
fn gates_of(layout: Layout) -> List<Gate> {
  claim are_gates(result, layout)

  var all = List.filled_by(layout.parameters.size, choice => Gate {
    choice,
    field: layout.parameters[choice].field,
    gated: [],
  })

  for index, parameter in layout.parameters {
    invariant every i in 0..all.size {
      all[i].choice == i
        and all[i].field == layout.parameters[i].field
        and are_gated(all[i].gated, i, layout, index)
    }

    condition = parameter.condition else continue
    all[condition.choice].gated.push(Gated { parameter: index, options: condition.options })
  }

  all.filter(gate => not gate.gated.is_empty())
}

fn neutrals_of(layout: Layout) -> List<Neutral> {
  claim are_neutrals(result, layout, layout.parameters.size)

  var neutrals = List<Neutral>()
  for index, parameter in layout.parameters {
    if not parameter.is_default_neutral { continue }
    prove parameter.is_sound()
    neutrals.push(Neutral {
      parameter: index,
      pattern: parameter.field.pattern(parameter.default_code),
    })
  }

  neutrals
}

fn Modulator.of(layout: Layout, route: Route) -> Modulator {
  claim if route.fits(layout.parameters) { result.fits(layout, route) }

  waking = route.reachable.filter(
    destination => layout.parameters[destination.parameter].is_default_neutral
  )
  var woken = List<Size>()
  prove if route.fits(layout.parameters) {
    every one in waking {
      every other in waking { one.code != other.code or one.parameter == other.parameter }
    }
  } by {
    prove layout.parameters[route.destination].is_sound()
  }

  for done, destination in waking {
    invariant if route.fits(layout.parameters) {
      every k in 0..done { woken.get(waking[k].code) == waking[k].parameter }
    }

    woken.grow_to(Int(destination.code) + 1, 0)
    woken[destination.code] = destination.parameter
  }

  Modulator {
    parts: [route.source, route.destination, route.depth],
    destination: layout.parameters[route.destination].field,
    waking_codes: Lookup.of_set(waking.map(destination => destination.code)),
    woken,
  }
}

// Each list has an item for each of the layout's parameters.
pub type Activity {
  enabled: List<LaneSet>,  // where its condition holds, and so do the conditions behind that one
  pub readonly active: List<LaneSet>,
}

pub fn Activity.new(layout: Layout) -> Activity {
  everywhere = List.filled(layout.parameters.size, all_lanes)
  Activity { enabled: everywhere, active: everywhere }
}

// `layout` is the one that the rules are for, and is only there for the claim.
pub simd fn Activity.update(edit self, layout: Layout, rules: Rules, presets: Batch) {
  require @enabled.size == layout.parameters.size, @active.size == layout.parameters.size
  proved require rules.are_for(layout)
  claim are_active(@active, layout, presets.rows)

  pass_gates(layout, rules.gates, presets.rows, edit @enabled)
  @active.copy_from(@enabled)
  mute_neutrals(layout, rules.neutrals, presets.rows, edit @active)
  follow_routes(layout, rules.modulators, presets.rows, @enabled, edit @active)
}

// A condition names an earlier parameter, so one pass settles them all.
inline fn pass_gates(layout: Layout, gates: [Gate], rows: [Row], edit enabled: [LaneSet]) {
  proved require enabled.size == layout.parameters.size, are_gates(gates, layout)
  claim every i in 0..enabled.size { is_settled(enabled[i], layout, rows, i) }

  enabled.fill(all_lanes)
  for done, gate in gates {
    invariant every i in 0..enabled.size {
      if layout.parameters[i].condition is none
          or any g in 0..done { layout.parameters[i].depends_on(gates[g].choice) } {
        is_settled(enabled[i], layout, rows, i)
      }
    }

    pass_gate(layout, gate, rows, edit enabled)
  }
}

inline fn pass_gate(layout: Layout, gate: Gate, rows: [Row], edit enabled: [LaneSet]) {
  proved require enabled.size == layout.parameters.size,
    gate.fits(layout),
    is_settled(enabled[gate.choice], layout, rows, gate.choice)
  claim every i in 0..enabled.size {
    if layout.parameters[i].depends_on(gate.choice) {
      is_settled(enabled[i], layout, rows, i)
    } else {
      enabled[i] == (old enabled)[i]
    }
  }

  (codes, open) = (gate.field.read_narrow(rows), enabled[gate.choice])
  for done, gated in gate.gated {
    invariant every k in 0..done {
      is_settled(enabled[gate.gated[k].parameter], layout, rows, gate.gated[k].parameter)
    }

    enabled[gated.parameter] = open & gated.options.has(codes)
    prove is_settled(enabled[gated.parameter], layout, rows, gated.parameter)
  }
}

inline fn mute_neutrals(layout: Layout, neutrals: [Neutral], rows: [Row], edit active: [LaneSet]) {
  proved require active.size == layout.parameters.size, are_neutrals(neutrals, layout, active.size)
  claim every i in 0..active.size {
    every lane in 0..lane_count {
      has_bit(active[i], lane)
        == (has_bit((old active)[i], lane)
          and not layout.parameters[i].is_neutral_in(column(rows, lane)))
    }
  }

  for done, neutral in neutrals {
    invariant every i in 0..active.size {
      every lane in 0..lane_count {
        has_bit(active[i], lane)
          == (has_bit((old active)[i], lane)
            and not (layout.parameters[i].is_neutral_in(column(rows, lane))
              and any k in 0..done { neutrals[k].parameter == i }))
      }
    }

    active[neutral.parameter] &= ~neutral.pattern.lanes(rows)
  }
}

inline fn follow_routes(
  layout: Layout,
  routes: [Modulator],
  rows: [Row],
  enabled: [LaneSet],
  edit active: [LaneSet],
) {
  proved require enabled.size == layout.parameters.size,
    active.size == enabled.size,
    routes.size == layout.routes.size
  proved require every r in 0..routes.size { routes[r].fits(layout, layout.routes[r]) }
  proved require every i in 0..enabled.size { is_settled(enabled[i], layout, rows, i) }
  proved require are_active_so_far(active, layout, rows, 0)
  claim are_active_so_far(active, layout, rows, routes.size)

  for r, route in routes {
    invariant are_active_so_far(active, layout, rows, r)

    // No part of a route has an effect unless all three do.
    live = active[route.parts[0]] & active[route.parts[1]] & active[route.parts[2]]
    prove every lane in 0..lane_count {
      has_bit(live, lane) == is_live(layout, column(rows, lane), r)
    }

    // A route moves its destination off its neutral value, and so makes it active.
    codes = route.destination.read_narrow(rows)
    prove layout.parameters[layout.routes[r].destination].is_sound()
    wake(live & route.waking_codes.has(codes), codes, route.woken, enabled, edit active)
    (active[route.parts[0]], active[route.parts[1]], active[route.parts[2]]) = (live, live, live)
    prove every i in 0..active.size {
      every lane in 0..lane_count {
        has_bit(active[i], lane) == is_active_so_far(layout, column(rows, lane), i, r + 1)
      }
    } by {
      one_more_route(layout, column(rows, lane), i, r, route)
    }
  }
}

// In each of these lanes, makes the parameter that its code names active, if that's enabled.
inline fn wake(
  lanes: LaneSet,
  codes: Row,
  woken: [Size],
  enabled: [LaneSet],
  edit active: [LaneSet],
) {
  proved require active.size == enabled.size
  claim every i in 0..active.size {
    every lane in 0..lane_count {
      has_bit(active[i], lane)
        == (has_bit((old active)[i], lane)
          or (has_bit(lanes, lane) and woken.get(codes[lane]) == i and has_bit(enabled[i], lane)))
    }
  }

  var left = lanes
  while left != 0 {
    invariant every lane in 0..lane_count { has_bit(lanes, lane) or not has_bit(left, lane) }
    invariant every i in 0..active.size {
      every lane in 0..lane_count {
        has_bit(active[i], lane)
          == (has_bit((old active)[i], lane)
            or (has_bit(lanes, lane)
              and not has_bit(left, lane)
              and woken.get(codes[lane]) == i
              and has_bit(enabled[i], lane)))
      }
    }

    next = masks.first_set_bit(left)
    moved = woken[codes[next]]
    active[moved] |= enabled[moved] & (u64(1) << next)
    left = masks.clear_first_set_bit(left)
  }
}

// Some of the lanes in which a parameter is active, found without working out all the others. It
// has none for a part of a route, or for a parameter that's behind two conditions.
pub inline fn surely_active(layout: Layout, index: Size, rows: [Row]) -> LaneSet {
  require index < layout.parameters.size
  claim every lane in 0..lane_count {
    if has_bit(result, lane) { is_active(layout, column(rows, lane), index) }
  }

  parameter = layout.parameters[index]
  if parameter.route is not none { return 0 }

  turned_up = ~parameter.neutral_lanes(rows)
  condition = parameter.condition else return turned_up
  choice = layout.parameters[condition.choice]
  if choice.condition is not none { return 0 }
  turned_up & condition.options.has(choice.field.read_narrow(rows))
}
