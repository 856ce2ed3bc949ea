// Works out which parameters have an effect on each preset's sound.

import ./batch { Batch }
import ./field { Field, Pattern }
import ./lanes { LaneSet, Row, all_lanes, each_lane }
import ./layout { Layout, Route }
import ./lookup { Lookup }

// What a layout says about activity, sorted into lists that each need one kind of step.
pub type Rules { gates: List<Gate>, neutrals: List<Neutral>, modulators: List<Modulator> }

// A choice, and the parameters whose conditions name it.
data Gate { choice: Size, field: Field, gated: List<Gated> }
data Gated { parameter: Size, options: Lookup }

data Neutral { parameter: Size, pattern: Pattern }

// A route. Only the destinations that have a neutral value can be made active by it.
data Modulator {
  parts: [Size; 3],
  destination: Field,
  waking_codes: Lookup,
  woken: List<Size>,  // the parameter, by each of those codes
}

pub fn Rules.of(layout: Layout) -> Rules {
  var gates = Map<Size, Gate>(), neutrals = List<Neutral>()
  for index, parameter in layout.parameters {
    if parameter.condition is some(condition) {
      choice = condition.choice
      edit gate = gates.get_or_insert(choice, Gate {
        choice,
        field: layout.parameters[choice].field,
        gated: [],
      })

      gate.gated.push(Gated { parameter: index, options: condition.options })
    }

    if parameter.is_default_neutral {
      neutrals.push(Neutral {
        parameter: index,
        pattern: parameter.field.pattern(parameter.default_code),
      })
    }
  }

  Rules {
    gates: gates.values().sorted_by(gate => gate.choice),
    neutrals,
    modulators: layout.routes.map(route => Modulator.of(layout, route)),
  }
}

fn Modulator.of(layout: Layout, route: Route) -> Modulator {
  waking = route.reachable.filter(
    destination => layout.parameters[destination.parameter].is_default_neutral
  )
  var woken = List<Size>()
  for destination in waking {
    woken.grow_to(Int(destination.code) + 1, 0)
    woken[destination.code] = destination.parameter
  }

  Modulator {
    parts: [route.source, route.destination, route.depth],
    destination: layout.parameters[route.destination].field,
    waking_codes: Lookup.of_set(waking.map(destination => destination.code)),
    woken,
  }
}

// Each list has an item for each of the layout's parameters.
pub type Activity {
  enabled: List<LaneSet>,  // where its condition holds, and so do the conditions behind that one
  pub readonly active: List<LaneSet>,
}

pub fn Activity.new(layout: Layout) -> Activity {
  everywhere = List.filled(layout.parameters.size, all_lanes)
  Activity { enabled: everywhere, active: everywhere }
}

pub simd fn Activity.update(edit self, rules: Rules, presets: Batch) {
  // A condition names an earlier parameter, so one pass settles them all.
  for gate in rules.gates {
    (codes, open) = (gate.field.read_narrow(presets.rows), @enabled[gate.choice])
    for gated in gate.gated { @enabled[gated.parameter] = open & gated.options.has(codes) }
  }

  @active.copy_from(@enabled)
  for neutral in rules.neutrals {
    @active[neutral.parameter] &= ~neutral.pattern.lanes(presets.rows)
  }

  for route in rules.modulators {
    // No part of a route has an effect unless all three do.
    live = @active[route.parts[0]] & @active[route.parts[1]] & @active[route.parts[2]]
    for part in route.parts { @active[part] = live }

    // A route moves its destination off its neutral value, and so makes it active.
    codes = route.destination.read_narrow(presets.rows)
    each_lane(live & route.waking_codes.has(codes), lane => {
      moved = route.woken[codes[lane]]
      @active[moved] |= @enabled[moved] & (u64(1) << lane)
    })
  }
}

// Some of the lanes in which a parameter is active, found without working out all the others. It
// has none for a part of a route, or for a parameter that's behind two conditions.
pub inline fn surely_active(layout: Layout, index: Size, rows: [Row]) -> LaneSet {
  parameter = layout.parameters[index]
  if parameter.route is not none { return 0 }

  turned_up = ~parameter.neutral_lanes(rows)
  condition = parameter.condition else return turned_up
  choice = layout.parameters[condition.choice]
  if choice.condition is not none { return 0 }
  turned_up & condition.options.has(choice.field.read_narrow(rows))
}
