// What the rules say about a layout, and how far each pass over them has got.

part of activity

spec fn are_gates(gates: [Gate], layout: Layout) -> Bool {
  (every g in 0..gates.size { gates[g].fits(layout) })
    and (every g in 0..gates.size {
      every h in 0..g { gates[h].choice < gates[g].choice }
    })
    and every i in 0..layout.parameters.size {
      if layout.parameters[i].condition is some(condition) {
        any gate in gates { gate.choice == condition.choice }
      }
    }
}

spec fn Gate.fits(self, layout: Layout) -> Bool {
  @choice < layout.parameters.size
    and @field == layout.parameters[@choice].field
    and are_gated(@gated, @choice, layout, layout.parameters.size)
}

// Whether these are the parameters below `end` whose conditions name this choice.
spec fn are_gated(gated: [Gated], choice: Int, layout: Layout, end: Int) -> Bool {
  end <= layout.parameters.size
    and (every each in gated {
      each.parameter < end
        and layout.parameters[each.parameter].condition is some(condition)
        and condition.choice == choice
        and condition.options == each.options
    })
    and every i in 0..end {
      if layout.parameters[i].depends_on(choice) {
        any each in gated { each.parameter == i }
      }
    }
}

spec fn are_neutrals(neutrals: [Neutral], layout: Layout, end: Int) -> Bool {
  end <= layout.parameters.size
    and (every neutral in neutrals {
      neutral.parameter < end and neutral.fits(layout.parameters[neutral.parameter])
    })
    and every i in 0..end {
      if layout.parameters[i].is_default_neutral {
        any neutral in neutrals { neutral.parameter == i }
      }
    }
}

spec fn Neutral.fits(self, parameter: Parameter) -> Bool {
  parameter.is_default_neutral and @pattern.stands_for(parameter.field, parameter.default_code)
}

spec fn Modulator.fits(self, layout: Layout, route: Route) -> Bool {
  route.fits(layout.parameters)
    and @parts[0] == route.source
    and @parts[1] == route.destination
    and @parts[2] == route.depth
    and @destination == layout.parameters[route.destination].field
    and (every moved in route.reachable {
      if layout.parameters[moved.parameter].is_default_neutral {
        @waking_codes.contains(moved.code) and @woken.get(moved.code) == moved.parameter
      }
    })
    and every code: u8 {
      if @waking_codes.contains(code) {
        any moved in route.reachable {
          moved.code == code and layout.parameters[moved.parameter].is_default_neutral
        }
      }
    }
}

// Whether these are just the lanes in which a parameter is enabled.
spec fn is_settled(enabled: LaneSet, layout: Layout, rows: [Row], i: Int) -> Bool {
  opaque

  0 <= i < layout.parameters.size and every lane in 0..lane_count {
    has_bit(enabled, lane) == is_enabled(layout, column(rows, lane), i)
  }
}

// Whether a parameter is active, going by only the first `count` routes.
spec fn is_active_so_far(layout: Layout, preset: [u8], index: Int, count: Int) -> Bool {
  opaque

  require 0 <= index < layout.parameters.size, count <= layout.routes.size

  if layout.parameters[index].route is some(r) {
    if r < count { is_live(layout, preset, r) } else { is_turned_up(layout, preset, index) }
  } else {
    is_turned_up(layout, preset, index)
      or (is_enabled(layout, preset, index)
        and any r in 0..count { moves(layout, preset, r, index) })
  }
}

spec fn are_active_so_far(sets: [LaneSet], layout: Layout, rows: [Row], count: Int) -> Bool {
  sets.size == layout.parameters.size and count <= layout.routes.size and every i in 0..sets.size {
    every lane in 0..lane_count {
      has_bit(sets[i], lane) == is_active_so_far(layout, column(rows, lane), i, count)
    }
  }
}

proof fn one_more_route(layout: Layout, preset: [u8], index: Int, r: Int, route: Modulator) {
  require 0 <= index < layout.parameters.size,
    0 <= r < layout.routes.size,
    route.fits(layout, layout.routes[r])

  spec code = route.destination.code_in(preset)
  claim is_active_so_far(layout, preset, index, r + 1)
    == if layout.routes[r].has_part(index) {
      is_live(layout, preset, r)
    } else {
      is_active_so_far(layout, preset, index, r)
        or (is_live(layout, preset, r)
          and route.waking_codes.contains(code)
          and route.woken.get(code) == index
          and is_enabled(layout, preset, index))
    }
}

// A destination's option that isn't neutral aims its route at the parameter of that name.
pub proof fn options_name_parameters(layout: Layout, preset: [u8], r: Size, name: Str) {
  require r < layout.routes.size

  spec destination = layout.parameters[layout.routes[r].destination]

  require destination.offers(name, destination.code_in(preset))

  claim layout.positions.get(name) is some(i) and aims_at(layout, preset, r, i)

  prove destination.is_sound(), layout.routes[r].fits(layout.parameters)
}
