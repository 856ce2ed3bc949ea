// Works out which parameters have an effect on each preset's sound.

import ./lanes { LaneSet, Row, all_lanes, lanes_where }
import ./layout { Layout }

// Each list has an item for each of the layout's parameters.
pub type Activity {
  enabled: List<LaneSet>,  // where its condition holds, and so do the conditions behind that one
  pub readonly active: List<LaneSet>,
}

pub fn Activity.new(layout: Layout) -> Activity {
  nowhere = List.filled(layout.parameters.size, LaneSet(0))
  Activity { enabled: nowhere, active: nowhere }
}

pub simd fn Activity.update(edit self, layout: Layout, rows: [Row]) {
  // A condition names an earlier parameter, so one pass settles them all.
  for index, parameter in layout.parameters {
    @enabled[index] = if parameter.condition is some(condition) {
      @enabled[condition.choice]
        & condition.options.has(layout.parameters[condition.choice].field.read_narrow(rows))
    } else {
      all_lanes
    }

    @active[index] = @enabled[index] & ~parameter.neutral_lanes(rows)
  }

  for route in layout.routes {
    // No part of a route has an effect unless all three do.
    live = @active[route.source] & @active[route.destination] & @active[route.depth]
    for part in [route.source, route.destination, route.depth] { @active[part] = live }

    // A route moves its destination off its neutral value, and so makes it active.
    codes = layout.parameters[route.destination].field.read_narrow(rows)
    for destination in route.reachable {
      code = destination.code
      moved = live & lanes_where(lane => codes[lane] == code)
      @active[destination.parameter] |= moved & @enabled[destination.parameter]
    }
  }
}
