// Works out which parameters have an effect on each preset's sound.

import ./lanes { Codes, LaneSet, all_lanes, lanes_where }
import ./layout { Layout, Parameter }

// Each list has an item for each of the layout's parameters.
pub type Activity {
  enabled: List<LaneSet>,  // where its condition holds, and so do the conditions behind that one
  pub readonly active: List<LaneSet>,
}

pub fn Activity.new(layout: Layout) -> Activity {
  nowhere = List.filled(layout.parameters.size, LaneSet(0))
  Activity { enabled: nowhere, active: nowhere }
}

pub simd fn Activity.update(edit self, layout: Layout, codes: [Codes]) {
  // A condition names an earlier parameter, so one pass settles them all.
  for index, parameter in layout.parameters {
    @enabled[index] = if parameter.condition is some(condition) {
      @enabled[condition.choice] & condition.options.has(codes[condition.choice])
    } else {
      all_lanes
    }

    @active[index] = @enabled[index] & ~neutral_lanes(parameter, codes[index])
  }
}

inline fn neutral_lanes(parameter: Parameter, codes: Codes) -> LaneSet {
  code = parameter.default_code
  if parameter.is_default_neutral { lanes_where(lane => codes[lane] == code) } else { 0 }
}
