// A bank's presets as text.

import ./bank { Bank }
import ./batch { Batch }
import ./lanes { lane_count }

// Passes `add` the name and every value of each preset, a piece at a time.
pub fn write<E>(source: Bank, add: fn([u8]) fails E) {
  var presets = Batch(source.layout), out = ""
  for first in 0..source.count by lane_count {
    source.load(first, edit presets)
    out.clear()
    for lane in 0..presets.size {
      out.add("{first + lane + 1} ")
      presets.write_name(source.layout, lane, edit out)
      for index, parameter in source.layout.parameters {
        out.add("\n  {parameter.name} ")
        parameter.write_value(presets.codes[index][lane], edit out)
      }

      out.push('\n')
    }

    add(out)
  }
}
