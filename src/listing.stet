// A bank's presets as text.

import ./bank { Run }
import ./bank_file { BankFile }
import ./batch { Batch }
import ./conveyor
import ./lanes { lane_count }

// About how many lines to give a core at a time.
const lines_per_share = 1 << 14

// Prints the name and every value of each preset.
pub fn print(source: BankFile) {
  lines_per_preset = source.layout.parameters.size + 1
  share = min(
    lines_per_share.ceil_div(lines_per_preset).round_up(lane_count),
    batch.share_of_work(source.layout.preset_size),
  )

  _ = conveyor.run(
    source.count.ceil_div(share),
    :stdout,
    () => Worker { presets: Batch(source.layout) },
    (edit worker, index, edit out) => {
      source.with_run(
        index * share,
        share,
        edit worker.dumps,
        run => write_run(run, edit worker.presets, edit out),
      )
      0
    },
  )
}

type Worker { presets: Batch, dumps: List<u8> = [] }

fn write_run(run: Run, edit presets: Batch, edit out: List<u8>) {
  var lines = ""
  for first in run.start..run.end by lane_count {
    run.load(first, edit presets)
    for lane in 0..presets.size {
      lines.clear()
      lines.add("{first + lane + 1} ")
      presets.write_name(run.layout, lane, edit lines)
      for parameter in run.layout.parameters {
        lines.add("\n  {parameter.name} ")
        parameter.write_value(parameter.field.read_lane(presets.rows, lane), edit lines)
      }

      lines.push('\n')
      out.extend(lines)
    }
  }
}
