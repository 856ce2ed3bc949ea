// A bank's presets as text.

import ./bank { Run }
import ./bank_file { BankFile }
import ./batch { Batch }
import ./conveyor
import ./lanes { lane_count }
import ./lines { Column, Line, Presets }
import ./sheets { Sheets }

// About how many lines to give a core at a time.
const lines_per_share = 1 << 14

// Prints the name and every value of each preset.
pub fn print(source: BankFile) {
  lines_per_preset = source.layout.parameters.size + 1
  share = min(
    lines_per_share.ceil_div(lines_per_preset).round_up(lane_count),
    min(sheets.most_presets(lines_per_preset), batch.share_of_work(source.layout.preset_size)),
  )

  lines = source.layout.parameters.map(
    parameter => Line.of_one("  {parameter.name} ", Column.of(parameter, :source))
  )
  _ = conveyor.run(
    source.count.ceil_div(share),
    :stdout,
    () => Worker { presets: Batch(source.layout) },
    (edit worker, index, edit out) => {
      source.with_run(
        index * share,
        share,
        edit worker.dumps,
        run => write_run(run, lines, edit worker.presets, edit worker.sheets, edit out),
      )
      0
    },
  )
}

type Worker { presets: Batch, sheets: Sheets = Sheets(), dumps: List<u8> = [] }

fn write_run(
  run: Run,
  lines: [Line],
  edit presets: Batch,
  edit sheets: Sheets,
  edit out: List<u8>,
) {
  for first in run.start..run.end by lane_count {
    run.load(first, edit presets)
    sheets.add_headings(presets, run.layout.name, first)
    sheets.add_words(presets.lanes(), "\n")
    for line in lines {
      line.add_to(edit sheets, presets.lanes(), Presets { source: presets.rows, target: [] })
    }

    sheets.move_to(edit out)
  }
}
