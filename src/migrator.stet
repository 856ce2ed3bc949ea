// Migrates a whole bank, on all cores. Each pass over it returns how many presets changed.

import ./bank { Run }
import ./bank_file { BankFile }
import ./batch
import ./changes
import ./conveyor { Output }
import ./lanes { lane_count }
import ./migration { Migration }
import ./plan { Plan }
import ./report

// What a pass is for: to save the new bank, to print the report's lines, or only to count.
pub type Goal = save(Path) | report | count

pub fn migrate(plan: Plan, source: BankFile, goal: Goal) -> Size {
  proved require identical(source.layout, plan.source)

  output: Output = match goal {
    :save(path) => :file(path)
    :report => :stdout
    :count => :nowhere
  }

  share = batch.share_of_work(max(plan.source.preset_size, plan.target.preset_size))
  conveyor.run(
    source.count.ceil_div(share),
    output,
    () => Worker { migration: Migration(plan) },
    (edit worker, index, edit out) => source.with_run(
      index * share,
      share,
      edit worker.dumps,
      run => {
        migrate_run(plan, run, goal, edit worker.migration, edit out)
      },
    ),
  )
}

type Worker { migration: Migration, dumps: List<u8> = [] }

fn migrate_run(
  plan: Plan,
  run: Run,
  goal: Goal,
  edit migration: Migration,
  edit out: List<u8>,
) -> Size {
  var changed: Size = 0, lines = ""
  for first in run.start..run.end by lane_count {
    migration.convert(plan, run, first)
    migration.find_activity(plan)
    found = changes.find(plan, migration)
    changed += (changes.changed_lanes(found) & migration.before.lanes()).count_ones()
    match goal {
      :save(_) => migration.after.write_dumps(plan.target, first, run.count, edit out)
      :report => {
        lines.clear()
        report.write_batch(plan, migration, found, first, edit lines)
        out.extend(lines)
      }
      :count => {}
    }
  }

  changed
}
