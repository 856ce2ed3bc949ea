// Migrates a whole bank, on all cores. Each pass over it returns how many presets changed.

import ./bank { Run }
import ./bank_file { BankFile }
import ./batch
import ./changes { Changes, Kind }
import ./conveyor { Output }
import ./lanes { lane_count }
import ./migration { Migration }
import ./plan { Plan }
import ./report

// What a pass is for: to save the new bank, to print the report's lines, or only to count.
pub type Goal = save(Path) | report | count

pub fn migrate(plan: Plan, source: BankFile, goal: Goal) -> Size {
  proved require identical(source.layout, plan.source)

  output: Output = match goal {
    :save(path) => :file(path)
    :report => :stdout
    :count => :nowhere
  }

  kinds = changes.possible(plan)
  share = batch.share_of_work(max(plan.source.preset_size, plan.target.preset_size))
  conveyor.run(
    source.count.ceil_div(share),
    output,
    () => Worker { migration: Migration(plan), found: Changes(plan) },
    (edit worker, index, edit out) => source.with_run(
      index * share,
      share,
      edit worker.dumps,
      run => {
        migrate_run(plan, run, goal, kinds, edit worker.migration, edit worker.found, edit out)
      },
    ),
  )
}

type Worker { migration: Migration, found: Changes, dumps: List<u8> = [] }

fn migrate_run(
  plan: Plan,
  run: Run,
  goal: Goal,
  kinds: [Kind],
  edit migration: Migration,
  edit found: Changes,
  edit out: List<u8>,
) -> Size {
  var changed: Size = 0, lines = ""
  for first in run.start..run.end by lane_count {
    migration.convert(plan, run, first)
    migration.find_activity(plan)
    changed_lanes = found.find(plan, migration)
    changed += changed_lanes.count_ones()
    match goal {
      :save(_) => migration.after.write_dumps(plan.target, first, run.count, edit out)
      :report => {
        lines.clear()
        report.write_batch(plan, migration, kinds, found, changed_lanes, first, edit lines)
        out.extend(lines)
      }
      :count => {}
    }
  }

  changed
}
