// Migrates a whole bank, on all cores. Each pass over it returns how many presets changed.

import ./bank_file { BankFile }
import ./batch
import ./changes { Changes }
import ./conveyor
import ./draft
import ./dump
import ./lanes { LaneSet, lane_count }
import ./migration { Migration }
import ./plan { Plan }
import ./report { Wording }
import ./sheets { Sheets }

// Saves the new bank. Unless `counts_changes`, it doesn't look for any, and returns 0.
pub fn save(plan: Plan, source: BankFile, path: Path, counts_changes: Bool) -> Size {
  proved require identical(source.layout, plan.source)

  share = share_of_work(plan)
  stride = dump.total_size(plan.target.preset_size)
  draft.save(
    path,
    source.count * stride,
    share * stride,
    () => Worker(plan, source),
    (edit worker, index, edit out) => {
      worker.each_batch(index * share, share, (edit migration, edit found, first) => {
        edit dumps = out[(first - index * share) * stride..][..migration.after.size * stride]
        migration.write_dumps(first, source.count, edit dumps)
        if counts_changes { found.find_any(migration) } else { 0 }
      })
    },
  )
}

// Prints a line for each preset, and one below it for each change.
pub fn print_report(plan: Plan, source: BankFile) -> Size {
  proved require identical(source.layout, plan.source)

  share = min(share_of_work(plan), sheets.most_presets(1 + plan.dropped.size + plan.added.size))
  wording = Wording(plan)
  conveyor.run(
    source.count.ceil_div(share),
    :stdout,
    () => (Worker(plan, source), Sheets()),
    (edit state, index, edit out) => {
      state.0.each_batch(index * share, share, (edit migration, edit found, first) => {
        changed = found.find(migration)
        wording.write_batch(migration, found, changed, first, edit state.1)
        state.1.move_to(edit out)
        changed
      })
    },
  )
}

pub fn count_changes(plan: Plan, source: BankFile) -> Size {
  proved require identical(source.layout, plan.source)

  share = share_of_work(plan)
  conveyor.run(
    source.count.ceil_div(share),
    :nowhere,
    () => Worker(plan, source),
    (edit worker, index, edit _) => {
      worker.each_batch(
        index * share,
        share,
        (edit migration, edit found, _) => found.find_any(migration),
      )
    },
  )
}

fn share_of_work(plan: Plan) -> Size {
  batch.share_of_work(max(plan.source.preset_size, plan.target.preset_size))
}

// One core's memory, which is reused for each of its runs.
type Worker { source: read BankFile, migration: Migration, found: Changes, dumps: List<u8> = [] }
  claim identical(@source.layout, @migration.plan.source)

fn Worker.new(plan: read Plan, source: read BankFile) -> Worker {
  proved require identical(source.layout, plan.source)

  Worker { source, migration: Migration(plan), found: Changes(plan) }
}

// Converts a run of presets. `finish` gets each batch, with the index of its first preset, and
// returns the lanes to count.
fn Worker.each_batch(
  edit self,
  start: Size,
  share: Size,
  finish: fn(edit Migration, edit Changes, Size) -> LaneSet,
) -> Size {
  @source.with_run(start, share, edit @dumps, run => {
    var count: Size = 0
    for first in run.start..run.end by lane_count {
      @migration.convert(run, first)
      count += finish(edit @migration, edit @found, first).count_ones()
    }

    count
  })
}
