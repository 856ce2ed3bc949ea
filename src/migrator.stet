// Migrates a whole bank, on all cores. Each pass over it returns how many presets changed.

import ./bank { Run }
import ./bank_file { BankFile }
import ./batch
import ./changes { Changes }
import ./conveyor
import ./draft
import ./dump { PresetCount, dump_at }
import ./lanes { LaneSet, lane_count }
import ./migration { Migration, is_migrated }
import ./plan { Plan }
import ./report { Wording }
import ./sheets { Sheets }

// Saves the new bank. Unless `counts_changes`, it doesn't look for any, and returns 0.
pub fn save(plan: Plan, source: BankFile, path: Path, counts_changes: Bool) -> Size {
  proved require identical(source.layout, plan.source)
  claim before draft.save(_, size, piece_size) {
    size == source.count * dump.total_size(plan.target.preset_size)
      and covers(size.ceil_div(piece_size), share_of_work(plan), source)
  }

  share = share_of_work(plan)
  stride = dump.total_size(plan.target.preset_size)
  draft.save(
    path,
    source.count * stride,
    share * stride,
    () => Worker(plan, source),
    (edit worker, index, edit out) => worker.write_piece(
      index * share,
      share,
      counts_changes,
      edit out,
    ),
  )
}

// Prints a line for each preset, and one below it for each change.
pub fn print_report(plan: Plan, source: BankFile) -> Size {
  proved require identical(source.layout, plan.source)
  claim before conveyor.run(pieces) { covers(pieces, share_of_report(plan), source) }

  share = share_of_report(plan)
  wording = Wording(plan)
  conveyor.run(
    source.count.ceil_div(share),
    :stdout,
    () => (Worker(plan, source), Sheets()),
    (edit state, index, edit out) => {
      state.0.each_batch(index * share, share, (migration, edit found, first) => {
        changed = found.find(migration)
        wording.write_batch(migration, found, changed, first, edit state.1)
        state.1.move_to(edit out)
        changed
      })
    },
  )
}

pub fn count_changes(plan: Plan, source: BankFile) -> Size {
  proved require identical(source.layout, plan.source)
  claim before conveyor.run(pieces) { covers(pieces, share_of_work(plan), source) }

  share = share_of_work(plan)
  conveyor.run(
    source.count.ceil_div(share),
    :nowhere,
    () => Worker(plan, source),
    (edit worker, index, edit _) => {
      worker.each_batch(
        index * share,
        share,
        (migration, edit found, _) => found.find_any(migration),
      )
    },
  )
}

// Whether this many pieces take in every preset of the bank.
spec fn covers(pieces: Int, share: Int, source: BankFile) -> Bool { pieces * share >= source.count }

fn share_of_work(plan: Plan) -> Size {
  batch.share_of_work(max(plan.source.preset_size, plan.target.preset_size))
}

fn share_of_report(plan: Plan) -> Size {
  min(share_of_work(plan), sheets.most_presets(report.most_lines(plan)))
}

// One core's memory, which is reused for each of its runs.
type Worker { source: read BankFile, migration: Migration, found: Changes, dumps: List<u8> = [] }
  claim identical(@source.layout, @migration.plan.source)

fn Worker.new(plan: read Plan, source: read BankFile) -> Worker {
  proved require identical(source.layout, plan.source)

  Worker { source, migration: Migration(plan), found: Changes(plan) }
}

// Fills `out` with the new dumps of `share` presets from `start` on, or of as many as are left.
fn Worker.write_piece(
  edit self,
  start: PresetCount,
  share: Size,
  counts_changes: Bool,
  edit out: [u8],
) -> Size {
  spec plan = (old @migration).plan
  claim every bytes: List<u8> {
    if succeeds and @source.holds(bytes) {
      every index in start..min(start + share, @source.count) {
        is_migrated(
          plan,
          dump_at(bytes, index, plan.source.preset_size),
          dump_at(out, index - start, plan.target.preset_size),
          index,
          @source.count,
        )
      }
    }
  }

  @source.with_run(
    start,
    share,
    edit @dumps,
    run => write_run(run, counts_changes, edit @migration, edit @found, edit out),
  )
}

fn write_run(
  run: Run,
  counts_changes: Bool,
  edit migration: Migration,
  edit found: Changes,
  edit out: [u8],
) -> Size {
  proved require identical(run.layout, migration.plan.source)
  claim identical(migration.plan, old migration.plan)
  claim if succeeds { has_written(migration.plan, run, run.end, out) }

  stride = dump.total_size(migration.plan.target.preset_size)
  var count: Size = 0
  for first in run.start..run.end by lane_count {
    // Each batch adds its dumps after those of the batches before it.
    invariant has_written(migration.plan, run, min(first, run.end), out)

    size = min(run.end - first, lane_count)
    spec earlier = out
    migration.convert_into(run, first, edit out[(first - run.start) * stride..][..size * stride])
    proof one_more_batch(migration.plan, run, first, size, earlier, out)
    if counts_changes { count += found.find_any(migration).count_ones() }
  }

  count
}

// Whether `out` starts with what the run's dumps should become, up to the one at `end`.
spec fn has_written(plan: Plan, run: Run, end: Int, out: [u8]) -> Bool {
  end <= run.end and every index in run.start..end {
    is_migrated(
      plan,
      run.dump(index),
      dump_at(out, index - run.start, plan.target.preset_size),
      index,
      run.count,
    )
  }
}

proof fn one_more_batch(
  plan: Plan,
  run: Run,
  first: PresetCount,
  size: Size,
  earlier: [u8],
  out: [u8],
) {
  spec stride = dump.total_size(plan.target.preset_size)
  spec at = (first - run.start) * stride

  require run.start <= first,
    first + size <= run.end,
    at + size * stride <= out.size,
    out.size == earlier.size
  require has_written(plan, run, first, earlier), out[..at] == earlier[..at]
  require every lane in 0..size {
    is_migrated(
      plan,
      run.dump(first + lane),
      dump_at(out[at..][..size * stride], lane, plan.target.preset_size),
      first + lane,
      run.count,
    )
  }

  claim has_written(plan, run, first + size, out)
}

// Converts a run of presets. `finish` gets each batch, with the index of its first preset, and
// returns the lanes to count.
fn Worker.each_batch(
  edit self,
  start: Size,
  share: Size,
  finish: fn(Migration, edit Changes, Size) -> LaneSet,
) -> Size {
  claim every bytes: List<u8> {
    if succeeds and @source.holds(bytes) {
      bank.are_sound(@source.layout, bytes, start, min(start + share, @source.count), @source.count)
    }
  }

  @source.with_run(start, share, edit @dumps, run => {
    var count: Size = 0
    for first in run.start..run.end by lane_count {
      invariant every index in run.start..min(first, run.end) { run.is_sound_at(index) }

      @migration.convert(run, first)
      count += finish(@migration, edit @found, first).count_ones()
    }

    count
  })
}
