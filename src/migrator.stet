// Migrates a whole bank, on all cores.

import ./bank { Bank }
import ./batch
import ./changes
import ./dump { PresetCount }
import ./lanes { lane_count }
import ./migration { Migration }
import ./plan { Plan }
import ./report

// How many pieces are made side by side, and so held in memory, before they're passed on.
const max_workers = 8

// The outcome for a run of presets.
pub data Piece { dumps: List<u8> = [], report: Text = "", changed: Size = 0 }

// Which parts of a piece to fill in.
pub data Wanted { dumps: Bool, report: Bool }

// Passes the pieces to `emit` in order, and returns how many presets changed.
pub fn migrate<E>(plan: Plan, source: Bank, wanted: Wanted, emit: fn(Piece) fails E) -> Size {
  proved require identical(source.layout, plan.source)

  share = batch.share_of_work(max(plan.source.preset_size, plan.target.preset_size))
  worker_count = min(source.count.ceil_div(share), max_workers)
  var workers = List.filled_by(worker_count, _ => Worker { migration: Migration(plan) })
  var changed: Size = 0
  for start in 0..source.count by max_workers * share {
    workers.parallel_each((i, edit worker) => {
      first = min(start + i * share, source.count)
      worker.fill_piece(plan, source, wanted, first, min(first + share, source.count))
    })

    for worker in workers {
      emit(worker.piece)
      changed += worker.piece.changed
    }
  }

  changed
}

type Worker { migration: Migration, piece: Piece = Piece {} }

fn Worker.fill_piece(
  edit self,
  plan: Plan,
  source: Bank,
  wanted: Wanted,
  start: PresetCount,
  end: PresetCount,
) {
  @piece.dumps.clear()
  @piece.report.clear()
  @piece.changed = 0
  for first in start..end by lane_count {
    @migration.convert(plan, source, first)
    found = changes.find(plan, @migration)
    @piece.changed += (changes.changed_lanes(found) & @migration.before.lanes()).count_ones()
    if wanted.dumps {
      @migration.after.write_dumps(plan.target, first, source.count, edit @piece.dumps)
    }

    if wanted.report {
      report.write_batch(plan, @migration, found, first, edit @piece.report)
    }
  }
}
