// Migrates a whole bank.

import ./bank { Bank }
import ./changes
import ./lanes { lane_count }
import ./migration { Migration }
import ./plan { Plan }
import ./report

// The outcome for a run of presets.
pub data Piece { dumps: List<u8> = [], report: Text = "", changed: Size = 0 }

// Which parts of a piece to fill in.
pub data Wanted { dumps: Bool, report: Bool }

// Passes the pieces to `emit` in order, and returns how many presets changed.
pub fn migrate<E>(plan: Plan, source: Bank, wanted: Wanted, emit: fn(Piece) fails E) -> Size {
  require source.layout == plan.source

  var migration = Migration(plan), changed: Size = 0
  for first in 0..source.count by lane_count {
    var piece = Piece {}
    migration.convert(plan, source, first)
    found = changes.find(plan, migration)
    piece.changed += (changes.changed_lanes(found) & migration.before.lanes()).count_ones()
    if wanted.dumps {
      migration.after.write_dumps(plan.target, first, source.count, edit piece.dumps)
    }

    if wanted.report {
      report.write_batch(plan, migration, found, first, edit piece.report)
    }

    emit(piece)
    changed += piece.changed
  }

  changed
}
