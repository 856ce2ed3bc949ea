// Finds what didn't carry over in a batch. A preset with no change is called unchanged.

import ./lanes { LaneSet, lanes_where }
import ./migration { Migration }
import ./plan { Pair, Plan }

// One kind of change, and the presets that it happened to.
pub data Change { kind: Kind, lanes: LaneSet }

pub type Kind = renamed | clipped(Pair) | substituted(Pair) | dropped(Size)

pub simd fn find(plan: Plan, migration: Migration) -> List<Change> {
  var changes = List<Change>()
  note(edit changes, :renamed, cut_names(plan, migration))

  for index, link in plan.links {
    kind: Kind = if link.conversion is :clip(_) {
      :clipped(link.pair)
    } else {
      :substituted(link.pair)
    }

    note(edit changes, kind, migration.inexact[index])
  }

  for index in plan.dropped {
    note(edit changes, :dropped(index), migration.before.lanes())
  }

  changes
}

pub fn changed_lanes(changes: [Change]) -> LaneSet {
  var changed: LaneSet = 0
  for change in changes { changed |= change.lanes }
  changed
}

inline fn note(edit changes: List<Change>, kind: Kind, lanes: LaneSet) {
  if lanes != 0 { changes.push(Change { kind, lanes }) }
}

// The presets whose name is too long for the target.
inline fn cut_names(plan: Plan, migration: Migration) -> LaneSet {
  var cut: LaneSet = 0
  for i in plan.target.name.length..plan.source.name.length {
    row = migration.before.rows[plan.source.name.at + i]
    cut |= lanes_where(lane => row[lane] != ' ')
  }

  cut
}
