// Finds what didn't carry over in a batch. A preset with no change is called unchanged.

import ./lanes { LaneSet, lanes_where }
import ./migration { Migration }
import ./plan { Pair, Plan }

// One kind of change, and the presets that it happened to.
pub data Change { kind: Kind, lanes: LaneSet }

pub type Kind =
  | renamed
  | clipped(Pair)
  | substituted(Pair)
  | deactivated(Pair)  // The value carried over, but has no effect in the target.
  | activated(Pair)    // It had no effect in the source, and has one in the target.
  | dropped(Size)
  | added(Size)

pub simd fn find(plan: Plan, migration: Migration) -> List<Change> {
  was_active = migration.activity_before.active
  is_active = migration.activity_after.active

  var changes = List<Change>()
  note(edit changes, :renamed, cut_names(plan, migration))
  for index, link in plan.links {
    pair = link.pair
    (before, after, inexact) =
      (was_active[pair.source], is_active[pair.target], migration.inexact[index])
    altered: Kind = if link.conversion.method is :clip(_) {
      :clipped(pair)
    } else {
      :substituted(pair)
    }

    note(edit changes, altered, before & inexact)
    note(edit changes, :deactivated(pair), before & ~after & ~inexact)
    note(edit changes, :activated(pair), after & ~before)
  }

  for index in plan.dropped { note(edit changes, :dropped(index), was_active[index]) }
  for index in plan.added { note(edit changes, :added(index), is_active[index]) }
  changes
}

pub fn changed_lanes(changes: [Change]) -> LaneSet {
  var changed: LaneSet = 0
  for change in changes { changed |= change.lanes }
  changed
}

inline fn note(edit changes: List<Change>, kind: Kind, lanes: LaneSet) {
  if lanes != 0 { changes.push(Change { kind, lanes }) }
}

// The presets whose name is too long for the target.
inline fn cut_names(plan: Plan, migration: Migration) -> LaneSet {
  var cut: LaneSet = 0
  for i in plan.target.name.length..plan.source.name.length {
    row = migration.before.rows[plan.source.name.at + i]
    cut |= lanes_where(lane => row[lane] != ' ')
  }

  cut
}
