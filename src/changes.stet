// Finds what didn't carry over in a batch. A preset with no change is called unchanged.

import ./lanes { LaneSet, lanes_where }
import ./layout { Parameter }
import ./migration { Migration }
import ./plan { Pair, Plan }

// One kind of change, and the presets that it happened to.
pub data Change { kind: Kind, lanes: LaneSet }

pub type Kind =
  | renamed
  | clipped(Pair)
  | substituted(Pair)
  | deactivated(Pair)  // The value carried over, but has no effect in the target.
  | activated(Pair)    // It had no effect in the source, and has one in the target.
  | dropped(Size)
  | added(Size)
  | lost_route(Size, Cause)

// Why a route that was live in the source isn't in the target.
pub table Cause  | message: Str {
  no_slot        | "no such slot"
  no_destination | "no such destination"
  no_source      | "no such source"
  no_effect      | "it has no effect there"
}

pub simd fn find(plan: Plan, migration: Migration) -> List<Change> {
  was_active = migration.activity_before.active
  is_active = migration.activity_after.active

  // A lost route is one change, so its parts aren't listed as well.
  var lost_routes = List<Change>(), lost = List<LaneSet>()
  for index in 0..plan.source.routes.size {
    lost.push(note_lost_route(edit lost_routes, plan, migration, index))
  }

  var changes = List<Change>()
  note(edit changes, :renamed, cut_names(plan, migration))
  for index, link in plan.links {
    pair = link.pair
    (before, after, inexact) =
      (was_active[pair.source], is_active[pair.target], migration.inexact[index])
    altered: Kind = if link.conversion.method is not :translate(_) {
      :clipped(pair)
    } else {
      :substituted(pair)
    }

    listed = before & ~lost_with_route(plan.source.parameters[pair.source], lost)
    note(edit changes, altered, listed & inexact)
    note(edit changes, :deactivated(pair), listed & ~after & ~inexact)
    note(edit changes, :activated(pair), after & ~before)
  }

  for index in plan.dropped {
    note(
      edit changes,
      :dropped(index),
      was_active[index] & ~lost_with_route(plan.source.parameters[index], lost),
    )
  }

  for index in plan.added { note(edit changes, :added(index), is_active[index]) }
  changes.append(lost_routes)
  changes
}

// Returns the lanes in which one of the source's routes is lost.
inline fn note_lost_route(
  edit changes: List<Change>,
  plan: Plan,
  migration: Migration,
  index: Size,
) -> LaneSet {
  depth = plan.source.routes[index].depth
  was_live = migration.activity_before.active[depth]
  slot = plan.slots[index] else {
    note(edit changes, :lost_route(index, :no_slot), was_live)
    return was_live
  }

  route = plan.target.routes[slot]
  lost = was_live & ~migration.activity_after.active[route.depth]
  no_destination = plan.target.parameters[route.destination].neutral_lanes(migration.after.rows)
  no_source = plan.target.parameters[route.source].neutral_lanes(migration.after.rows)
  note(edit changes, :lost_route(index, :no_destination), lost & no_destination)
  note(edit changes, :lost_route(index, :no_source), lost & ~no_destination & no_source)
  note(edit changes, :lost_route(index, :no_effect), lost & ~no_destination & ~no_source)
  lost
}

inline fn lost_with_route(parameter: Parameter, lost: [LaneSet]) -> LaneSet {
  if parameter.route is some(route) { lost[route] } else { 0 }
}

pub fn changed_lanes(changes: [Change]) -> LaneSet {
  var changed: LaneSet = 0
  for change in changes { changed |= change.lanes }
  changed
}

inline fn note(edit changes: List<Change>, kind: Kind, lanes: LaneSet) {
  if lanes != 0 { changes.push(Change { kind, lanes }) }
}

// The presets whose name is too long for the target.
inline fn cut_names(plan: Plan, migration: Migration) -> LaneSet {
  var cut: LaneSet = 0
  for i in plan.target.name.length..plan.source.name.length {
    row = migration.before.rows[plan.source.name.at + i]
    cut |= lanes_where(lane => row[lane] != ' ')
  }

  cut
}
