// Finds what didn't carry over in a batch. A preset with no change is called unchanged.

import ./activity { Activity }
import ./lanes { LaneSet, each_lane, lane_count, lanes_where }
import ./migration { Migration }
import ./plan { Pair, Plan }

pub type Kind =
  | renamed
  | clipped(Pair)
  | substituted(Pair)
  | deactivated(Pair)  // The value carried over, but has no effect in the target.
  | activated(Pair)    // It had no effect in the source, and has one in the target.
  | dropped(Size)
  | added(Size)
  | lost_route(Size, Cause)

// Why a route that was live in the source isn't in the target.
pub table Cause  | message: Str {
  no_slot        | "no such slot"
  no_destination | "no such destination"
  no_source      | "no such source"
  no_effect      | "it has no effect there"
}

// Every change that a plan could make, in the order of the report. A change's position in this list
// is its number.
pub fn possible(plan: Plan) -> List<Kind> {
  var kinds: List<Kind> = [:renamed]
  for link in plan.links {
    pair = link.pair
    kinds.push(
      if link.conversion.method is :translate(_) { :substituted(pair) } else { :clipped(pair) }
    )
    kinds.push(:deactivated(pair))
    kinds.push(:activated(pair))
  }

  for index in plan.dropped { kinds.push(:dropped(index)) }
  for index in plan.added { kinds.push(:added(index)) }
  for index in 0..plan.source.routes.size {
    for cause in Cause.all { kinds.push(:lost_route(index, cause)) }
  }

  kinds
}

const kinds_per_link = 3
const cause_count = 4

// What happened in the latest batch. Its memory is reused for the next.
pub type Changes {
  lanes: List<LaneSet>,  // the presets that each change happened to, by its number
  before: Activity,
  after: Activity,
  listed: List<LaneSet>,  // where each source parameter is active, and not in a lost route
}

pub fn Changes.new(plan: Plan) -> Changes {
  count = 1
    + kinds_per_link * plan.links.size
    + plan.dropped.size
    + plan.added.size
    + cause_count * plan.source.routes.size
  Changes {
    lanes: List.filled(count.round_up(lane_count), LaneSet(0)),
    before: Activity(plan.source),
    after: Activity(plan.target),
    listed: List.filled(plan.source.parameters.size, LaneSet(0)),
  }
}

// Returns the presets that have any change.
pub simd fn Changes.find(edit self, migration: Migration) -> LaneSet {
  plan = migration.plan
  @before.update(plan.source, plan.source_rules, migration.before)
  @after.update(plan.target, plan.target_rules, migration.after)
  was_active = @before.active
  is_active = @after.active
  first_dropped = 1 + kinds_per_link * plan.links.size
  first_added = first_dropped + plan.dropped.size
  first_lost = first_added + plan.added.size

  // A lost route is one change, so its parts aren't listed as well.
  @listed.copy_from(was_active)
  for index, route in plan.source.routes {
    by_cause = @lost_lanes(migration, index)
    @lanes[first_lost + cause_count * index..][..cause_count].copy_from(by_cause)
    lost = by_cause[0] | by_cause[1] | by_cause[2] | by_cause[3]
    for part in [route.source, route.destination, route.depth] { @listed[part] &= ~lost }
  }

  @lanes[0] = cut_names(migration)
  for index, link in plan.links {
    (before, listed) = (was_active[link.pair.source], @listed[link.pair.source])
    (after, inexact) = (is_active[link.pair.target], migration.inexact[index])
    edit kinds = @lanes[1 + kinds_per_link * index..][..kinds_per_link]
    kinds[0] = listed & inexact
    kinds[1] = listed & ~after & ~inexact
    kinds[2] = after & ~before
  }

  for i, index in plan.dropped { @lanes[first_dropped + i] = @listed[index] }
  for i, index in plan.added { @lanes[first_added + i] = is_active[index] }

  used = migration.after.lanes()
  var changed: LaneSet = 0
  for edit lanes in @lanes {
    lanes &= used
    changed |= lanes
  }

  changed
}

// Returns the same as `find`, but may leave the changes themselves unknown. On the way to a much
// smaller model, a few of the parameters that it drops usually show that every preset has changed.
pub simd fn Changes.find_any(edit self, migration: Migration) -> LaneSet {
  plan = migration.plan
  used = migration.after.lanes()
  var changed: LaneSet = 0
  for index in plan.dropped {
    changed |= activity.surely_active(plan.source, index, migration.before.rows) & used
    if changed == used { return used }
  }

  @find(migration)
}

// Passes `visit` the number and the lanes of each change that happened, in order.
pub inline fn Changes.each(self, visit: fn(Size, LaneSet)) {
  // A test of each would often be mispredicted, so a mask picks them out, 64 at a time.
  for start in 0..@lanes.size by lane_count {
    block = @lanes[start..][..lane_count]
    each_lane(nonzero(block), i => visit(start + i, block[i]))
  }
}

simd fn nonzero(sets: [LaneSet]) -> u64 {
  require sets.size == lane_count

  lanes_where(i => sets[i] != 0)
}

// The lanes in which one of the source's routes is lost, for each cause in turn.
inline fn Changes.lost_lanes(self, migration: Migration, index: Size) -> [LaneSet; cause_count] {
  plan = migration.plan
  was_live = @before.active[plan.source.routes[index].depth]
  slot = plan.slots[index] else return [was_live, 0, 0, 0]

  route = plan.target.routes[slot]
  lost = was_live & ~@after.active[route.depth]
  no_destination = plan.target.parameters[route.destination].neutral_lanes(migration.after.rows)
  no_source = plan.target.parameters[route.source].neutral_lanes(migration.after.rows)
  [
    0,
    lost & no_destination,
    lost & ~no_destination & no_source,
    lost & ~no_destination & ~no_source,
  ]
}

// The presets whose name is too long for the target.
inline fn cut_names(migration: Migration) -> LaneSet {
  plan = migration.plan
  var cut: LaneSet = 0
  for i in plan.target.name.length..plan.source.name.length {
    row = migration.before.rows[plan.source.name.at + i]
    cut |= lanes_where(lane => row[lane] != ' ')
  }

  cut
}
