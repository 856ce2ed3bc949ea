// Finds what didn't carry over in a batch. A preset with no change is called unchanged.

part proofs/changes

import ./activity { Activity }
import ./lanes { Lane, LaneSet, column, each_lane, lane_count, lanes_where }
import ./layout { Layout, are_same }
import ./migration { Migration }
import ./plan { Pair, Plan }

pub type Kind =
  | renamed
  | clipped(Pair)
  | substituted(Pair)
  | deactivated(Pair)  // The value carried over, but has no effect in the target.
  | activated(Pair)    // It had no effect in the source, and has one in the target.
  | dropped(Size)
  | added(Size)
  | lost_route(Size, Cause)

// Why a route that was live in the source isn't in the target.
pub table Cause  | message: Str {
  no_slot        | "no such slot"
  no_destination | "no such destination"
  no_source      | "no such source"
  no_effect      | "it has no effect there"
}

// Every change that a plan could make, in the order of the report. A change's position in this list
// is its number.
pub fn possible(plan: Plan) -> List<Kind> {
  var kinds: List<Kind> = [:renamed]
  for link in plan.links {
    pair = link.pair
    kinds.push(
      if link.conversion.method is :translate(_) { :substituted(pair) } else { :clipped(pair) }
    )
    kinds.push(:deactivated(pair))
    kinds.push(:activated(pair))
  }

  for index in plan.dropped { kinds.push(:dropped(index)) }
  for index in plan.added { kinds.push(:added(index)) }
  for index in 0..plan.source.routes.size {
    for cause in Cause.all { kinds.push(:lost_route(index, cause)) }
  }

  kinds
}

const kinds_per_link = 3
const cause_count = 4

// What happened in the latest batch. Its memory is reused for the next.
pub type Changes {
  lanes: List<LaneSet>,  // the presets that each change happened to, by its number
  before: Activity,
  after: Activity,
  listed: List<LaneSet>,  // where each source parameter is active, and not in a lost route
}

pub fn Changes.new(plan: Plan) -> Changes {
  count = 1
    + kinds_per_link * plan.links.size
    + plan.dropped.size
    + plan.added.size
    + cause_count * plan.source.routes.size
  Changes {
    lanes: List.filled(count.round_up(lane_count), LaneSet(0)),
    before: Activity(plan.source),
    after: Activity(plan.target),
    listed: List.filled(plan.source.parameters.size, LaneSet(0)),
  }
}

// Whether a preset has the same name in both models, the same active parameters, and the same
// values in those.
pub spec fn sounds_same(source: Layout, before: [u8], target: Layout, after: [u8]) -> Bool {
  opaque

  (every i in 0..max(source.name.length, target.name.length) {
    source.name.letter(before, i) == target.name.letter(after, i)
  })
    and (every i in 0..source.parameters.size { has_equivalent(source, before, i, target, after) })
    and every j in 0..target.parameters.size { has_equivalent(target, after, j, source, before) }
}

// Whether a parameter isn't active, or else the other model's of that name is, with the same value.
pub spec fn has_equivalent(
  layout: Layout,
  preset: [u8],
  i: Int,
  other: Layout,
  other_preset: [u8],
) -> Bool {
  require 0 <= i < layout.parameters.size

  if not activity.is_active(layout, preset, i) { return true }

  own = layout.parameters[i]
  j = other.positions.get(own.name) else return false
  activity.is_active(other, other_preset, j)
    and are_same(
      own.values,
      own.code_in(preset),
      other.parameters[j].values,
      other.parameters[j].code_in(other_preset),
    )
}

// Whether these are exactly the batch's presets that don't sound the same.
pub spec fn are_changed(lanes: LaneSet, migration: Migration) -> Bool {
  every lane in 0..lane_count {
    has_bit(lanes, lane)
      == (lane < migration.after.size
        and not sounds_same(
          migration.plan.source,
          column(migration.before.rows, lane),
          migration.plan.target,
          column(migration.after.rows, lane),
        ))
  }
}

// Returns the presets that have any change.
pub simd fn Changes.find(edit self, migration: Migration) -> LaneSet {
  claim are_changed(result, migration)

  plan = migration.plan
  @before.update(plan.source, plan.source_rules, migration.before)
  @after.update(plan.target, plan.target_rules, migration.after)
  was_active = @before.active
  is_active = @after.active
  first_dropped = 1 + kinds_per_link * plan.links.size
  first_added = first_dropped + plan.dropped.size
  first_lost = first_added + plan.added.size
  end = first_lost + cause_count * plan.source.routes.size

  // A lost route is one change, so its parts aren't listed as well.
  @listed.copy_from(was_active)
  find_lost(migration, was_active, is_active, edit @listed, edit @lanes[first_lost..end])
  spec lost = @lanes[first_lost..end]

  @lanes[0] = cut_names(migration)
  compare_links(migration, was_active, @listed, is_active, edit @lanes[1..first_dropped])
  spec linked = @lanes[1..first_dropped]
  pick(@listed, plan.dropped, edit @lanes[first_dropped..first_added])
  spec dropped = @lanes[first_dropped..first_added]
  pick(is_active, plan.added, edit @lanes[first_added..first_lost])
  spec added = @lanes[first_added..first_lost]

  prove @lanes[..end] == [@lanes[0]] + linked + dropped + added + lost
  prove every lane in 0..migration.after.size {
    none_has(@lanes[..end], lane) == sounds_same(
      plan.source,
      column(migration.before.rows, lane),
      plan.target,
      column(migration.after.rows, lane),
    )
  } by {
    none_has_parts(@lanes[0], linked, dropped, added, lost, lane)
    no_change_is_missed(migration, was_active, @listed, is_active, lane)
  }

  join(edit @lanes[..end], migration.after.lanes())
}

// Returns the same as `find`, but may leave the changes themselves unknown. On the way to a much
// smaller model, a few of the parameters that it drops usually show that every preset has changed.
pub simd fn Changes.find_any(edit self, migration: Migration) -> LaneSet {
  claim are_changed(result, migration)

  plan = migration.plan
  used = migration.after.lanes()
  var changed: LaneSet = 0
  for index in plan.dropped {
    invariant every lane in 0..lane_count {
      if has_bit(changed, lane) {
        not sounds_same(
          plan.source,
          column(migration.before.rows, lane),
          plan.target,
          column(migration.after.rows, lane),
        )
      }
    }

    changed |= activity.surely_active(plan.source, index, migration.before.rows) & used
    if changed == used { return used }
  }

  @find(migration)
}

// Sets the lanes in which each route is lost, by cause, and takes its parts out of `listed` there.
inline fn find_lost(
  migration: Migration,
  was_active: [LaneSet],
  is_active: [LaneSet],
  edit listed: [LaneSet],
  edit sets: [LaneSet],
) {
  require sets.size == cause_count * migration.plan.source.routes.size
  proved require have_sizes(migration.plan, was_active, listed, is_active), listed == was_active
  claim every lane in 0..lane_count {
    none_has(sets, lane) == keeps_routes(
      migration.plan, was_active, is_active, migration.plan.source.routes.size, lane,
    )
  }

  claim every lane in 0..lane_count {
    if none_has(sets, lane) {
      every i in 0..listed.size { has_bit(listed[i], lane) == has_bit(was_active[i], lane) }
    }
  }

  for index, route in migration.plan.source.routes {
    invariant every lane in 0..lane_count {
      none_has(sets[..cause_count * index], lane)
        == keeps_routes(migration.plan, was_active, is_active, index, lane)
    }

    invariant every lane in 0..lane_count {
      if keeps_routes(migration.plan, was_active, is_active, index, lane) {
        every i in 0..listed.size { has_bit(listed[i], lane) == has_bit(was_active[i], lane) }
      }
    }

    by_cause = lost_lanes(migration, was_active, is_active, index)
    spec earlier = sets[..cause_count * index]
    sets[cause_count * index..][..cause_count].copy_from(by_cause)
    prove sets[..cause_count * (index + 1)] == earlier + by_cause
    prove every lane in 0..lane_count {
      none_has(earlier + by_cause, lane) == (none_has(earlier, lane) and none_has(by_cause, lane))
    }

    lost = by_cause[0] | by_cause[1] | by_cause[2] | by_cause[3]
    listed[route.source] &= ~lost
    listed[route.destination] &= ~lost
    listed[route.depth] &= ~lost
  }
}

// Sets the lanes in which each link is inexact, deactivated and activated.
inline fn compare_links(
  migration: Migration,
  was_active: [LaneSet],
  listed: [LaneSet],
  is_active: [LaneSet],
  edit sets: [LaneSet],
) {
  require sets.size == kinds_per_link * migration.plan.links.size
  proved require have_sizes(migration.plan, was_active, listed, is_active)
  claim every lane in 0..lane_count {
    none_has(sets, lane) == every k in 0..migration.plan.links.size {
      keeps_link(migration, was_active, listed, is_active, k, lane)
    }
  }

  for index, link in migration.plan.links {
    invariant every lane in 0..lane_count {
      none_has(sets[..kinds_per_link * index], lane) == every k in 0..index {
        keeps_link(migration, was_active, listed, is_active, k, lane)
      }
    }

    (before, is_listed) = (was_active[link.pair.source], listed[link.pair.source])
    (after, inexact) = (is_active[link.pair.target], migration.inexact[index])
    spec earlier = sets[..kinds_per_link * index]
    edit kinds = sets[kinds_per_link * index..][..kinds_per_link]
    kinds[0] = is_listed & inexact
    kinds[1] = is_listed & ~after & ~inexact
    kinds[2] = after & ~before
    spec latest = kinds
    prove every lane in 0..lane_count {
      none_has(latest, lane) == keeps_link(migration, was_active, listed, is_active, index, lane)
    }

    prove sets[..kinds_per_link * (index + 1)] == earlier + latest
    prove every lane in 0..lane_count {
      none_has(earlier + latest, lane) == (none_has(earlier, lane) and none_has(latest, lane))
    }
  }
}

inline fn pick(sets: [LaneSet], indexes: [Size], edit picked: [LaneSet]) {
  require picked.size == indexes.size
  claim every i in 0..indexes.size { indexes[i] < sets.size and picked[i] == sets[indexes[i]] }

  for i, index in indexes { picked[i] = sets[index] }
}

// Takes the lanes that aren't used out of the sets, and returns all that are left in any.
inline fn join(edit sets: [LaneSet], used: LaneSet) -> LaneSet {
  claim every lane in 0..lane_count {
    has_bit(result, lane) == (has_bit(used, lane) and not none_has(old sets, lane))
  }

  var joined: LaneSet = 0
  for i in 0..sets.size {
    sets[i] &= used
    joined |= sets[i]
  }

  joined
}

// Passes `visit` the number and the lanes of each change that happened, in order.
pub inline fn Changes.each(self, visit: fn(Size, LaneSet)) {
  // A test of each would often be mispredicted, so a mask picks them out, 64 at a time.
  for start in 0..@lanes.size by lane_count {
    block = @lanes[start..][..lane_count]
    each_lane(nonzero(block), i => visit(start + i, block[i]))
  }
}

simd fn nonzero(sets: [LaneSet]) -> u64 {
  require sets.size == lane_count

  lanes_where(i => sets[i] != 0)
}

// The lanes in which one of the source's routes is lost, for each cause in turn.
inline fn lost_lanes(
  migration: Migration,
  was_active: [LaneSet],
  is_active: [LaneSet],
  index: Size,
) -> [LaneSet; cause_count] {
  proved require have_sizes(migration.plan, was_active, was_active, is_active),
    index < migration.plan.slots.size
  claim every lane in 0..lane_count {
    none_has(result, lane) == keeps_route(migration.plan, was_active, is_active, index, lane)
  }

  plan = migration.plan
  was_live = was_active[plan.source.routes[index].depth]
  slot = plan.slots[index] else return [was_live, 0, 0, 0]

  route = plan.target.routes[slot]
  lost = was_live & ~is_active[route.depth]
  no_destination = plan.target.parameters[route.destination].neutral_lanes(migration.after.rows)
  no_source = plan.target.parameters[route.source].neutral_lanes(migration.after.rows)
  [
    0,
    lost & no_destination,
    lost & ~no_destination & no_source,
    lost & ~no_destination & ~no_source,
  ]
}

// The presets whose name is too long for the target.
inline fn cut_names(migration: Migration) -> LaneSet {
  claim every lane in 0..lane_count {
    has_bit(result, lane) == not fits_name(
      migration.plan,
      column(migration.before.rows, lane),
      migration.plan.source.name.length,
    )
  }

  plan = migration.plan
  var cut: LaneSet = 0
  for i in plan.target.name.length..plan.source.name.length {
    invariant every lane in 0..lane_count {
      has_bit(cut, lane) == not fits_name(plan, column(migration.before.rows, lane), i)
    }

    row = migration.before.rows[plan.source.name.at + i]
    cut |= lanes_where(lane => row[lane] != ' ')
  }

  cut
}
