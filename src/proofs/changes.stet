// Why a preset has no change exactly when it sounds the same.

part of changes

spec fn none_has(sets: [LaneSet], lane: Int) -> Bool {
  every i in 0..sets.size { not has_bit(sets[i], lane) }
}

spec fn have_sizes(
  plan: Plan,
  was_active: [LaneSet],
  listed: [LaneSet],
  is_active: [LaneSet],
) -> Bool {
  was_active.size == plan.source.parameters.size
    and listed.size == was_active.size
    and is_active.size == plan.target.parameters.size
}

spec fn has_at(sets: [LaneSet], index: Int, lane: Int) -> Bool {
  has_bit(sets.get(index) else 0, lane)
}

// Whether the name has only spaces where the target has no room for it, up to `end`.
spec fn fits_name(plan: Plan, preset: [u8], end: Int) -> Bool {
  every i in plan.target.name.length..end { plan.source.name.letter(preset, i) == ' ' }
}

spec fn keeps_route(
  plan: Plan,
  was_active: [LaneSet],
  is_active: [LaneSet],
  r: Int,
  lane: Int,
) -> Bool {
  require 0 <= r < plan.slots.size

  not has_at(was_active, plan.source.routes[r].depth, lane)
    or (plan.slots[r] is some(slot) and has_at(is_active, plan.target.routes[slot].depth, lane))
}

spec fn keeps_routes(
  plan: Plan,
  was_active: [LaneSet],
  is_active: [LaneSet],
  count: Int,
  lane: Int,
) -> Bool {
  count <= plan.slots.size
    and every r in 0..count { keeps_route(plan, was_active, is_active, r, lane) }
}

spec fn keeps_link(
  migration: Migration,
  was_active: [LaneSet],
  listed: [LaneSet],
  is_active: [LaneSet],
  k: Int,
  lane: Int,
) -> Bool {
  require 0 <= k < migration.plan.links.size

  pair = migration.plan.links[k].pair
  (not has_at(listed, pair.source, lane)
      or (has_at(is_active, pair.target, lane) and not has_bit(migration.inexact[k], lane)))
    and (not has_at(is_active, pair.target, lane) or has_at(was_active, pair.source, lane))
}

proof fn none_has_parts(
  renamed: LaneSet,
  linked: [LaneSet],
  dropped: [LaneSet],
  added: [LaneSet],
  lost: [LaneSet],
  lane: Int,
) {
  claim none_has([renamed] + linked + dropped + added + lost, lane)
    == (not has_bit(renamed, lane)
      and none_has(linked, lane)
      and none_has(dropped, lane)
      and none_has(added, lane)
      and none_has(lost, lane))
}

proof fn no_change_is_missed(
  migration: Migration,
  was_active: [LaneSet],
  listed: [LaneSet],
  is_active: [LaneSet],
  lane: Lane,
) {
  spec plan = migration.plan
  spec before = column(migration.before.rows, lane)
  spec after = column(migration.after.rows, lane)
  spec has_routes = keeps_routes(plan, was_active, is_active, plan.slots.size, lane)

  require lane < migration.after.size, listed.size == was_active.size
  require activity.are_active(was_active, plan.source, migration.before.rows)
  require activity.are_active(is_active, plan.target, migration.after.rows)
  require if has_routes {
    every i in 0..listed.size { has_bit(listed[i], lane) == has_bit(was_active[i], lane) }
  }

  claim sounds_same(plan.source, before, plan.target, after)
    == (fits_name(plan, before, plan.source.name.length)
      and has_routes
      and (every k in 0..plan.links.size {
        keeps_link(migration, was_active, listed, is_active, k, lane)
      })
      and (every i in plan.dropped { not has_at(listed, i, lane) })
      and every j in plan.added { not has_at(is_active, j, lane) })

  prove fits_name(plan, before, plan.source.name.length)
    == every i in 0..max(plan.source.name.length, plan.target.name.length) {
      plan.source.name.letter(before, i) == plan.target.name.letter(after, i)
    }

  prove every r in 0..plan.slots.size {
    if has_equivalent(plan.source, before, plan.source.routes[r].depth, plan.target, after) {
      keeps_route(plan, was_active, is_active, r, lane)
    }
  }

  prove every k in 0..plan.links.size {
    pair = plan.links[k].pair
    if has_routes {
      keeps_link(migration, was_active, listed, is_active, k, lane)
        == (has_equivalent(plan.source, before, pair.source, plan.target, after)
          and has_equivalent(plan.target, after, pair.target, plan.source, before))
    }
  }

  prove every j in 0..plan.target.parameters.size {
    if plan.source.has_named(plan.target.parameters[j]) {
      any k in 0..plan.links.size { plan.links[k].pair.target == j }
    }
  }
}
