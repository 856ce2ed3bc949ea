// What one preset holds at each stage of its migration.

part of migration

// Whether the preset has what's the same in all of them: a name's padding, and the added values.
spec fn has_constants(plan: Plan, preset: [u8]) -> Bool {
  has_defaults(plan, plan.added.size, preset)
}

spec fn has_defaults(plan: Plan, count: Int, preset: [u8]) -> Bool {
  opaque

  count <= plan.added.size
    and preset.size >= plan.target.preset_size
    and (every i in plan.source.name.length..plan.target.name.length {
      plan.target.name.letter(preset, i) == ' '
    })
    and every k in 0..count {
      parameter = plan.target.parameters[plan.added[k]]
      parameter.code_in(preset) == parameter.default_code
    }
}

// Whether `after` has the name, and the values of the first `count` links.
spec fn has_converted(plan: Plan, count: Int, before: [u8], after: [u8]) -> Bool {
  opaque

  count <= plan.links.size
    and (not plan.is_same_model() or after == before)
    and (every i in 0..plan.target.name.length {
      plan.target.name.letter(after, i) == plan.source.name.letter(before, i)
    })
    and every k in 0..count {
      conversion = plan.links[k].conversion
      conversion.to.code_in(after) == conversion.code_for(conversion.from.code_in(before))
    }
}

// A write to one parameter leaves the name and the other parameters alone.
proof fn rest_stays(layout: Layout, index: Int, earlier: [u8], after: [u8]) {
  require 0 <= index < layout.parameters.size,
    layout.parameters[index].field.is_all_that_changed(earlier, after)

  claim after.size == earlier.size
  claim every i in 0..layout.name.length {
    layout.name.letter(after, i) == layout.name.letter(earlier, i)
  }

  claim every j in 0..layout.parameters.size {
    if j != index {
      layout.parameters[j].code_in(after) == layout.parameters[j].code_in(earlier)
    }
  } by {
    field.others_are_kept(
      layout.parameters[index].field,
      layout.parameters[j].field,
      earlier,
      after,
    )
  }
}

proof fn one_more_default(plan: Plan, k: Int, earlier: [u8], after: [u8]) {
  require 0 <= k < plan.added.size, has_defaults(plan, k, earlier)

  spec parameter = plan.target.parameters[plan.added[k]]

  require parameter.field.is_all_that_changed(earlier, after),
    parameter.field.was_given(after, parameter.default_code)

  claim has_defaults(plan, k + 1, after)

  rest_stays(plan.target, plan.added[k], earlier, after)
}

proof fn constants_stay(plan: Plan, k: Int, earlier: [u8], after: [u8]) {
  require 0 <= k < plan.links.size, has_constants(plan, earlier)
  require plan.links[k].conversion.to.is_all_that_changed(earlier, after)

  claim has_constants(plan, after)

  rest_stays(plan.target, plan.links[k].pair.target, earlier, after)
}

proof fn one_more_link(plan: Plan, k: Int, before: [u8], earlier: [u8], after: [u8]) {
  require 0 <= k < plan.links.size,
    plan.source.allows(before),
    has_converted(plan, k, before, earlier)

  spec link = plan.links[k]
  spec new_code = link.conversion.code_for(link.conversion.from.code_in(before))

  require link.conversion.to.is_all_that_changed(earlier, after),
    link.conversion.to.was_given(after, new_code)

  claim has_converted(plan, k + 1, before, after)

  link_is_right(plan, k, before)
  rest_stays(plan.target, link.pair.target, earlier, after)
  prove every j in 0..k { plan.links[j].pair.target != link.pair.target }
  if plan.is_same_model() {
    prove link.pair.source == link.pair.target
    conversion.own_value_stays(
      plan.source.parameters[link.pair.source],
      link.conversion.from.code_in(before),
      plan.target.parameters[link.pair.target],
      new_code,
    )
    field.same_code_same_bytes(link.conversion.to, earlier, after)
  }
}

// What a link does for a preset that the source allows.
proof fn link_is_right(plan: Plan, k: Int, before: [u8]) {
  require 0 <= k < plan.links.size, plan.source.allows(before)

  spec link = plan.links[k]
  spec from = plan.source.parameters[link.pair.source]
  spec to = plan.target.parameters[link.pair.target]
  spec new_code = link.conversion.code_for(from.code_in(before))
  claim link.conversion.from == from.field, link.conversion.to == to.field
  claim becomes(from, from.code_in(before), to, new_code), new_code <= to.field.mask()
  claim link.is_inexact(before)
    == not are_same(from.values, from.code_in(before), to.values, new_code)
}

proof fn all_converted(plan: Plan, before: [u8], after: [u8]) {
  require plan.source.allows(before),
    has_constants(plan, after),
    has_converted(plan, plan.links.size, before, after)

  claim is_migration(plan.source, before, plan.target, after)
  claim every k in 0..plan.links.size {
    plan.links[k].is_inexact(before) == not is_kept(plan, k, before, after)
  } by {
    link_is_right(plan, k, before)
  }

  prove every k in 0..plan.links.size {
    pair = plan.links[k].pair
    (from, to) = (plan.source.parameters[pair.source], plan.target.parameters[pair.target])
    becomes(from, from.code_in(before), to, to.code_in(after))
  } by {
    link_is_right(plan, k, before)
  }
}

proof fn on_the_wire(
  plan: Plan,
  old_dump: [u8],
  before: [u8],
  new_dump: [u8],
  after: [u8],
  index: PresetCount,
  count: PresetCount,
) {
  spec source = plan.source
  spec target = plan.target

  require bank.is_sound(source, old_dump, index, count),
    dump.is_intact(new_dump, target.header(index, count))
  require dump.carries(old_dump, source.preset_size, before),
    dump.carries(new_dump, target.preset_size, after)
  require is_migration(source, before, target, after), not plan.is_same_model() or after == before

  claim is_migrated(plan, old_dump, new_dump, index, count)

  layout.spare_bytes_are_ignored(source, old_dump, before)
  layout.spare_bytes_are_ignored(target, new_dump, after)
  prove target.allows(after)
  prove is_migration(
    source,
    preset_in(old_dump, source.preset_size),
    target,
    preset_in(new_dump, target.preset_size),
  )
  if plan.is_same_model() {
    dump.one_dump_each(old_dump, new_dump, source.header(index, count), before)
  }
}
