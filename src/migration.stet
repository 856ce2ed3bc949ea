// Carries out a plan on one batch of presets at a time.

part proofs/migration

import ./activity { aims_at }
import ./bank { Run }
import ./batch { Batch }
import ./conversion { becomes }
import ./dump { PresetCount, dump_at, preset_in }
import ./field
import ./lanes { LaneSet, Row, codes_of, column, lane_count, row_of }
import ./layout { Layout, are_same }
import ./plan { Plan }

// Whether `after` is what the preset `before` should become in the target.
pub spec fn is_migration(source: Layout, before: [u8], target: Layout, after: [u8]) -> Bool {
  opaque

  (every i in 0..target.name.length {
    target.name.letter(after, i) == source.name.letter(before, i)
  })
    and every j in 0..target.parameters.size {
      to = target.parameters[j]
      if source.positions.get(to.name) is some(i) {
        from = source.parameters[i]
        becomes(from, from.code_in(before), to, to.code_in(after))
      } else {
        to.code_in(after) == to.default_code
      }
    }
}

// Whether `before` is a sound dump for this place in a bank, and `after` is what it should become.
pub spec fn is_migrated(
  plan: Plan,
  before: [u8],
  after: [u8],
  index: PresetCount,
  count: PresetCount,
) -> Bool {
  opaque

  (source, target) = (plan.source, plan.target)
  bank.is_sound(source, before, index, count)
    and bank.is_sound(target, after, index, count)
    and is_migration(
      source,
      preset_in(before, source.preset_size),
      target,
      preset_in(after, target.preset_size),
    )
    and (source.id != target.id or after == before)
}

// If a route's destination names a parameter afterward, the source's route of the same name named
// the parameter of the same name.
pub proof fn no_route_is_redirected(
  plan: Plan,
  before: [u8],
  after: [u8],
  index: PresetCount,
  count: PresetCount,
  r: Size,
  moved: Size,
) {
  spec source = plan.source
  spec target = plan.target
  spec old_preset = preset_in(before, source.preset_size)
  spec new_preset = preset_in(after, target.preset_size)

  require is_migrated(plan, before, after, index, count)
  require r < target.routes.size,
    moved < target.parameters.size,
    aims_at(target, new_preset, r, moved)

  claim source.positions.get(target.parameters[moved].name) is some(i)
    and any s in 0..source.routes.size {
      source.routes[s].name == target.routes[r].name and aims_at(source, old_preset, s, i)
    }

  spec to = target.parameters[target.routes[r].destination]
  spec name = target.parameters[moved].name
  prove target.routes[r].fits(target.parameters), to.offers(name, to.code_in(new_preset))
  prove source.has_named(to)
  if source.positions.get(to.name) is some(i) {
    spec from = source.parameters[i]
    prove becomes(from, from.code_in(old_preset), to, to.code_in(new_preset))
    conversion.option_was_chosen(from, from.code_in(old_preset), to, to.code_in(new_preset), name)
    prove from.route is not none
    layout.names_tell_parts(source, i, target.routes[r].name)
    if from.route is some(s) {
      activity.options_name_parameters(source, old_preset, s, name)
    }
  }
}

// The latest batch, in both models. Its memory is reused for the next.
pub type Migration {
  pub readonly plan: read Plan,
  pub readonly before: Batch,
  pub readonly after: Batch,
  pub readonly inexact: List<LaneSet>,  // for each of the plan's links
}
  claim @inexact.size == @plan.links.size
  claim every lane in 0..lane_count { has_constants(@plan, column(@after.rows, lane)) }
  claim every lane in 0..@after.size {
    is_migration(@plan.source, column(@before.rows, lane), @plan.target, column(@after.rows, lane))
  }
  claim every lane in 0..@after.size {
    every k in 0..@inexact.size {
      has_bit(@inexact[k], lane)
        == not is_kept(@plan, k, column(@before.rows, lane), column(@after.rows, lane))
    }
  }

// Whether the parameter of link `k` has the same value in both presets.
pub spec fn is_kept(plan: Plan, k: Int, before: [u8], after: [u8]) -> Bool {
  require 0 <= k < plan.links.size

  pair = plan.links[k].pair
  (from, to) = (plan.source.parameters[pair.source], plan.target.parameters[pair.target])
  are_same(from.values, from.code_in(before), to.values, to.code_in(after))
}

pub fn Migration.new(plan: read Plan) -> Migration {
  claim identical(result.plan, plan)

  // What's the same in every preset is written once. A conversion changes only its own field.
  var after = Batch(plan.target)
  after.rows[plan.target.name.at..][..plan.target.name.length].fill(row_of(_ => ' '))
  for done, index in plan.added {
    invariant every lane in 0..lane_count { has_defaults(plan, done, column(after.rows, lane)) }

    parameter = plan.target.parameters[index]
    spec earlier = after.rows
    parameter.field.write(edit after.rows, codes_of(_ => parameter.default_code))
    prove every lane in 0..lane_count {
      has_defaults(plan, done + 1, column(after.rows, lane))
    } by {
      one_more_default(plan, done, column(earlier, lane), column(after.rows, lane))
    }
  }

  inexact = List.filled(plan.links.size, LaneSet(0))
  Migration { plan, before: Batch(plan.source), after, inexact }
}

// Converts the batch that starts at the preset `first`.
pub fn Migration.convert(edit self, source: Run, first: PresetCount) {
  require source.start <= first < source.end
  proved require identical(source.layout, @plan.source)
  claim identical(@plan, old @plan)
  claim if succeeds {
    @after.size == min(source.end - first, lane_count) and @before.size == @after.size
  }

  claim if succeeds {
    every lane in 0..@after.size {
      source.is_sound_at(first + lane)
        and dump.carries(
          source.dump(first + lane),
          @plan.source.preset_size,
          column(@before.rows, lane),
        )
    }
  }

  claim if succeeds and @plan.is_same_model() {
    every lane in 0..@after.size { column(@after.rows, lane) == column(@before.rows, lane) }
  }

  @after.size = 0
  source.load(first, edit @before)
  prove every lane in 0..@before.size { @plan.source.allows(column(@before.rows, lane)) } by {
    layout.spare_bytes_are_ignored(
      @plan.source,
      source.dump(first + lane),
      column(@before.rows, lane),
    )
  }

  copy_name(@plan, @before.rows, edit @after.rows)
  convert_values(@plan, @before, edit @after.rows, edit @inexact)
  prove every lane in 0..@before.size {
    is_migration(@plan.source, column(@before.rows, lane), @plan.target, column(@after.rows, lane))
      and every k in 0..@inexact.size {
        has_bit(@inexact[k], lane)
          == not is_kept(@plan, k, column(@before.rows, lane), column(@after.rows, lane))
      }
  } by {
    all_converted(@plan, column(@before.rows, lane), column(@after.rows, lane))
  }

  @after.size = @before.size
}

// For the same model, it copies the whole preset. The bits that no field covers mean nothing to
// another model, so there they stay zero.
inline fn copy_name(plan: Plan, before: [Row], edit after: [Row]) {
  proved require every lane in 0..lane_count { has_constants(plan, column(after, lane)) }
  claim every lane in 0..lane_count { has_constants(plan, column(after, lane)) }
  claim every lane in 0..lane_count {
    has_converted(plan, 0, column(before, lane), column(after, lane))
  }

  if plan.is_same_model() { return after.copy_from(before) }

  (from, to) = (plan.source.name, plan.target.name)
  kept = min(from.length, to.length)
  after[to.at..][..kept].copy_from(before[from.at..][..kept])
}

simd fn convert_values(plan: Plan, before: Batch, edit after: [Row], edit inexact: [LaneSet]) {
  require inexact.size == plan.links.size
  proved require every lane in 0..lane_count { has_constants(plan, column(after, lane)) }
  proved require every lane in 0..before.size {
    plan.source.allows(column(before.rows, lane))
      and has_converted(plan, 0, column(before.rows, lane), column(after, lane))
  }

  claim every lane in 0..lane_count { has_constants(plan, column(after, lane)) }
  claim every lane in 0..before.size {
    has_converted(plan, plan.links.size, column(before.rows, lane), column(after, lane))
  }

  claim every lane in 0..before.size {
    every k in 0..plan.links.size {
      has_bit(inexact[k], lane) == plan.links[k].is_inexact(column(before.rows, lane))
    }
  }

  for index, link in plan.links {
    invariant every lane in 0..before.size {
      has_converted(plan, index, column(before.rows, lane), column(after, lane))
    }

    invariant every lane in 0..before.size {
      every k in 0..index {
        has_bit(inexact[k], lane) == plan.links[k].is_inexact(column(before.rows, lane))
      }
    }

    spec earlier = after
    inexact[index] = link.conversion.apply(before.rows, edit after)
    prove every lane in 0..lane_count { has_constants(plan, column(after, lane)) } by {
      constants_stay(plan, index, column(earlier, lane), column(after, lane))
    }

    prove every lane in 0..before.size {
      has_converted(plan, index + 1, column(before.rows, lane), column(after, lane))
    } by {
      one_more_link(
        plan,
        index,
        column(before.rows, lane),
        column(earlier, lane),
        column(after, lane),
      )
    }
  }
}

// Converts the batch that starts at the preset `first`, and fills `out` with its new dumps.
pub fn Migration.convert_into(edit self, source: Run, first: PresetCount, edit out: [u8]) {
  proved require identical(source.layout, @plan.source)
  claim identical(@plan, old @plan)
  claim if succeeds {
    every lane in 0..min(source.end - first, lane_count) {
      is_migrated(
        @plan,
        source.dump(first + lane),
        dump_at(out, lane, @plan.target.preset_size),
        first + lane,
        source.count,
      )
    }
  }

  @convert(source, first)
  @after.write_dumps(@plan.target.header(first, source.count), edit out)
  prove every lane in 0..@after.size {
    is_migrated(
      @plan,
      source.dump(first + lane),
      dump_at(out, lane, @plan.target.preset_size),
      first + lane,
      source.count,
    )
  } by {
    on_the_wire(
      @plan,
      source.dump(first + lane),
      column(@before.rows, lane),
      dump_at(out, lane, @plan.target.preset_size),
      column(@after.rows, lane),
      first + lane,
      source.count,
    )
  }
}
