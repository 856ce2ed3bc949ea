// Carries out a plan on one batch of presets at a time.

import ./activity { Activity }
import ./bank { Run }
import ./batch { Batch }
import ./dump { PresetCount }
import ./lanes { LaneSet, codes_of, row_of }
import ./plan { Plan }

// The latest batch, in both models. Its memory is reused for the next.
pub type Migration {
  pub readonly before: Batch,
  pub readonly after: Batch,
  pub readonly activity_before: Activity,
  pub readonly activity_after: Activity,
  pub readonly inexact: List<LaneSet>,  // for each of the plan's links
}

pub fn Migration.new(plan: Plan) -> Migration {
  Migration {
    before: Batch(plan.source),
    after: Batch(plan.target),
    activity_before: Activity(plan.source),
    activity_after: Activity(plan.target),
    inexact: List.filled(plan.links.size, LaneSet(0)),
  }
}

// Converts the batch that starts at the preset `first`.
pub simd fn Migration.convert(edit self, plan: Plan, source: Run, first: PresetCount) {
  source.load(first, edit @before)
  @after.size = @before.size

  // The bits that no field covers mean nothing to another model, so there they stay zero.
  if plan.is_same_model() { @after.rows.copy_from(@before.rows) }

  (from, to) = (plan.source.name, plan.target.name)
  for i in 0..to.length {
    @after.rows[to.at + i] = if i < from.length {
      @before.rows[from.at + i]
    } else {
      row_of(_ => ' ')
    }
  }

  for index, link in plan.links {
    @inexact[index] =
      link.conversion.apply(@before.codes[link.pair.source], edit @after.codes[link.pair.target])
  }

  for index in plan.added {
    code = plan.target.parameters[index].default_code
    @after.codes[index] = codes_of(_ => code)
  }

  @after.store_codes(plan.target)
  @activity_before.update(plan.source, @before.codes)
  @activity_after.update(plan.target, @after.codes)
}
