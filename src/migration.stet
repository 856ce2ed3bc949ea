// Carries out a plan on one batch of presets at a time.

import ./bank { Run }
import ./batch { Batch }
import ./dump { Header, PresetCount }
import ./lanes { LaneSet, codes_of, row_of }
import ./plan { Plan }

// The latest batch, in both models. Its memory is reused for the next.
pub type Migration {
  pub readonly before: Batch,
  pub readonly after: Batch,
  pub readonly inexact: List<LaneSet>,  // for each of the plan's links
}

pub fn Migration.new(plan: Plan) -> Migration {
  // What's the same in every preset is written once. A conversion changes only its own field.
  var after = Batch(plan.target)
  after.rows[plan.target.name.at..][..plan.target.name.length].fill(row_of(_ => ' '))
  for index in plan.added {
    parameter = plan.target.parameters[index]
    parameter.field.write(edit after.rows, codes_of(_ => parameter.default_code))
  }

  Migration { before: Batch(plan.source), after, inexact: List.filled(plan.links.size, LaneSet(0)) }
}

// Converts the batch that starts at the preset `first`.
pub simd fn Migration.convert(edit self, plan: Plan, source: Run, first: PresetCount) {
  source.load(first, edit @before)
  @after.size = @before.size

  // The bits that no field covers mean nothing to another model, so there they stay zero.
  if plan.is_same_model() { @after.rows.copy_from(@before.rows) }

  (from, to) = (plan.source.name, plan.target.name)
  kept = min(from.length, to.length)
  @after.rows[to.at..][..kept].copy_from(@before.rows[from.at..][..kept])

  for index, link in plan.links {
    @inexact[index] = link.conversion.apply(@before.rows, edit @after.rows)
  }
}

// Fills `out` with the latest batch's new dumps. `first` is the first one's header.
pub fn Migration.write_dumps(edit self, first: Header, edit out: [u8]) {
  @after.write_dumps(first, edit out)
}
