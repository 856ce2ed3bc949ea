// The report's wording.

import ./changes { Changes, Kind }
import ./lanes { Lane, LaneSet, has_lane }
import ./migration { Migration }
import ./plan { Pair, Plan }

// Adds a line for each preset of the batch that starts at `first`, and one below it for each
// change.
pub fn write_batch(
  plan: Plan,
  migration: Migration,
  kinds: [Kind],
  found: Changes,
  changed: LaneSet,
  first: Size,
  edit out: Text,
) {
  numbers = List.filled_by(kinds.size, number => number).filter(number => found.lanes[number] != 0)
  for lane in 0..migration.before.size {
    out.add("{first + lane + 1} ")
    migration.before.write_name(plan.source, lane, edit out)
    out.add(if has_lane(changed, lane) { ": changed\n" } else { ": unchanged\n" })

    preset = Preset { plan, migration, lane }
    for number in numbers {
      if has_lane(found.lanes[number], lane) { preset.write_change(kinds[number], edit out) }
    }
  }
}

pub fn summary(plan: Plan, count: Size, changed: Size) -> Text {
  presets = count.with_noun("preset", "presets")
  verdicts = "{(count - changed).with_commas()} unchanged, {changed.with_commas()} changed"
  "{presets} from {plan.source.model} to {plan.target.model}: {verdicts}\n"
}

// One preset, before and after.
type Preset { plan: read Plan, migration: read Migration, lane: Lane }

fn Preset.write_change(self, kind: Kind, edit out: Text) {
  match kind {
    :renamed => {
      out.add("  renamed      ")
      @migration.after.write_name(@plan.target, @lane, edit out)
    }
    :clipped(pair) => @write_both("  clipped      ", pair, edit out)
    :substituted(pair) => @write_both("  substituted  ", pair, edit out)
    :deactivated(pair) => @write_both("  deactivated  ", pair, edit out)
    :activated(pair) => @write_both("  activated    ", pair, edit out)
    :dropped(index) => @write_old("  dropped      ", index, edit out)
    :added(index) => {
      out.add("  added        {@plan.target.parameters[index].name} ")
      @write_new_value(index, edit out)
    }
    :lost_route(index, cause) => {
      route = @plan.source.routes[index]
      out.add("  lost route   {route.name} from ")
      @write_old_value(route.source, edit out)
      out.add(" to ")
      @write_old_value(route.destination, edit out)
      out.add(": {cause.message}")
    }
  }

  out.push('\n')
}

fn Preset.write_old(self, label: Str, index: Size, edit out: Text) {
  out.add("{label}{@plan.source.parameters[index].name} ")
  @write_old_value(index, edit out)
}

fn Preset.write_both(self, label: Str, pair: Pair, edit out: Text) {
  @write_old(label, pair.source, edit out)
  out.add(" -> ")
  @write_new_value(pair.target, edit out)
}

fn Preset.write_old_value(self, index: Size, edit out: Text) {
  parameter = @plan.source.parameters[index]
  parameter.write_value(parameter.field.read_lane(@migration.before.rows, @lane), edit out)
}

fn Preset.write_new_value(self, index: Size, edit out: Text) {
  parameter = @plan.target.parameters[index]
  parameter.write_value(parameter.field.read_lane(@migration.after.rows, @lane), edit out)
}
