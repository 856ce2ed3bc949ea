// The report's wording.

import ./changes { Changes, Kind }
import ./lanes { LaneSet }
import ./lines { Column, Line, Presets }
import ./migration { Migration }
import ./plan { Pair, Plan }
import ./sheets { Sheets }

// The line for each change that a plan could make, by its number. A renaming has none.
pub type Wording { plan: read Plan, lines: List<Line?> }

pub fn Wording.new(plan: read Plan) -> Wording {
  source = plan.source.parameters.map(parameter => Column.of(parameter, :source))
  target = plan.target.parameters.map(parameter => Column.of(parameter, :target))
  Wording { plan, lines: changes.possible(plan).map(kind => line_for(kind, plan, source, target)) }
}

fn line_for(kind: Kind, plan: Plan, source: [Column], target: [Column]) -> Line? {
  match kind {
    :renamed => none
    :clipped(pair) => both_values("clipped    ", pair, source, target)
    :substituted(pair) => both_values("substituted", pair, source, target)
    :deactivated(pair) => both_values("deactivated", pair, source, target)
    :activated(pair) => both_values("activated  ", pair, source, target)
    :dropped(index) => Line.of_one("  dropped      {source[index].name()} ", source[index])
    :added(index) => Line.of_one("  added        {target[index].name()} ", target[index])
    :lost_route(index, cause) => {
      route = plan.source.routes[index]
      Line.of_two(
        "  lost route   {route.name} from ",
        source[route.source],
        source[route.destination],
        joint: " to ",
        ending: ": {cause.message}\n",
      )
    }
  }
}

fn both_values(verb: Str, pair: Pair, source: [Column], target: [Column]) -> Line {
  Line.of_two("  {verb}  {source[pair.source].name()} ", source[pair.source], target[pair.target])
}

// Writes a line for each preset of the batch that starts at `first`, and one below it for each
// change.
pub fn Wording.write_batch(
  self,
  migration: Migration,
  found: Changes,
  changed: LaneSet,
  first: Size,
  edit sheets: Sheets,
) {
  sheets.add_headings(migration.before, @plan.source.name, first)
  sheets.add_words(changed, ": changed\n")
  sheets.add_words(migration.before.lanes() & ~changed, ": unchanged\n")

  presets = Presets { source: migration.before.rows, target: migration.after.rows }
  found.each((number, lanes) => {
    if @lines[number] is some(line) {
      line.add_to(edit sheets, lanes, presets)
    } else {
      sheets.add_words(lanes, "  renamed      ")
      sheets.add_names(lanes, migration.after, @plan.target.name)
      sheets.add_words(lanes, "\n")
    }
  })
}

// The most lines that one preset can have: its heading, a renaming, and one for each parameter. A
// lost route's line takes the place of its parts'.
pub fn most_lines(plan: Plan) -> Size { 2 + plan.links.size + plan.dropped.size + plan.added.size }

pub fn summary(plan: Plan, count: Size, changed: Size) -> Text {
  presets = count.with_noun("preset", "presets")
  verdicts = "{(count - changed).with_commas()} unchanged, {changed.with_commas()} changed"
  "{presets} from {plan.source.model} to {plan.target.model}: {verdicts}\n"
}
