import io
import random
import system { FakeDisk, FakeStdout }
import ./bank_file
import ./instruments
import ./layout_parser { parse }
import ./plain
import ./layout

with Fs, Disk, FileInfo, FileControl = FakeDisk.new()
with Stdout, Console = FakeStdout.new()

data Whole { dumps: List<u8>, report: Text, changed: Size }

fn migrate_whole(plan: Plan, bytes: [u8]) -> Whole {
  Fs.files["bank"] = bytes
  source = bank_file.open("bank", plan.source)
  printed = Stdout.out.size
  changed = print_report(plan, source)
  expect save(plan, source, "new", true) == changed
  expect count_changes(plan, source) == changed
  Whole { dumps: io.read("new"), report: Stdout.out[printed..].utf8_lossy(), changed }
}

// Migrates a preset between two layouts with these lines, and returns what's reported below its
// name.
fn changes_of(from: Str, to: Str, preset: [u8]) -> Text {
  plan =
    Plan(parse("model Old id 1 size {preset.size}\n{from}"), parse("model New id 2 size 9\n{to}"))
  Whole { report: text, changed, .. } = migrate_whole(plan, plain.bank(1, [preset]))
  lines = text.lines()
  expect changed == Int(lines.size > 1)
  expect lines[0].ends_with(if changed == 1 { ": changed" } else { ": unchanged" })
  lines[1..].map(line => line.words().list().join(" ")).join("; ")
}

test "a name changes only if more than its padding is cut" {
  expect changes_of("name at 0 length 4", "name at 1 length 3", "Pad ") == ""
  expect changes_of("name at 0 length 4", "name at 1 length 3", "Pad2") == `renamed "Pad"`
  expect changes_of("name at 0 length 4", "", "Pad ") == `renamed ""`
}

test "a parameter that only one model has is a change unless it's neutral" {
  expect changes_of("number drive 0:4 0..9 default 3", "", [3]) == "dropped drive 3"
  expect changes_of("number drive 0:4 0..9 neutral 3", "", [4]) == "dropped drive 4"
  expect changes_of("number drive 0:4 0..9 neutral 3", "", [3]) == ""
  expect changes_of("", "number drive 0:4 0..9 default 3", [0]) == "added drive 3"
  expect changes_of("", "number drive 0:4 0..9 neutral 3", [0]) == ""
}

test "one model's neutral value becomes the other's" {
  (twelve, sixteen) = ("number bits 0:5 1..12 neutral 12", "number bits 0:5 1..16 neutral 16")
  expect changes_of(twelve, sixteen, [12]) == ""
  expect changes_of(sixteen, twelve, [16]) == ""
  expect changes_of(sixteen, twelve, [14]) == "clipped bits 14 -> 12"
  expect changes_of(sixteen, twelve, [12]) == "deactivated bits 12 -> 12"
}

test "names of any length are reported whole" {
  (name, option) = ("n".repeat(each(1, 32, 33, 200)), "o".repeat(each(32, 33, 300)))
  from = "choice {name} 0:8 [a {option}=255] default a"
  expect changes_of(from, "choice {name} 0:1 [a] default a", [255])
    == "substituted {name} {option} -> a"
  expect changes_of(from, "", [255]) == "dropped {name} {option}"
}

test "so are numbers of any size" {
  low = each(-2_147_483_647, -32_769, -32_768, 65_534, 65_535, 2_147_483_646)
  from = "number n 0:1 {low}..{low + 1} bias {-low} default {low}"
  expect changes_of(from, "", [0]) == "dropped n {low}"
  expect changes_of(from, "number n 0:1 0..0 default 0", [1]) == "clipped n {low + 1} -> 0"
}

test "a name that needs escapes is cut before them" {
  expect changes_of("name at 0 length 4", "name at 1 length 3", [0x7f, ' ', '"', 'x'])
    == `renamed "\x7f \x22"`
}

const with_pulse = """
  choice osc 0:1 [off on] default on
  choice wave 1:2 [saw pulse pwm] default saw when osc is [on]
  number width 2:7 0..99 default 50 when wave is [pulse pwm]
  """

test "a value that isn't in use can be clipped without changing the sound" {
  narrow = with_pulse.replace("0..99", "0..50")
  expect changes_of(with_pulse, narrow, [1, each(1, 2), 80]) == "clipped width 80 -> 50"
  expect changes_of(with_pulse, narrow, [1, 0, 80]) == ""
  expect changes_of(with_pulse, narrow, [0, 1, 80]) == ""
}

test "a dropped parameter is a change only where it's in use, however many conditions decide that" {
  without_width = with_pulse.cut_text("\nnumber").0
  expect changes_of(with_pulse, without_width, [1, 1, 80]) == "dropped width 80"
  expect changes_of(with_pulse, without_width, [1, 0, 80]) == ""
  expect changes_of(with_pulse, without_width, [0, 1, 80]) == ""
  expect changes_of(with_pulse, "choice osc 0:1 [off on] default on", [1, 0, 80])
    == "dropped wave saw"
  expect changes_of(with_pulse, "choice osc 0:1 [off on] default on", [0, 1, 80]) == ""
}

test "the same value is a change if only one model uses it" {
  always_used = with_pulse.replace(" when wave is [pulse pwm]", "")
  expect changes_of(with_pulse, always_used, [1, 0, 80]) == "activated width 80 -> 80"
  expect changes_of(always_used, with_pulse, [1, 0, 80]) == "deactivated width 80 -> 80"
}

const sound = "number pitch 0:4 0..9 default 0\nnumber noise 1:4 0..9 neutral 0\n"

const with_route = sound + """
  choice m.source 2:2 [off lfo touch] neutral off
  choice m.destination 3:2 [off pitch noise] neutral off
  number m.depth 4:8 -9..9 neutral 0
  route m
  """

test "a lost route says why, once" {
  no_noise = with_route.replace("[off pitch noise]", "[pitch off]").replace("-9..9", "0..5")
  no_touch = with_route.replace(" touch", "")
  expect changes_of(with_route, no_noise, [0, 1, 1, 2, 9])
    == "lost route m from lfo to noise: no such destination"
  expect changes_of(with_route, no_touch, [0, 0, 2, 1, 9])
    == "lost route m from touch to pitch: no such source"
  expect changes_of(with_route, sound, [0, 0, 1, 1, 9])
    == "lost route m from lfo to pitch: no such slot"
  expect changes_of(with_route, no_noise, [0, 0, 1, 1, 0xff])
    == "lost route m from lfo to pitch: it has no effect there"
}

test "a route that survives can still have its parts changed" {
  target =
    with_route.replace(" touch", "").replace("-9..9", "0..5") + "\nsubstitute m.source touch -> lfo"
  expect changes_of(with_route, target, [0, 0, 2, 1, 9])
    == "substituted m.source touch -> lfo; clipped m.depth 9 -> 5"
}

test "a route that does nothing is no loss" {
  var preset: List<u8> = [0, 0, 1, 1, 9]
  preset[each(2, 3, 4)] = 0
  expect changes_of(with_route, sound, preset) == ""
}

test "a neutral parameter is active while a route moves it" {
  gated = "choice mix 8:1 [dry wet] neutral dry\n"
    + with_route.replace("0..9 neutral 0", "0..9 neutral 0 when mix is [wet]")
  expect changes_of(with_route, gated, [0, 0, 1, 1, 9]) == ""
  expect changes_of(with_route, gated, [0, 0, 1, 2, 9]) == "deactivated noise 0 -> 0"

  other_neutral = with_route.replace("0..9 neutral 0", "1..9 neutral 1")
  expect changes_of(with_route, other_neutral, [0, 0, 1, 1, 9]) == ""
  expect changes_of(other_neutral, with_route, [0, 1, 1, 2, 9]) == "clipped noise 1 -> 0"
}

test "both layouts have to agree on what's a route" {
  expect changes_of(with_route, with_route.replace("route m", ""), [
    0, 0, 0, 0, 0,
  ]) fails plan.Conflict(:different_roles("m.source"))
}

test "invented instruments get the dumps, verdicts and report that a plain model gives" (
  seed: u64,
) {
  compare_with_model(seed)
}

// A quick run may give the test above only four seeds.
test "so do the same 500 in every run" { compare_with_model(u64(each(0..500))) }

fn compare_with_model(seed: u64) {
  var rng = random.new(seed)
  (from, to) = instruments.invent_pair(edit rng)
  patches = List.filled_by(1 + rng.below(70), _ => from.any_patch(edit rng, to))
  adopted = patches.map(patch => to.adopt(from, patch))
  bytes = plain.bank(1, patches.map(patch => from.noisy_bytes_of(edit rng, patch)))

  plan = Plan(parse(from.layout()), parse(to.layout()))
  whole = migrate_whole(plan, bytes)
  expect whole.dumps == plain.bank(2, adopted.map(patch => to.bytes_of(patch)))
  expect bank_file.open("new", plan.target).verify() succeeds

  verdicts = whole.report.lines().filter(line => not line.starts_with(" "))
  expect verdicts.size == patches.size
  expect whole.changed == verdicts.count(line => line.ends_with(": changed"))
  expect whole.report
    == List.filled_by(patches.size, i => "{verdicts[i]}\n{to.changes(from, patches[i])}").join("")
  for i, patch in patches {
    is_same = patch.name == adopted[i].name and from.sound(patch) == to.sound(adopted[i])
    expect verdicts[i]
      == "{i + 1} \"{patch.name}\": {if is_same { "unchanged" } else { "changed" }}"

    // The memory that a report takes is limited by this count.
    expect 1 + to.changes(from, patch).lines().size <= report.most_lines(plan)

    // A route that's still live moves what it moved before.
    for route in to.routes {
      if to.sound(adopted[i]).get("{route}.destination") is some(destination) {
        expect patch.values.get("{route}.destination") == destination
      }
    }
  }

  own = migrate_whole(Plan(plan.source, plan.source), bytes)
  expect own.dumps == bytes and own.changed == 0
}

test "pieces stay in order when there are more of them than buffers" {
  count = 9 * batch.share_of_work(4000) + 1
  presets = List.filled_by(count, i => concat([[u8(i % 251)], List.filled(3999, u8(0))]))
  plan = Plan(
    parse("model Old id 1 size 4000\nnumber n 0:8 0..255 default 0"),
    parse("model New id 2 size 1\nnumber n 0:8 0..99 default 0"),
  )

  whole = migrate_whole(plan, plain.bank(1, presets))
  expect whole.dumps == plain.bank(2, presets.map(preset => [min(preset[0], 99)].list()))
  expect whole.changed == presets.count(preset => preset[0] > 99)
}

test "no pass skips a dump, at either end of a batch, a piece or the bank" {
  layout = parse("model Old id 1 size 3000\nnumber n 0:8 0..99 default 0")
  plan = Plan(layout, parse("model New id 2 size 1"))
  share = share_of_work(plan)
  count = 2 * share + each(1, 64)
  index = each(1, 63, 64, share - 1, share, 2 * share - 1, count - 1)
  var presets = List.filled(count, List.filled(3000, u8(0)))
  presets[index][0] = 100
  Fs.files["bank"] = plain.bank(1, presets)

  source = bank_file.open("bank", plan.source)
  damage = bank.BadBank.damaged(index, :invalid_code("n", 100))
  expect source.verify() fails bank.BadBank(found) and found == damage
  expect count_changes(plan, source) fails bank.BadBank(found) and found == damage
  expect print_report(plan, source) fails bank.BadBank(found) and found == damage
  expect save(plan, source, "new", false) fails bank.BadBank(found) and found == damage
  expect not io.exists("new")
}

// It has a number in every bit, and none of their values is another model's.
fn dense_layout(id: Int, size: Int) -> layout.Layout {
  (low, high) = (2 * id, 2 * id + 1)
  numbers = List.filled_by(
    8 * size,
    i => "number n{i} {i / 8}.{i % 8}:1 {low}..{high} bias {-low} default {low}\n",
  )
  parse("model Dense id {id} size {size}\n{numbers.join("")}")
}

test "a piece of the report has under a million lines, even if every parameter is clipped" {
  size = each(50, 2500)
  plan = Plan(dense_layout(1, size), dense_layout(2, size))
  lines = migrate_whole(plan, plain.bank(1, [List.filled(size, u8(0))])).report.lines()
  expect lines.size == 1 + 8 * size
  expect share_of_report(plan) * lines.size < 1_000_000
}
