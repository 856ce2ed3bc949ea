// Invents instruments and presets, and says what should become of them. It works on names and
// values, one preset at a time, and calls none of the program's own code.

import crc
import random { Rng }

pub data Instrument {
  id: Int,
  size: Int,
  name_at: Int,
  name_length: Int,
  knobs: List<Knob> = [],
  routes: List<Text> = [],
}

pub data Knob {
  name: Text,
  scale: Scale,
  default: Text,
  is_neutral: Bool,
  needs: (Text, List<Text>)? = none,  // a choice, and the options of which it has to have one
  bits: List<Int> = [],               // lowest first
  place: Text = "",
}

pub type Scale = numbers(Numbers) | options(Options)

pub data Numbers { width: Int, low: Int, high: Int, bias: Int? }
pub data Options { width: Int, codes: Map<Text, Int>, substitutes: Map<Text, Text> }

pub data Patch { name: Text, values: Map<Text, Text> }

// Two models of one family. Unrelated ones differ so much that nearly every preset changes, which
// would hide a wrong verdict, so most of these differ in only a few decisions.
pub fn invent_pair(edit rng: Rng) -> (Instrument, Instrument) {
  var designer = Designer {
    family: u32(rng.below(1 << 32)),
    own: random.new(u64(rng.below(1 << 32))),
    novelty: pick(edit rng, [2, 5, 15, 100]),
  }

  first = designer.invent(1)
  (first, designer.invent(2))
}

// `novelty` is the percentage of decisions in which a model goes its own way.
type Designer { family: u32, own: Rng, novelty: Int }

fn Designer.custom(self, topic: Str) -> Rng { random.new(crc.crc32c(@family, topic)) }

fn Designer.decide(edit self, topic: Str) -> Rng {
  if @own.below(100) < @novelty { random.new(u64(@own.below(1 << 32))) } else { @custom(topic) }
}

fn Designer.has(edit self, name: Str) -> Bool {
  var rng = @decide("has {name}")
  rng.below(5) > 0
}

fn pick<T: Copy>(edit rng: Rng, items: [T]) -> T { items[rng.below(items.size)] }

fn Designer.invent(edit self, id: Int) -> Instrument {
  var knobs = List<Knob>(), numbers = List<Text>(), routes = List<Text>()
  for name in ["wave", "mode", "shape", "filter"] {
    if @has(name) { knobs.push(@choice(name)) }
  }

  for name in ["pitch", "cutoff", "drive", "noise"] {
    if not @has(name) { continue }
    knobs.push(@number(name))
    numbers.push(name)
  }

  for route in ["mod1", "mod2", "mod3"] {
    if not @has(route) { continue }

    // A source is usually a choice and a depth a number, but they needn't be.
    var custom = @custom(route)
    (source, depth) = ("{route}.source", "{route}.depth")
    knobs.push(if custom.below(8) > 0 { @choice(source) } else { @number(source) })
    knobs.push(@destination("{route}.destination", numbers))
    knobs.push(if custom.below(8) > 0 { @number(depth) } else { @choice(depth) })
    routes.push(route)
  }

  @own.shuffle(edit routes)
  var naming = @decide("name"), order = @decide("order")
  (name_at, name_length) = (@own.below(3), naming.below(5))
  var instrument = Instrument {
    id,
    size: name_at + max(name_length, 1),
    name_at,
    name_length,
    routes,
  }

  salt = u32(order.below(1 << 32))
  for knob in knobs.sorted_by(knob => rank(salt, knob.name)) {
    needs = @condition(knob.name, instrument.knobs)
    instrument.add(edit @own, Knob { ..knob, needs })
  }

  instrument
}

// Puts names in an order that doesn't depend on which others there are.
fn rank(salt: u32, name: Str) -> Int {
  var rng = random.new(crc.crc32c(salt, name))
  rng.below(1 << 32)
}

fn Designer.number(edit self, name: Str) -> Knob {
  var rng = @decide("{name} field")
  width = pick(edit rng, [1 + rng.below(8), 1 + rng.below(16)])
  count = 2.pow(width)
  far = [70_000, -70_000, 2_000_000_000, -2_000_000_000]
  bias = pick(edit rng, [none, none, some(rng.below(count)), some(pick(edit rng, far))])
  least = bias.map(n => -n) else pick(edit rng, [0, -count / 2])
  most = least + count - 1

  rng = @decide("{name} range")
  low = pick(edit rng, [least, least + 1, -2, 0, least + rng.below(count)]).clamp(least, most)
  high =
    pick(edit rng, [most, most - 1, low + rng.below(9), low + rng.below(count)]).clamp(low, most)

  rng = @decide("{name} default")
  default = pick(edit rng, [0, 0, low, high, low + rng.below(high - low + 1)]).clamp(low, high)
  Knob {
    name,
    scale: :numbers(Numbers { width, low, high, bias }),
    default: "{default}",
    is_neutral: rng.below(4) > 0,
  }
}

fn Designer.choice(edit self, name: Str) -> Knob {
  var rng = @decide("{name} size")
  pool = List.filled_by(pick(edit rng, [2, 2, 3, 3, 4, 4, 6, 9, 17, 40, 256]), i => "o{i}")
  rng = @decide("{name} options")
  has_all = rng.below(3) == 0
  kept = pool.filter(option => option == "o0" or has_all or rng.below(4) > 0)
  var options = @coded(kept)
  for option in pool {
    if not options.codes.has(option) and rng.below(2) == 0 {
      options.substitutes[option] = pick(edit rng, kept)
    }
  }

  rng = @decide("{name} default")
  default = kept[pick(edit rng, [0, rng.below(kept.size)])]
  Knob { name, scale: :options(options), default, is_neutral: rng.below(4) > 0 }
}

// Its neutral option may have the name of something that another model's routes can move.
fn Designer.destination(edit self, name: Str, numbers: [Text]) -> Knob {
  var rng = @decide("{name} options")
  default: Text = pick(edit rng, ["off", "off", "off", "none", "pitch"])
  moved = numbers.filter(number => number != default and rng.below(4) > 0)
  Knob { name, scale: :options(@coded(moved + [default])), default, is_neutral: true }
}

// The codes are a run or are scattered, in a field that may have no room to spare.
fn Designer.coded(edit self, names: [Text]) -> Options {
  var least_width = 1
  while 2.pow(least_width) < names.size { least_width += 1 }
  width = pick(edit @own, [least_width, least_width + @own.below(9 - least_width)])
  var free = List.filled_by(2.pow(width), code => code)
  if @own.below(2) == 0 {
    free = copy free[@own.below(free.size - names.size + 1)..][..names.size]
  }

  @own.shuffle(edit free)
  codes = Map.of_pairs(List.filled_by(names.size, i => (names[i], free[i])))
  Options { width, codes, substitutes: Map() }
}

// It often names the latest choice, so that conditions form chains.
fn Designer.condition(edit self, name: Str, above: [Knob]) -> (Text, List<Text>)? {
  var custom = @custom("conditions"), rng = @decide("{name} condition")
  choices = above.filter(knob => knob.scale is :options(_))
  if rng.below(10) >= pick(edit custom, [1, 3, 6]) or choices.is_empty() { return none }

  choice = choices[pick(edit rng, [choices.size - 1, rng.below(choices.size)])]
  :options(options) = choice.scale else panic("it's a choice")
  names = options.codes.keys()
  some_names = names.filter(_ => rng.below(3) > 0)
  (choice.name, if some_names.is_empty() { [pick(edit rng, names)] } else { some_names })
}

// Gives the knob a field, which often shares a byte with the field before it.
fn Instrument.add(edit self, edit rng: Rng, take knob: Knob) {
  width = match knob.scale {
    :numbers(numbers) => numbers.width
    :options(options) => options.width
  }

  last_bit = @knobs.flat_map(other => other.bits).max() else (8 * @size - 1)
  start = last_bit + 1 + rng.below(3)
  var byte = start / 8, shift = start % 8, is_big_endian = false
  if shift + width > 16 or rng.below(3) == 0 {
    (byte, shift) = (@size + rng.below(3), rng.below(min(8, 17 - width)))
    is_big_endian = shift + width > 8 and rng.below(2) == 0
  }

  @size = byte + (shift + width).ceil_div(8)
  knob.bits =
    List.filled_by(width, i => 8 * byte + (shift + i + if is_big_endian { 8 } else { 0 }) % 16)
  knob.place = "{byte}.{shift}:{width}" + if is_big_endian { " big-endian" } else { "" }
  @knobs.push(knob)
}

pub fn Instrument.layout(self) -> Text {
  var text = "model M{@id} id {@id} size {@size}\n"
  if @name_length > 0 { text.add("name at {@name_at} length {@name_length}\n") }
  for knob in @knobs { text.add(knob.lines()) }
  for route in @routes { text.add("route {route}\n") }
  text
}

fn Knob.lines(self) -> Text {
  var ending = "{if @is_neutral { "neutral" } else { "default" }} {@default}"
  if @needs is some((choice, options)) { ending.add(" when {choice} is [{options.join(" ")}]") }
  match @scale {
    :numbers(Numbers { low, high, bias, .. }) =>
      "number {@name} {@place} {low}..{high}{bias.map(n => " bias {n}") else ""} {ending}\n"
    :options(Options { codes, substitutes, .. }) => {
      listed = codes.map((option, code) => "{option}={code}").join(" ")
      "choice {@name} {@place} [{listed}] {ending}\n"
        + substitutes.map((foreign, own) => "substitute {@name} {foreign} -> {own}\n").join("")
    }
  }
}

// Its numbers are often at an edge of this instrument's ranges, or of the other's.
pub fn Instrument.any_patch(self, edit rng: Rng, other: Instrument) -> Patch {
  name = "Keys"[..if rng.below(8) == 0 { @name_length } else { min(@name_length, 1) }]
  calm = pick(edit rng, [1, 3, 3, 7])
  values = Map.of(
    @knobs,
    knob => (
      knob.name,
      if rng.below(10) < calm {
        knob.default
      } else {
        knob.any_value(edit rng, other.knob(knob.name) else knob)
      },
    ),
  )

  Patch { name, values }
}

fn Knob.any_value(self, edit rng: Rng, other: Knob) -> Text {
  match @scale {
    :options(options) => options.codes.entry_list()[rng.below(options.codes.size)].key
    :numbers(Numbers { low, high, .. }) => {
      :numbers(theirs) = other.scale else panic("it's a number in both")
      inside = low + rng.below(high - low + 1)
      mark = pick(edit rng, [low, high, theirs.low, theirs.high, number(other.default), inside])
      "{(mark + rng.below(3) - 1).clamp(low, high)}"
    }
  }
}

fn Knob.code_of(self, value: Str) -> Int {
  match @scale {
    :options(options) => options.codes.get(value) else panic("the knob has that value")
    :numbers(numbers) => (number(value) + (numbers.bias else 0)).floor_mod(2.pow(numbers.width))
  }
}

pub fn Instrument.bytes_of(self, patch: Patch) -> List<u8> {
  @bytes_over(List.filled(@size, u8(0)), patch)
}

// The same, with noise in the bits that no field covers.
pub fn Instrument.noisy_bytes_of(self, edit rng: Rng, patch: Patch) -> List<u8> {
  @bytes_over(List.filled_by(@size, _ => u8(rng.below(256))), patch)
}

fn Instrument.bytes_over(self, take bytes: List<u8>, patch: Patch) -> List<u8> {
  bytes[@name_at..][..@name_length].copy_from(patch.name.pad_end(@name_length).bytes)
  for knob in @knobs {
    code = knob.code_of(patch.value(knob.name))
    for i, bit in knob.bits {
      bytes[bit / 8] &= ~(u8(1) << (bit % 8))
      bytes[bit / 8] |= u8(((code >> i) & 1) << (bit % 8))
    }
  }

  bytes
}

// Whether every knob's bits stand for one of its values.
pub fn Instrument.allows(self, bytes: [u8]) -> Bool {
  @knobs.all(knob => {
    var code = 0
    for i, bit in knob.bits { code += Int((bytes[bit / 8] >> (bit % 8)) & 1) << i }
    match knob.scale {
      :options(options) => options.codes.values().has(code)
      :numbers(Numbers { width, low, high, bias }) => {
        is_negative = bias is none and low < 0 and code >= 2.pow(width - 1)
        low <= code - (bias else 0) - (if is_negative { 2.pow(width) } else { 0 }) <= high
      }
    }
  })
}

fn Patch.value(self, name: Str) -> Str { @values.get(name) else panic("the patch has that knob") }

fn Instrument.knob(self, name: Str) -> read Knob? { @knobs.first_where(knob => knob.name == name) }

// What a patch of the instrument `source` should become on this one.
pub fn Instrument.adopt(self, source: Instrument, patch: Patch) -> Patch {
  values = Map.of(@knobs, knob => {
    value = source.knob(knob.name).map(theirs => knob.adopt(theirs, patch.value(knob.name)))
    (knob.name, value else knob.default)
  })

  Patch { name: patch.name.first_bytes(@name_length), values }
}

fn Knob.adopt(self, source: Knob, value: Str) -> Text {
  if @is_neutral and source.is_neutral and value == source.default { return @default }
  match @scale {
    :numbers(numbers) => "{number(value).clamp(numbers.low, numbers.high)}"
    :options(options) if options.codes.has(value) => value
    :options(options) => options.substitutes.get(value) else @default
  }
}

fn number(value: Str) -> Int { value.to_int() else panic("it's a number") }

// The values that can be heard. Two patches sound alike if these are equal.
pub fn Instrument.sound(self, patch: Patch) -> Map<Text, Text> {
  live = @routes.filter(
    route => ["source", "destination", "depth"].all(part => @is_turned_up(patch, "{route}.{part}"))
  )
  patch.values.filter((name, _) => {
    if name.cut('.') is (route, some(_)) { return live.has(route) }
    is_moved = live.any(route => patch.value("{route}.destination") == name)
    @is_turned_up(patch, name) or (is_moved and @is_in_use(patch, name))
  })
}

fn Instrument.is_turned_up(self, patch: Patch, name: Str) -> Bool {
  knob = @knob(name) else return false
  @is_in_use(patch, name) and not (knob.is_neutral and patch.value(name) == knob.default)
}

fn Instrument.is_in_use(self, patch: Patch, name: Str) -> Bool {
  (choice, options) = @knob(name)?.needs else return true
  options.has(patch.value(choice)) and @is_in_use(patch, choice)
}

// The lines that the report should have below the name of a patch of `source`.
pub fn Instrument.changes(self, source: Instrument, patch: Patch) -> Text {
  adopted = @adopt(source, patch)
  (before, after) = (source.sound(patch), @sound(adopted))
  lost =
    source.routes.filter(route => before.has("{route}.depth") and not after.has("{route}.depth"))
  listed = before.filter((name, _) => not lost.has(name.cut('.').0))

  var lines = if adopted.name == patch.name { "" } else { "  renamed      \"{adopted.name}\"\n" }
  for knob in source.knobs {
    name = knob.name
    new_value = adopted.values.get(name) else continue
    both = "{name} {patch.value(name)} -> {new_value}\n"
    if listed.has(name) and new_value != patch.value(name) {
      lines.add(
        if knob.scale is :numbers(_) { "  clipped      {both}" } else { "  substituted  {both}" }
      )
    } else if listed.has(name) and not after.has(name) {
      lines.add("  deactivated  {both}")
    } else if after.has(name) and not before.has(name) {
      lines.add("  activated    {both}")
    }
  }

  for name, value in listed {
    if not adopted.values.has(name) { lines.add("  dropped      {name} {value}\n") }
  }

  for name, value in after {
    if not patch.values.has(name) { lines.add("  added        {name} {value}\n") }
  }

  for route in lost {
    ends = "from {patch.value("{route}.source")} to {patch.value("{route}.destination")}"
    lines.add("  lost route   {route} {ends}: {@why_lost(adopted, route)}\n")
  }

  lines
}

fn Instrument.why_lost(self, adopted: Patch, route: Str) -> Text {
  for part in ["destination", "source"] {
    knob = @knob("{route}.{part}") else return "no such slot"
    if knob.is_neutral and adopted.value(knob.name) == knob.default { return "no such {part}" }
  }

  "it has no effect there"
}
