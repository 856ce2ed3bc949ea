// Invents instruments and presets, and says what should become of them. It works on names and
// values, one preset at a time, and calls none of the program's own code.

import random { Rng }

pub data Instrument { id: Int, size: Int, name_length: Int, knobs: List<Knob> }

pub data Knob {
  name: Text,
  is_number: Bool,
  codes: Map<Text, Int>,  // by value, in order
  default: Text,
  is_neutral: Bool,
  needs: (Text, Text)? = none,  // a choice, and the option that it has to have
  substitutes: Map<Text, Text> = Map(),
  bits: List<Int>,  // lowest first
  declaration: Text,
}

pub data Patch { name: Text, values: Map<Text, Text> }

pub const routes: [Str] = ["mod1", "mod2"]

pub fn invent(edit rng: Rng, id: Int) -> Instrument {
  name_length = 1 + rng.below(4)
  var instrument = Instrument { id, size: name_length, name_length, knobs: [] }
  for name in ["wave", "mode"] {
    if rng.below(8) > 0 { instrument.add_choice(edit rng, name, ["a", "b", "c", "d"]) }
  }

  var destinations: List<Str> = ["off"]
  for name in ["pitch", "cutoff", "drive"] {
    if rng.below(8) == 0 { continue }
    instrument.add_number(edit rng, name)
    destinations.push(name)
  }

  for route in routes {
    if rng.below(5) == 0 { continue }
    instrument.add_choice(edit rng, "{route}.source", ["off", "lfo", "wheel"])
    instrument.add_choice(edit rng, "{route}.destination", destinations)
    instrument.add_number(edit rng, "{route}.depth")
  }

  instrument
}

// Returns a new field's bits and its place. It often shares a byte with the field before it.
fn Instrument.place(edit self, edit rng: Rng, width: Int) -> (List<Int>, Text) {
  last_bit = @knobs.flat_map(knob => knob.bits).max() else (8 * @size - 1)
  start = last_bit + 1 + rng.below(3)
  var byte = start / 8, shift = start % 8, is_big_endian = false
  if shift + width > 16 or rng.below(3) == 0 {
    (byte, shift) = (@size + rng.below(3), rng.below(min(8, 17 - width)))
    is_big_endian = shift + width > 8 and rng.below(2) == 0
  }

  @size = byte + (shift + width).ceil_div(8)
  bits = List.filled_by(width, i => 8 * byte + (shift + i + if is_big_endian { 8 } else { 0 }) % 16)
  (bits, "{byte}.{shift}:{width}" + if is_big_endian { " big-endian" } else { "" })
}

fn Instrument.add_number(edit self, edit rng: Rng, name: Str) {
  width = 5 + rng.below(12)
  (bits, place) = @place(edit rng, width)
  low = if rng.below(4) == 0 { rng.below(15) - 8 } else { -2 }
  high = low + rng.below(9)
  bias = if rng.below(2) == 0 { some(rng.below(2.pow(width) - 8) - low) } else { none }

  var codes = Map<Text, Int>()
  for value in low..=high {
    codes["{value}"] = (value + (bias else 0)).floor_mod(2.pow(width))
  }

  declaration = "number {name} {place} {low}..{high}" + (bias.map(n => " bias {n}") else "")
  default = "{if rng.below(4) == 0 { high } else { low }}"
  @add(edit rng, Knob {
    name,
    is_number: true,
    codes,
    default,
    is_neutral: rng.below(8) > 0,
    bits,
    declaration,
  })
}

fn Instrument.add_choice(edit self, edit rng: Rng, name: Str, pool: [Str]) {
  is_destination = name.ends_with(".destination")
  width = 2 + rng.below(7)
  (bits, place) = @place(edit rng, width)
  var free = List.filled_by(2.pow(width), code => code)
  rng.shuffle(edit free)

  var codes = Map<Text, Int>(), substitutes = Map<Text, Text>()
  for i, option in pool {
    if i == 0 or rng.below(4) > 0 {
      codes[option] = free[i]
    } else if not is_destination and rng.below(2) == 0 {
      substitutes[option] = any_value(edit rng, codes)
    }
  }

  declaration = "choice {name} {place} [{codes.map((option, code) => "{option}={code}").join(" ")}]"
  default: Text = if is_destination or rng.below(4) > 0 {
    pool[0]
  } else {
    any_value(edit rng, codes)
  }

  is_neutral = is_destination or rng.below(8) > 0
  @add(edit rng, Knob {
    name,
    is_number: false,
    codes,
    default,
    is_neutral,
    substitutes,
    bits,
    declaration,
  })
}

fn Instrument.add(edit self, edit rng: Rng, take knob: Knob) {
  choices = @knobs.filter(other => not other.is_number)
  if rng.below(10) == 0 and rng.choice(choices) is some(choice) {
    knob.needs = (choice.name, any_value(edit rng, choice.codes))
  }

  @knobs.push(knob)
}

fn any_value(edit rng: Rng, codes: Map<Text, Int>) -> Text { codes.keys()[rng.below(codes.size)] }

pub fn Instrument.layout(self) -> Text {
  var text = "model M{@id} id {@id} size {@size}\nname at 0 length {@name_length}\n"
  for knob in @knobs {
    text.add(
      "{knob.declaration} {if knob.is_neutral { "neutral" } else { "default" }} {knob.default}"
    )
    if knob.needs is some((choice, option)) { text.add(" when {choice} is [{option}]") }
    text.add("\n")
    for foreign, own in knob.substitutes { text.add("substitute {knob.name} {foreign} -> {own}\n") }
    if knob.name.strip_suffix(".depth") is some(route) { text.add("route {route}\n") }
  }

  text
}

pub fn Instrument.any_patch(self, edit rng: Rng) -> Patch {
  name = "Keys"[..if rng.below(8) == 0 { @name_length } else { 1 }]
  values = Map.of(
    @knobs,
    knob => (
      knob.name,
      if rng.below(3) == 0 { knob.default } else { any_value(edit rng, knob.codes) },
    ),
  )
  Patch { name, values }
}

pub fn Instrument.bytes_of(self, patch: Patch) -> List<u8> {
  var bytes = patch.name.pad_end(@name_length).into_bytes()
  bytes.grow_to(@size, 0)
  for knob in @knobs {
    code = knob.codes.get(patch.value(knob.name)) else panic("the knob has that value")
    for i, bit in knob.bits { bytes[bit / 8] += u8(((code >> i) & 1) << (bit % 8)) }
  }

  bytes
}

// Whether every knob's bits stand for one of its values.
pub fn Instrument.allows(self, bytes: [u8]) -> Bool {
  @knobs.all(knob => {
    var code = 0
    for i, bit in knob.bits { code += Int((bytes[bit / 8] >> (bit % 8)) & 1) << i }
    knob.codes.values().has(code)
  })
}

fn Patch.value(self, name: Str) -> Str { @values.get(name) else panic("the patch has that knob") }

fn Instrument.knob(self, name: Str) -> read Knob? { @knobs.first_where(knob => knob.name == name) }

// What a patch of the instrument `source` should become on this one.
pub fn Instrument.adopt(self, source: Instrument, patch: Patch) -> Patch {
  values = Map.of(@knobs, knob => {
    value = source.knob(knob.name).map(theirs => knob.adopt(theirs, patch.value(knob.name)))
    (knob.name, value else knob.default)
  })

  Patch { name: patch.name.first_bytes(@name_length), values }
}

fn Knob.adopt(self, source: Knob, value: Str) -> Text {
  if @is_neutral and source.is_neutral and value == source.default { return @default }
  if @codes.has(value) { return value }
  if not @is_number { return @substitutes.get(value) else @default }

  @codes.keys().sorted_by(own => (number(own) - number(value)).abs())[0]
}

fn number(value: Str) -> Int { value.to_int() else panic("it's a number") }

// The values that can be heard. Two patches sound alike if these are equal.
pub fn Instrument.sound(self, patch: Patch) -> Map<Text, Text> {
  live = routes.filter(
    route => ["source", "destination", "depth"].all(part => @is_turned_up(patch, "{route}.{part}"))
  )
  patch.values.filter((name, _) => {
    if name.cut('.') is (route, some(_)) { return live.has(route) }
    is_moved = live.any(route => patch.value("{route}.destination") == name)
    @is_turned_up(patch, name) or (is_moved and @is_in_use(patch, name))
  })
}

fn Instrument.is_turned_up(self, patch: Patch, name: Str) -> Bool {
  knob = @knob(name) else return false
  @is_in_use(patch, name) and not (knob.is_neutral and patch.value(name) == knob.default)
}

fn Instrument.is_in_use(self, patch: Patch, name: Str) -> Bool {
  (choice, option) = @knob(name)?.needs else return true
  patch.value(choice) == option and @is_in_use(patch, choice)
}

// The lines that the report should have below the name of a patch of `source`.
pub fn Instrument.changes(self, source: Instrument, patch: Patch) -> Text {
  adopted = @adopt(source, patch)
  (before, after) = (source.sound(patch), @sound(adopted))
  lost = routes.filter(route => before.has("{route}.depth") and not after.has("{route}.depth"))
  listed = before.filter((name, _) => not lost.has(name.cut('.').0))

  var lines = if adopted.name == patch.name { "" } else { "  renamed      \"{adopted.name}\"\n" }
  for knob in source.knobs {
    name = knob.name
    new_value = adopted.values.get(name) else continue
    both = "{name} {patch.value(name)} -> {new_value}\n"
    if listed.has(name) and new_value != patch.value(name) {
      lines.add(if knob.is_number { "  clipped      {both}" } else { "  substituted  {both}" })
    } else if listed.has(name) and not after.has(name) {
      lines.add("  deactivated  {both}")
    } else if after.has(name) and not before.has(name) {
      lines.add("  activated    {both}")
    }
  }

  for name, value in listed {
    if not adopted.values.has(name) { lines.add("  dropped      {name} {value}\n") }
  }

  for name, value in after {
    if not patch.values.has(name) { lines.add("  added        {name} {value}\n") }
  }

  for route in lost {
    ends = "from {patch.value("{route}.source")} to {patch.value("{route}.destination")}"
    lines.add("  lost route   {route} {ends}: {@why_lost(adopted, route)}\n")
  }

  lines
}

fn Instrument.why_lost(self, adopted: Patch, route: Str) -> Text {
  for part in ["destination", "source"] {
    knob = @knob("{route}.{part}") else return "no such slot"
    if knob.is_neutral and adopted.value(knob.name) == knob.default { return "no such {part}" }
  }

  "it has no effect there"
}
