// Reads a layout from its text, and refuses one that contradicts itself.

import unicode
import ./dump
import ./field { Field }
import ./layout {
  Choice, Condition, Destination, Layout, NameField, Option, Parameter, Range, Route, Values,
  are_distinct,
}
import ./lookup { Lookup }
import ./words { Words, mistake, parse_name, parse_number }

const modulated_part = "a route can't move a part of a route"
const no_substitute = "a route's destination can't have a substitute"

pub data BadLayout { line_number: Int, message: Text }

pub fn parse(text: Str) -> Layout fails BadLayout {
  var draft: Draft? = none
  lines = text.trim_prefix("\u{feff}").replace("\r\n", "\n")
  for index, line in unicode.split_where(lines, ends_line) {
    var line_words = Words.of(line)
    if line_words.remaining() == 0 { continue }

    {
      if edit draft is some(started) {
        started.add_line(edit line_words)
      } else {
        draft = read_model(edit line_words)
      }

      line_words.finish()
    } catch e {
      fail BadLayout { line_number: index + 1, message: e.message }
    }
  }

  finished = draft else fail BadLayout { line_number: 1, message: "the layout is empty" }
  finished.layout
}

// A line ends wherever an editor may show it to, or its comment would hide the lines below it.
fn ends_line(c: Char) -> Bool {
  c is '\n' | '\r' | '\u{b}' | '\u{c}' | '\u{85}' | '\u{2028}' | '\u{2029}'
}

type Draft {
  layout: Layout,
  owners: Map<Int, Text> = Map(),  // of the bits that are taken
  modulated: Set<Size> = Set(),    // the parameters that some route can move
}
  claim every position in 8 * @layout.name.at..8 * (@layout.name.at + @layout.name.length) {
    @owners.has(position)
  }
  claim every i in 0..@layout.parameters.size {
    every position: Int {
      if @layout.parameters[i].field.has_bit_at(position) { @owners.has(position) }
    }
  }
  claim every route in @layout.routes {
    every moved in route.reachable { @modulated.has(moved.parameter) }
  }

fn read_model(edit line: Words) -> Draft {
  line.keyword("model")
  model = line.name("the model's name")
  line.keyword("id")
  id = line.number("an id", 0, 127)
  line.keyword("size")
  preset_size = line.number("a size", 1, dump.max_preset_size)
  Draft { layout: Layout(model, id, preset_size) }
}

fn Draft.add_line(edit self, edit line: Words) {
  keyword = line.next("a keyword")
  match keyword {
    "name" => @add_name(edit line)
    "number" => @add_parameter(edit line, read_range)
    "choice" => @add_parameter(edit line, read_options)
    "substitute" => @add_substitute(edit line)
    "route" => @add_route(edit line)
    else => fail mistake("a line can't start with `{keyword}` here")
  }
}

fn Draft.add_name(edit self, edit line: Words) {
  if @layout.name.length > 0 { fail mistake("a preset has only one name") }

  line.keyword("at")
  at = line.number("a byte", 0, @layout.preset_size - 1)
  line.keyword("length")
  length = line.number("a length", 1, @layout.preset_size - at)
  bits = List.filled_by(8 * length, i => 8 * at + i)
  prove every position in 8 * at..8 * (at + length) { bits.has(position) } by {
    prove bits[position - 8 * at] == position
  }

  @take_bits(bits, "the name")
  prove every i in 0..@layout.parameters.size {
    NameField { at, length }.is_apart_from(@layout.parameters[i].field)
  } by {
    spec other = @layout.parameters[i].field
    field.first_bits(other)
    prove not bits.has(8 * other.low_byte + other.shift)
    prove other.high_byte == other.low_byte or not bits.has(8 * other.high_byte)
  }

  @layout.set_name(NameField { at, length })
}

fn Draft.add_parameter(
  edit self,
  edit line: Words,
  read_values: fn(edit Words, Field) -> Values fails words.Mistake,
) {
  name = line.name("the parameter's name")
  if @layout.positions.has(name) { fail mistake("{name} is declared twice") }

  place = read_field(edit line, @layout.preset_size)
  @take_bits(place.bits(), name)
  prove @layout.has_room_for(place) by {
    field.first_bits(place)
    prove every i in 0..@layout.parameters.size {
      place.is_apart_from(@layout.parameters[i].field)
        and @layout.parameters[i].field.is_apart_from(place)
    } by {
      field.no_common_bit(place, @layout.parameters[i].field)
      field.no_common_bit(@layout.parameters[i].field, place)
    }
  }

  values = read_values(edit line, place)
  is_default_neutral = line.accept("neutral")
  if not is_default_neutral { line.keyword("default") }
  default_code = read_code(edit line, values)
  condition = if line.accept("when") { some(@read_condition(edit line)) } else { none }

  @layout.add(Parameter { name, field: place, values, default_code, is_default_neutral, condition })
}

// Reads CHOICE is [OPTION …].
fn Draft.read_condition(self, edit line: Words) -> Condition {
  name = line.next("a choice")
  position = @position_of(name)
  :choice(choice) = @layout.parameters[position].values else fail mistake("{name} isn't a choice")
  line.keyword("is")
  line.keyword("[")

  var codes: List<u8> = [read_option(edit line, choice)]
  while not line.accept("]") {
    decreases line.remaining()

    codes.push(read_option(edit line, choice))
  }

  Condition { choice: position, options: Lookup.of_set(codes) }
}

// Reads CHOICE FOREIGN -> OPTION.
fn Draft.add_substitute(edit self, edit line: Words) {
  name = line.next("a choice")
  position = @position_of(name)
  if @layout.parameters[position].route is some(route)
      and @layout.routes[route].destination == position {
    fail mistake(no_substitute)
  }

  :choice(choice) = @layout.parameters[position].values else fail mistake("{name} isn't a choice")
  foreign = line.name("another model's option")
  if choice.code_of(foreign) is not none { fail mistake("{name} has {foreign} itself") }
  if choice.substitutes.has(foreign) { fail mistake("{foreign} already has a substitute") }

  line.keyword("->")
  code = read_option(edit line, choice)
  @layout.add_substitute(position, foreign, code)
}

// Reads NAME, and ties together NAME.source, NAME.destination and NAME.depth.
fn Draft.add_route(edit self, edit line: Words) {
  name = line.name("the route's name")
  source = @position_of("{name}.source")
  destination = @position_of("{name}.destination")
  depth = @position_of("{name}.depth")
  parts = [source, destination, depth]
  if parts.any(part => @layout.parameters[part].route is not none) {
    fail mistake("{name} is declared twice")
  }

  reachable = @destinations_of(@layout.parameters[destination])
  @modulated.extend(reachable.map(moved => moved.parameter))
  if parts.any(part => @modulated.has(part)) { fail mistake(modulated_part) }

  @layout.add_route(Route { name, source, destination, depth, reachable })
}

// A destination that the target lacks falls to the neutral option, which switches its route off.
// So there has to be one, and no substitute may come before it.
fn Draft.destinations_of(self, parameter: Parameter) -> List<Destination> {
  claim if succeeds { parameter.reaches(result, @layout.parameters) }
  claim if succeeds {
    every moved in result { @layout.parameters[moved.parameter].route is none }
  }

  :choice(choice) = parameter.values else fail mistake("{parameter.name} isn't a choice")
  if not parameter.is_default_neutral { fail mistake("{parameter.name} needs a neutral option") }
  if not choice.substitutes.is_empty() { fail mistake(no_substitute) }

  choice.options.filter(option => option.code != parameter.default_code).map(option => {
    position = @position_of(option.name)
    moved = @layout.parameters[position]
    if moved.values is not :number(_) {
      fail mistake("a route can't move {moved.name}, which isn't a number")
    }

    if moved.route is not none { fail mistake(modulated_part) }
    Destination { code: option.code, parameter: position }
  })
}

fn Draft.position_of(self, name: Str) -> Size {
  claim if succeeds {
    result < @layout.parameters.size and @layout.parameters[result].name == name
  }

  @layout.positions.get(name) else fail mistake("no parameter above this line is named `{name}`")
}

fn Draft.take_bits(edit self, bits: [Int], owner: Str) {
  claim identical(@layout, old @layout)
  claim if succeeds {
    every bit in bits { @owners.has(bit) and not (old @owners).has(bit) }
  }

  claim every bit: Int {
    if (old @owners).has(bit) { @owners.has(bit) }
  }

  for bit in bits {
    if @owners.get(bit) is some(other) {
      fail mistake("{owner} overlaps {other} in byte {bit / 8}")
    }

    @owners[bit] = owner
  }
}

// Reads BYTE:WIDTH or BYTE.BIT:WIDTH, and perhaps `big-endian`.
fn read_field(edit line: Words, preset_size: Size) -> Field {
  claim if succeeds { result.is_below(preset_size) }

  word = line.next("a place")
  (start, some(width_text)) =
    word.cut(':') else fail mistake("expected a place such as 12:7 or 12.4:3, but found `{word}`")
  (byte_text, bit_text) = start.cut('.')
  byte = parse_number(byte_text, "a byte", 0, preset_size - 1)
  shift = parse_number(bit_text else "0", "a bit", 0, 7)
  width = parse_number(width_text, "a width", 1, 16 - shift)
  is_big_endian = line.accept("big-endian")

  if shift + width <= 8 {
    if is_big_endian {
      fail mistake("{word} is in one byte, so it can't be big-endian")
    }

    return Field { low_byte: byte, high_byte: byte, shift, width }
  }

  if byte + 1 == preset_size { fail mistake("{word} runs past the end of the preset") }
  (low_byte, high_byte) = if is_big_endian { (byte + 1, byte) } else { (byte, byte + 1) }
  Field { low_byte, high_byte, shift, width }
}

// Reads LOW..HIGH, and perhaps `bias N`.
fn read_range(edit line: Words, place: Field) -> Values {
  claim if succeeds { result.fit(place) }

  word = line.next("a range")
  (low_text, some(high_text)) =
    word.cut_text("..") else fail mistake("expected a range such as 0..127, but found `{word}`")
  low = parse_number(low_text, "a lowest value", i32.min_value(), i32.max_value())
  high = parse_number(high_text, "a highest value", low, i32.max_value())
  has_bias = line.accept("bias")
  bias = if has_bias { line.number("a bias", i32.min_value(), i32.max_value()) } else { 0 }

  mask = place.mask()
  is_twos_complement = low < 0 and not has_bias
  least_stored = if is_twos_complement { -(Int(mask) + 1) / 2 } else { 0 }
  (least, most) = (least_stored - bias, least_stored + mask - bias)
  if low < least or high > most {
    fail mistake("{word} doesn't fit its field, which holds {least}..{most}")
  }

  :number(Range { low: i32(low), high: i32(high), low_code: u16.wrap(low + bias) & mask, mask })
}

// Reads [NAME NAME=CODE …]. An option with no code gets the one after the option before it.
fn read_options(edit line: Words, place: Field) -> Values {
  claim if succeeds { result.fit(place) }

  if place.width > 8 { fail mistake("a choice is at most 8 bits wide") }

  line.keyword("[")
  var options = List<Option>(), code = 0
  while not line.accept("]") {
    decreases line.remaining()

    word = line.next("an option or `]`")
    (name_text, code_text) = word.cut('=')
    name = parse_name(name_text)
    if code_text is some(digits) { code = parse_number(digits, "a code", 0, place.mask()) }
    if code > place.mask() { fail mistake("the field has no code left for {name}") }
    for other in options {
      if other.name == name { fail mistake("{name} is listed twice") }
      if other.code == code {
        fail mistake("{other.name} and {name} both have code {code}")
      }
    }

    options.push(Option { name, code: u8(code) })
    code += 1
  }

  :choice(Choice { options })
}

// Reads one of a parameter's values, and returns its code.
fn read_code(edit line: Words, values: Values) -> u16 {
  claim if succeeds { values.include(result) }

  match values {
    :number(range) => range.code_of(i32(line.number("a value", range.low, range.high)))
    :choice(choice) => read_option(edit line, choice)
  }
}

fn read_option(edit line: Words, choice: Choice) -> u8 {
  name = line.next("an option")
  choice.code_of(name) else fail mistake("`{name}` isn't one of the options")
}
