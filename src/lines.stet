// Lines of text with one or two of a preset's values in them.
//
// Nearly all of a line is known before any preset is read, so it's kept in blocks, and a small loop
// writes it for every preset of a batch that has it. One whose words are too long for the blocks is
// written the plain way.

import ./field { Field }
import ./lanes { Codes, LaneSet, Row, codes_of, each_lane }
import ./layout { Parameter, Range }
import ./lookup { Lookup }
import ./sheets { Sheets }
import ./spelling { Word, digits_from, is_listed, put, put_digits }

type Head = Word<48>
type Short = Word<32>

// As far as the blocks of any line can reach.
const room = 48 + 4 * 32

// The unpacked presets that a batch's lines are about.
pub data Presets { source: [Row], target: [Row] }

pub type Side = source | target

inline fn Presets.on(self, side: Side) -> [Row] {
  if side is :source { @source } else { @target }
}

// A parameter whose values are to be written.
pub type Column { parameter: read Parameter, side: Side, options: Frozen<Options>? }

data Numbers { side: Side, field: Field, range: Range }
data Options { side: Side, field: Field, positions: Lookup, names: List<Short> }

pub fn Column.of(parameter: read Parameter, side: Side) -> Column {
  Column {
    parameter,
    side,
    options: Options.of(parameter, side).map(options => Frozen.of(options)),
  }
}

pub fn Column.name(self) -> Str { @parameter.name }

fn Options.of(parameter: Parameter, side: Side) -> Options? {
  :choice(choice) = parameter.values else return none
  var positions = List<(u8, u8)>(), names = List<Short>()
  for position, option in choice.options {
    positions.push((option.code, u8(position)))
    names.push(try Short.of(option.name))
  }

  Options { side, field: parameter.field, positions: Lookup.of(positions), names }
}

fn Column.numbers(self) -> Numbers? {
  :number(range) = @parameter.values else return none
  if not (is_listed(range.low) and is_listed(range.high)) { return none }
  Numbers { side: @side, field: @parameter.field, range }
}

pub type Line =
  | number(Head, Numbers)
  | option(Head, Frozen<Options>)
  | numbers(Head, Numbers, Numbers)
  | options(Head, Frozen<Options>, joint: [u8; 4], Frozen<Options>, ending: Short)
  | plain(List<Part>, ending: Text)

// A value, and the text before it.
data Part { text: Text, parameter: Parameter, side: Side }

fn Column.after(self, text: Str) -> Part { Part { text, parameter: @parameter, side: @side } }

pub fn Line.of_one(start: Str, column: Column) -> Line {
  if Head.of(start) is some(head) {
    if column.numbers() is some(numbers) { return :number(head, numbers) }
    if column.options is some(options) { return :option(head, options) }
  }

  :plain([column.after(start)], "\n")
}

const arrow = " -> "

pub fn Line.of_two(
  start: Str,
  first: Column,
  second: Column,
  joint: Str = arrow,
  ending: Str = "\n",
) -> Line {
  if Head.of(start) is some(head) and joint.size == 4 and Short.of(ending) is some(last_word) {
    if (first.options, second.options) is (some(from), some(to)) {
      return :options(head, from, [joint[0], joint[1], joint[2], joint[3]], to, last_word)
    }

    if (first.numbers(), second.numbers()) is (some(from), some(to))
        and joint == arrow
        and ending == "\n" {
      return :numbers(head, from, to)
    }
  }

  :plain([first.after(start), second.after(joint)], ending)
}

// Adds the line to the sheets of these lanes, whose values have to be valid.
pub inline fn Line.add_to(self, edit sheets: Sheets, lanes: LaneSet, presets: Presets) {
  match self {
    :number(head, numbers) => add_number(edit sheets, lanes, presets, head, numbers)
    :option(head, options) => add_option(edit sheets, lanes, presets, head, options)
    :numbers(head, from, to) => add_numbers(edit sheets, lanes, presets, head, from, to)
    :options(head, from, joint, to, ending) =>
      add_options(edit sheets, lanes, presets, head, from, joint, to, ending)
    :plain(parts, ending) => add_plainly(edit sheets, lanes, presets, parts, ending)
  }
}

inline fn Numbers.steps(self, presets: Presets) -> Codes {
  codes = @field.read(presets.on(@side))
  codes_of(lane => @range.step_of(codes[lane]))
}

inline fn Options.chosen(self, presets: Presets) -> Row {
  @positions.get(@field.read_narrow(presets.on(@side)))
}

simd fn add_number(
  edit sheets: Sheets,
  lanes: LaneSet,
  presets: Presets,
  head: Head,
  numbers: Numbers,
) {
  (steps, digits) = (numbers.steps(presets), digits_from(numbers.range.low))
  sheets.add(lanes, room, (lane, edit out) => {
    var at = head.put(edit out, 0)
    at = put_digits(edit out, at, digits[steps[lane]])
    put(edit out, at, "\n")
  })
}

simd fn add_option(
  edit sheets: Sheets,
  lanes: LaneSet,
  presets: Presets,
  head: Head,
  options: Options,
) {
  (chosen, names) = (options.chosen(presets), options.names[..])
  sheets.add(lanes, room, (lane, edit out) => {
    var at = head.put(edit out, 0)
    at = names[chosen[lane]].put(edit out, at)
    put(edit out, at, "\n")
  })
}

simd fn add_numbers(
  edit sheets: Sheets,
  lanes: LaneSet,
  presets: Presets,
  head: Head,
  from: Numbers,
  to: Numbers,
) {
  (old_steps, old_digits) = (from.steps(presets), digits_from(from.range.low))
  (new_steps, new_digits) = (to.steps(presets), digits_from(to.range.low))
  sheets.add(lanes, room, (lane, edit out) => {
    var at = head.put(edit out, 0)
    at = put_digits(edit out, at, old_digits[old_steps[lane]])
    at = put(edit out, at, arrow)
    at = put_digits(edit out, at, new_digits[new_steps[lane]])
    put(edit out, at, "\n")
  })
}

simd fn add_options(
  edit sheets: Sheets,
  lanes: LaneSet,
  presets: Presets,
  head: Head,
  from: Options,
  joint: [u8; 4],
  to: Options,
  ending: Short,
) {
  (old_chosen, old_names) = (from.chosen(presets), from.names[..])
  (new_chosen, new_names) = (to.chosen(presets), to.names[..])
  sheets.add(lanes, room, (lane, edit out) => {
    var at = head.put(edit out, 0)
    at = old_names[old_chosen[lane]].put(edit out, at)
    at = put(edit out, at, joint)
    at = new_names[new_chosen[lane]].put(edit out, at)
    ending.put(edit out, at)
  })
}

fn add_plainly(edit sheets: Sheets, lanes: LaneSet, presets: Presets, parts: [Part], ending: Str) {
  var text = ""
  each_lane(lanes, lane => {
    text.clear()
    for part in parts {
      text.add(part.text)
      part.parameter.write_value(
        part.parameter.field.read_lane(presets.on(part.side), lane),
        edit text,
      )
    }

    text.add(ending)
    sheets.add_words(u64(1) << lane, text)
  })
}
