import ./lanes { zero_row }
import ./layout_parser

fn parameter(lines: Str) -> Parameter {
  layout_parser.parse("model Test id 1 size 2\n{lines}").parameters[0]
}

// Returns the converted value, with a ~ before it if it's inexact.
fn convert(from: Str, to: Str, code: u16) -> Text {
  conversion = Conversion.between(parameter(from), parameter(to)) else return "impossible"
  var before = [zero_row; 2], after = [zero_row; 2]
  parameter(from).field.write(edit before, codes_of(_ => code))
  inexact = conversion.apply(before, edit after)
  var text = if inexact == 0 { "" } else { "~" }
  parameter(to).write_value(parameter(to).field.read_lane(after, 63), edit text)
  text
}

test "a number keeps its value whichever way it's stored, or is clipped" {
  from = "number n 0:8 -100..100 default 0"
  to = "number n 0:7 -50..50 bias 64 default 0"
  codes: [u16] = [156, 205, 206, 255, 0, 50, 51, 100]
  expect codes.map(code => convert(from, to, code)).join(" ") == "~-50 ~-50 -50 -1 0 50 ~50 ~50"
}

test "ranges that only touch, don't meet or fill 16 bits" {
  low = "number n 0:4 0..9 default 0"
  high = "number n 0:5 10..20 default 10"
  expect convert(low, "number n 0:5 9..20 default 9", 9) == "9"
  expect convert(low, high, each(0, 9)) == "~10"
  expect convert(high, low, each(10, 20)) == "~9"

  unsigned = "number n 0:16 0..65535 default 0"
  signed = "number n 0:16 -32768..32767 default 0"
  expect convert(unsigned, unsigned, 65535) == "65535"
  expect convert(unsigned, signed, 65535) == "~32767"
  expect convert(signed, unsigned, 0x8000) == "~0"
}

test "an option is matched by name, then by substitute, and then gets the default" {
  from = "choice c 0:8 [saw sine supersaw noise=200] default saw"
  to = "choice c 0:2 [sine square saw] default square\nsubstitute c supersaw -> saw"
  codes: [u16] = [0, 1, 2, 200]
  expect codes.map(code => convert(from, to, code)).join(" ") == "saw sine ~saw ~square"
  expect convert(from, "number c 0:8 0..255 default 0", 0) == "impossible"
}
