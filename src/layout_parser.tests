import random
import ./instruments
import ./limits { Limits }

fn parse_lines(lines: Str) -> Layout { parse("model Test id 1 size 8\n{lines}") }

fn refusal(lines: Str) -> Text {
  _ = parse_lines(lines) catch e { return e.message }
  "accepted"
}

test "a layout with each kind of field" {
  parsed = parse("""
    # A comment, and then a blank line.

    model Wren id 7 size 8
    name at 4 length 4
    number cutoff 0.2:10 big-endian 0..1000 default 900  # in steps
    choice wave 2.4:3 [saw square=5 pulse] default square
    """)

  cutoff = Parameter {
    name: "cutoff",
    field: Field { low_byte: 1, high_byte: 0, shift: 2, width: 10 },
    values: :number(Range { low: 0, high: 1000, low_code: 0, mask: 1023 }),
    default_code: 900,
  }

  wave = Parameter {
    name: "wave",
    field: Field { low_byte: 2, high_byte: 2, shift: 4, width: 3 },
    values: :choice(Choice {
      options: [
        Option { name: "saw", code: 0 },
        Option { name: "square", code: 5 },
        Option { name: "pulse", code: 6 },
      ],
    }),
    default_code: 5,
  }

  name = NameField { at: 4, length: 4 }
  positions: Map<Text, Size> = Map.of_pairs([("cutoff", 0), ("wave", 1)])
  var limits = Limits()
  limits.allow_run(cutoff.field, 0, 1000)
  limits.allow_codes(wave.field, [0, 5, 6])
  expect (parsed.model, parsed.id, parsed.preset_size, parsed.name) == ("Wren", 7, 8, name)
  expect parsed.parameters == [cutoff, wave] and parsed.routes.is_empty()
  expect parsed.positions == positions and parsed.limits == limits
}

fn default_code(line: Str) -> u16 { parse_lines(line).parameters[0].default_code }

test default_code {
  "number n 0:7 10..99 default 10"             => 10
  "number n 0:7 -64..63 default -1"            => 127
  "number n 0:7 -64..63 bias 64 default -1"    => 63
  "number n 0:4 1..16 bias -1 default 16"      => 15
  "number n 0:16 -32768..32767 default -32768" => 0x8000
}

test refusal {
  "model Again id 2 size 8"                => "a line can't start with `model` here"
  "name at 4 length 5"                     => "expected a length from 1 to 4, but found `5`"
  "name at 0 length 1\nname at 1 length 1" => "a preset has only one name"
  "number"                                 => "expected the parameter's name at the end of the line"
  "number a/b"                             => "`a/b` isn't a name, which has only letters, digits, `.`, `_` and `-`"
  "number n 0:1 0..1 default 0 extra"      => "didn't expect `extra`"
  "number n 0:1 0..1 default 0\nchoice n"  => "n is declared twice"
}

test "a place has to be free, and inside the preset" {
  expect refusal("number n 3") == "expected a place such as 12:7 or 12.4:3, but found `3`"
  expect refusal("number n 8:1") == "expected a byte from 0 to 7, but found `8`"
  expect refusal("number n 0.8:1") == "expected a bit from 0 to 7, but found `8`"
  expect refusal("number n 0.1:16") == "expected a width from 1 to 15, but found `16`"
  expect refusal("number n 7.7:2") == "7.7:2 runs past the end of the preset"
  expect refusal("number n 0:8 big-endian") == "0:8 is in one byte, so it can't be big-endian"
  expect refusal("name at 1 length 2\nnumber n 0:9") == "n overlaps the name in byte 1"
  expect refusal("number a 0:9 big-endian 0..1 default 0\nnumber b 1.7:1")
    == "b overlaps a in byte 1"
}

test "a range has to fit its field" {
  expect refusal("number n 0:4 9") == "expected a range such as 0..127, but found `9`"
  expect refusal("number n 0:4 9..8")
    == "expected a highest value from 9 to 2147483647, but found `8`"
  expect refusal("number n 0:4 0..16") == "0..16 doesn't fit its field, which holds 0..15"
  expect refusal("number n 0:4 -1..8") == "-1..8 doesn't fit its field, which holds -8..7"
  expect refusal("number n 0:4 -4..4 bias 3") == "-4..4 doesn't fit its field, which holds -3..12"
  expect refusal("number n 0:4 0..9 default 10") == "expected a value from 0 to 9, but found `10`"
}

test "each option has its own name and code" {
  expect refusal("choice c 0:9 [a]") == "a choice is at most 8 bits wide"
  expect refusal("choice c 0:1 [a b") == "expected an option or `]` at the end of the line"
  expect refusal("choice c 0:1 [a b c]") == "the field has no code left for c"
  expect refusal("choice c 0:1 [a=2]") == "expected a code from 0 to 1, but found `2`"
  expect refusal("choice c 0:2 [a a]") == "a is listed twice"
  expect refusal("choice c 0:2 [a b=0]") == "a and b both have code 0"
  expect refusal("choice c 0:2 [] default a") == "`a` isn't one of the options"
}

test "a substitute replaces another model's option with one of this model's" {
  above = "choice c 0:2 [a b] default a\nnumber n 1:1 0..1 default 0\nsubstitute c x -> b\n"
  expect refusal(above + "substitute d y -> a") == "no parameter above this line is named `d`"
  expect refusal(above + "substitute n y -> a") == "n isn't a choice"
  expect refusal(above + "substitute c b -> a") == "c has b itself"
  expect refusal(above + "substitute c x -> a") == "x already has a substitute"
  expect refusal(above + "substitute c y -> x") == "`x` isn't one of the options"
}

test "a condition lists options of an earlier choice" {
  start = "choice c 0:1 [a b] default a\nnumber n 1:1 0..1 default 0\nchoice d 2:1 [a] neutral a"
  expect refusal("{start} when c is [a b]") == "accepted"
  expect refusal("{start} when d is [a]") == "no parameter above this line is named `d`"
  expect refusal("{start} when n is [0]") == "n isn't a choice"
  expect refusal("{start} when c is [a x]") == "`x` isn't one of the options"
}

fn route_lines(name: Str, destination: Str, byte: Int) -> Text {
  """
    choice {name}.source {byte}:1 [lfo] default lfo
    choice {name}.destination {byte}.1:1 [off {destination}] neutral off
    number {name}.depth {byte}.2:1 0..1 neutral 0

    """
}

test "a route can be switched off, and moves only ordinary numbers" {
  pitch = "number pitch 0:1 0..1 default 0\n"
  parts = pitch + route_lines("m", "pitch", 1)
  substitute = "substitute m.destination cutoff -> pitch\n"
  expect refusal(parts + "route m") == "accepted"
  expect refusal(parts + "route m\nroute m") == "m is declared twice"
  numeric = parts.replace(
    "choice m.destination 1.1:1 [off pitch] neutral off",
    "number m.destination 1.1:1 0..1 neutral 0",
  )
  expect refusal(numeric + "route m") == "m.destination isn't a choice"
  expect refusal(parts + "route x") == "no parameter above this line is named `x.source`"
  expect refusal(parts.replace("neutral off", "default off") + "route m")
    == "m.destination needs a neutral option"
  expect refusal(parts + each("route m\n{substitute}", "{substitute}route m")) == no_substitute
  expect refusal(route_lines("m", "pich", 1) + "route m")
    == "no parameter above this line is named `pich`"
  expect refusal(route_lines("m", "m.source", 1) + "route m")
    == "a route can't move m.source, which isn't a number"
  expect refusal(
    parts + route_lines("n", "m.depth", 2) + each("route m\nroute n", "route n\nroute m")
  ) == modulated_part
}

test "a mistake comes with its line" {
  expect parse("# nothing") fails BadLayout { line_number: 1, message: "the layout is empty" }
  expect parse("\r\n\r\nname at 0") fails BadLayout {
    line_number: 3,
    message: "expected `model`, but found `name`",
  }
}

// What Unicode counts as the end of a line.
const endings: List<Text> = ["\n", "\r\n", "\r", "\u{b}", "\u{c}", "\u{85}", "\u{2028}", "\u{2029}"]

test "comments and the way that lines end change neither a layout nor a mistake's line" {
  var rng = random.new(u64(each(0..100)))
  (instrument, _) = instruments.invent_pair(edit rng)
  bare = instrument.layout()
  var text = ""
  for line in bare.lines() {
    comment = ["", "#", " # in µs…", "\t# ‧ [route m] # Å"][rng.below(4)]
    text.add("{line}{comment}{endings[rng.below(endings.size)]}")
  }

  expect parse(text) == parse(bare)
  expect parse(text + "numbr") fails BadLayout { line_number, .. }
    and line_number == bare.lines().size + 1
}
