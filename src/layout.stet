// What a designer says about one model: where each parameter is, and which values it may hold.

import ./dump { Header, ModelId, PresetCount, PresetSize }
import ./field { Field }
import ./lanes { LaneSet, Row }
import ./limits { Limits }
import ./lookup { Lookup }

pub data Layout {
  model: Text,
  id: ModelId,
  preset_size: PresetSize,
  name: NameField = NameField { at: 0, length: 0 },
  parameters: List<Parameter> = [],
  positions: Map<Text, Size> = Map(),  // of the parameters, by name
  routes: List<Route> = [],
  limits: Limits = Limits(),  // of the parameters' codes
}

// The bytes of a preset's name, which is padded with spaces.
pub data NameField { at: PresetSize, length: PresetSize }

pub data Parameter {
  name: Text,
  field: Field,
  values: Values,
  default_code: u16,                 // for a preset that brings no value of its own
  is_default_neutral: Bool = false,  // Its default sounds as if the parameter weren't there.
  condition: Condition? = none,
  route: Size? = none,  // the route that it's a part of
}

// A parameter is in use only while an earlier choice has one of these options.
pub data Condition { choice: Size, options: Lookup }

// A slot of the modulation matrix, by the positions of its three parameters.
pub data Route {
  name: Text,
  source: Size,
  destination: Size,
  depth: Size,
  reachable: List<Destination>,
}

// A code of a route's destination, and the position of the parameter that it moves.
pub data Destination { code: u8, parameter: Size }

pub type Values = number(Range) | choice(Choice)

// The codes count up from `low_code`, and wrap at the field's width. That covers unsigned, biased
// and two's complement numbers alike.
pub data Range { low: i32, high: i32, low_code: u16, mask: u16 }
  where low <= high, Int(high) - low <= mask, (Int(mask) + 1).is_power_of_two()

pub data Choice {
  options: List<Option>,
  substitutes: Map<Text, u8> = Map(),  // the code to use for an option that only other models have
}

pub data Option { name: Text, code: u8 }

// The header of this model's dump at `index`, in a bank of `count`.
pub fn Layout.header(self, index: PresetCount, count: PresetCount) -> Header {
  Header { model: @id, preset_size: @preset_size, index, count }
}

pub fn Layout.add(edit self, take parameter: Parameter) {
  match parameter.values {
    :number(range) => @limits.allow_run(parameter.field, range.low_code, range.span())
    :choice(choice) =>
      @limits.allow_codes(parameter.field, choice.options.map(option => option.code))
  }

  @positions[parameter.name] = @parameters.size
  @parameters.push(parameter)
}

// How many steps there are from the lowest value to the highest.
pub inline fn Range.span(self) -> u16 { u16(Int(@high) - @low) }

// How many steps a code is above the lowest value.
pub inline fn Range.step_of(self, code: u16) -> u16 { (code -% @low_code) & @mask }

pub fn Range.value_of(self, code: u16) -> Int { Int(@low) + @step_of(code) }

pub fn Range.code_of(self, value: i32) -> u16 {
  require @low <= value <= @high

  (@low_code +% u16(Int(value) - @low)) & @mask
}

pub fn Choice.code_of(self, name: Str) -> u8? {
  @options.first_where(option => option.name == name)?.code
}

// Whether a code stands for one of the parameter's values.
pub fn Parameter.allows(self, code: u16) -> Bool {
  match @values {
    :number(range) => range.step_of(code) <= range.span()
    :choice(choice) => choice.options.any(option => option.code == code)
  }
}

pub inline fn Parameter.neutral_lanes(self, rows: [Row]) -> LaneSet {
  if @is_default_neutral { @field.pattern(@default_code).lanes(rows) } else { 0 }
}

// Adds the value that a valid code stands for, in the layout's words.
pub fn Parameter.write_value(self, code: u16, edit out: Text) {
  match @values {
    :number(range) => out.add_int(range.value_of(code))
    :choice(choice) => {
      option =
        choice.options.first_where(option => option.code == code) else panic("the code is valid")
      out.add(option.name)
    }
  }
}

pub fn Parameter.neutral_value(self) -> Text? {
  if not @is_default_neutral { return none }

  var value = ""
  @write_value(@default_code, edit value)
  value
}
