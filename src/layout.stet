// What a designer says about one model: where each parameter is, and which values it may hold.

import ./dump { Header, ModelId, PresetCount, PresetSize }
import ./field { Field, byte_of }
import ./lanes { LaneSet, Row, column, lane_count }
import ./limits { Limits }
import ./lookup { Lookup }

pub type Layout {
  pub readonly model: Text,
  pub readonly id: ModelId,
  pub readonly preset_size: PresetSize,
  pub readonly name: NameField = NameField { at: 0, length: 0 },
  pub readonly parameters: List<Parameter> = [],
  pub readonly positions: Map<Text, Size> = Map(),  // of the parameters, by name
  pub readonly routes: List<Route> = [],
  pub readonly limits: Limits = Limits(),  // of the parameters' codes
}
  claim every i in 0..@parameters.size { @parameters[i].is_sound() }
  claim every i in 0..@parameters.size { @positions.get(@parameters[i].name) == i }
  claim every name, i in @positions { i < @parameters.size and @parameters[i].name == name }
  // The name and the fields are inside the preset, and no two of them share a bit.
  claim @name.at + @name.length <= @preset_size
  claim every i in 0..@parameters.size {
    @parameters[i].field.is_below(@preset_size) and @name.is_apart_from(@parameters[i].field)
  }
  claim are_apart(@parameters)
  // A condition names an earlier parameter.
  claim every i in 0..@parameters.size {
    if @parameters[i].condition is some(condition) {
      condition.choice < i and @parameters[condition.choice].field.is_narrow()
    }
  }
  // A route and its parts know each other, and it moves no part of a route.
  claim every r in 0..@routes.size { @routes[r].fits(@parameters) }
  claim every r in 0..@routes.size {
    @parameters[@routes[r].source].route == r
      and @parameters[@routes[r].destination].route == r
      and @parameters[@routes[r].depth].route == r
  }
  claim every i in 0..@parameters.size {
    if @parameters[i].route is some(r) { r < @routes.size and @routes[r].has_part(i) }
  }
  claim every r in 0..@routes.size {
    every moved in @routes[r].reachable { @parameters[moved.parameter].route is none }
  }
  // The limits pass a preset exactly when each of its codes stands for a value.
  claim every preset: List<u8> { @limits.pass(preset) == are_allowed(@parameters, preset) }

// The bytes of a preset's name, which is padded with spaces.
pub data NameField { at: PresetSize, length: PresetSize }

// One letter of a preset's name, which goes on in spaces.
pub spec fn NameField.letter(self, preset: [u8], i: Int) -> u8 {
  if i < @length { byte_of(preset, @at + i) } else { ' ' }
}

pub spec fn NameField.covers(self, byte: Int) -> Bool { @at <= byte < @at + @length }

pub spec fn NameField.is_apart_from(self, field: Field) -> Bool {
  not @covers(field.low_byte) and not @covers(field.high_byte)
}

pub data Parameter {
  name: Text,
  field: Field,
  values: Values,
  default_code: u16,                 // for a preset that brings no value of its own
  is_default_neutral: Bool = false,  // Its default sounds as if the parameter weren't there.
  condition: Condition? = none,
  route: Size? = none,  // the route that it's a part of
}

// A parameter is in use only while an earlier choice has one of these options.
pub data Condition { choice: Size, options: Lookup }

// A slot of the modulation matrix, by the positions of its three parameters.
pub data Route {
  name: Text,
  source: Size,
  destination: Size,
  depth: Size,
  reachable: List<Destination>,
}

// A code of a route's destination, and the position of the parameter that it moves.
pub data Destination { code: u8, parameter: Size }

pub spec fn Route.has_part(self, index: Int) -> Bool {
  index == @source or index == @destination or index == @depth
}

// Whether the route's parts have its name, and `reachable` is what its destination's options name.
pub spec fn Route.fits(self, parameters: [Parameter]) -> Bool {
  @source < parameters.size
    and @destination < parameters.size
    and @depth < parameters.size
    and parameters[@source].name == "{@name}.source"
    and parameters[@destination].name == "{@name}.destination"
    and parameters[@depth].name == "{@name}.depth"
    and parameters[@destination].reaches(@reachable, parameters)
}

// Whether this is fit to be a route's destination, and its options that aren't neutral are these.
pub spec fn Parameter.reaches(self, reachable: [Destination], parameters: [Parameter]) -> Bool {
  @is_default_neutral
    and @values is :choice(choice)
    and choice.substitutes.is_empty()
    and (every moved in reachable {
      moved.parameter < parameters.size
        and moved.code != @default_code
        and choice.has(parameters[moved.parameter].name, moved.code)
    })
    and every option in choice.options {
      option.code == @default_code or any moved in reachable { moved.code == option.code }
    }
}

pub type Values = number(Range) | choice(Choice)

// The codes count up from `low_code`, and wrap at the field's width. That covers unsigned, biased
// and two's complement numbers alike.
pub data Range { low: i32, high: i32, low_code: u16, mask: u16 }
  where low <= high, Int(high) - low <= mask, (Int(mask) + 1).is_power_of_two()

pub data Choice {
  options: List<Option>,
  substitutes: Map<Text, u8> = Map(),  // the code to use for an option that only other models have
}

pub data Option { name: Text, code: u8 }

pub spec fn Choice.has(self, name: Str, code: u16) -> Bool {
  any option in @options { option.name == name and option.code == code }
}

// Whether each parameter's code in this preset stands for one of its values.
pub spec fn are_allowed(parameters: [Parameter], preset: [u8]) -> Bool {
  every i in 0..parameters.size {
    parameters[i].values.include(parameters[i].field.code_in(preset))
  }
}

pub spec fn Layout.allows(self, preset: [u8]) -> Bool { are_allowed(@parameters, preset) }

// The bytes after a preset's end don't matter.
pub proof fn spare_bytes_are_ignored(layout: Layout, bytes: [u8], preset: [u8]) {
  require dump.carries(bytes, layout.preset_size, preset)

  claim every i in 0..layout.parameters.size {
    layout.parameters[i].field.code_in(preset)
      == layout.parameters[i].field.code_in(dump.preset_in(bytes, layout.preset_size))
  }

  claim every i in 0..layout.name.length {
    layout.name.letter(preset, i)
      == layout.name.letter(dump.preset_in(bytes, layout.preset_size), i)
  }

  claim layout.allows(preset) == layout.allows(dump.preset_in(bytes, layout.preset_size))
}

pub spec fn are_apart(parameters: [Parameter]) -> Bool {
  every i in 0..parameters.size {
    every j in 0..parameters.size {
      i == j or parameters[i].field.is_apart_from(parameters[j].field)
    }
  }
}

pub spec fn Values.include(self, code: u16) -> Bool {
  match self {
    :number(range) => code <= range.mask and range.value_of(code) <= range.high
    :choice(choice) => any option in choice.options { option.code == code }
  }
}

// Whether two codes stand for the same number, or for options of the same name.
pub spec fn are_same(values: Values, code: u16, others: Values, other_code: u16) -> Bool {
  match (values, others) {
    (:number(range), :number(other)) => range.value_of(code) == other.value_of(other_code)
    (:choice(choice), :choice(other)) => any option in choice.options {
      option.code == code and other.has(option.name, other_code)
    }
    else => false
  }
}

// Whether each value has one code, which fits the field.
pub spec fn Values.fit(self, field: Field) -> Bool {
  match self {
    :number(range) => range.mask == field.mask() and range.low_code <= range.mask
    :choice(choice) => field.is_narrow()
      and are_distinct(choice.options)
      and (every option in choice.options { option.code <= field.mask() })
      and every _, code in choice.substitutes {
        any option in choice.options { option.code == code }
      }
  }
}

pub spec fn are_distinct(options: [Option]) -> Bool {
  every j in 0..options.size {
    every i in 0..j {
      options[i].code != options[j].code and options[i].name != options[j].name
    }
  }
}

pub spec fn Parameter.code_in(self, preset: [u8]) -> u16 { @field.code_in(preset) }

pub spec fn Parameter.is_sound(self) -> Bool {
  opaque

  @values.fit(@field) and @values.include(@default_code)
}

pub spec fn Parameter.is_neutral(self, code: u16) -> Bool {
  @is_default_neutral and code == @default_code
}

pub spec fn Parameter.is_neutral_in(self, preset: [u8]) -> Bool { @is_neutral(@code_in(preset)) }

// Whether this code stands for an option of this name, which isn't neutral.
pub spec fn Parameter.offers(self, name: Str, code: u16) -> Bool {
  not @is_neutral(code) and @values is :choice(choice) and choice.has(name, code)
}

pub spec fn Parameter.depends_on(self, choice: Int) -> Bool {
  @condition is some(condition) and condition.choice == choice
}

pub spec fn Layout.has_named(self, parameter: Parameter) -> Bool { @positions.has(parameter.name) }

// A layout with nothing in it yet.
pub fn Layout.new(take model: Text, id: ModelId, preset_size: PresetSize) -> Layout {
  Layout { model, id, preset_size }
}

// The header of this model's dump at `index`, in a bank of `count`.
pub fn Layout.header(self, index: PresetCount, count: PresetCount) -> Header {
  Header { model: @id, preset_size: @preset_size, index, count }
}

pub fn Layout.set_name(edit self, name: NameField) {
  proved require name.at + name.length <= @preset_size
  proved require every i in 0..@parameters.size { name.is_apart_from(@parameters[i].field) }

  @name = name
}

pub spec fn Layout.has_room_for(self, field: Field) -> Bool {
  field.is_below(@preset_size) and @name.is_apart_from(field) and every i in 0..@parameters.size {
    field.is_apart_from(@parameters[i].field) and @parameters[i].field.is_apart_from(field)
  }
}

pub fn Layout.add(edit self, take parameter: Parameter) {
  proved require parameter.is_sound(), not @positions.has(parameter.name), parameter.route is none
  proved require @has_room_for(parameter.field)
  proved require if parameter.condition is some(condition) {
    condition.choice < @parameters.size and @parameters[condition.choice].field.is_narrow()
  }

  match parameter.values {
    :number(range) => @limits.allow_run(parameter.field, range.low_code, range.span())
    :choice(choice) =>
      @limits.allow_codes(parameter.field, choice.options.map(option => option.code))
  }

  @positions[parameter.name] = @parameters.size
  @parameters.push(parameter)
}

// Has a choice use this code for another model's option.
pub fn Layout.add_substitute(edit self, position: Size, foreign: Str, code: u8) {
  proved require position < @parameters.size, @parameters[position].values.include(code)
  proved require every route in @routes { route.destination != position }

  if edit @parameters[position].values is :choice(choice) { choice.substitutes[foreign] = code }
}

pub fn Layout.add_route(edit self, take route: Route) {
  proved require route.fits(@parameters)
  proved require every i in 0..@parameters.size {
    if route.has_part(i) { @parameters[i].route is none }
  }

  proved require every moved in route.reachable {
    @parameters[moved.parameter].route is none and not route.has_part(moved.parameter)
  }

  proved require every other in @routes {
    every moved in other.reachable { not route.has_part(moved.parameter) }
  }

  @parameters[route.source].route = @routes.size
  @parameters[route.destination].route = @routes.size
  @parameters[route.depth].route = @routes.size
  @routes.push(route)
}

// How many steps there are from the lowest value to the highest.
pub inline fn Range.span(self) -> u16 { u16(Int(@high) - @low) }

// How many steps a code is above the lowest value.
pub inline fn Range.step_of(self, code: u16) -> u16 { (code -% @low_code) & @mask }

pub fn Range.value_of(self, code: u16) -> Int { Int(@low) + @step_of(code) }

pub fn Range.code_of(self, value: i32) -> u16 {
  require @low <= value <= @high
  claim result <= @mask, @value_of(result) == value

  (@low_code +% u16(Int(value) - @low)) & @mask
}

pub fn Choice.code_of(self, name: Str) -> u8? {
  claim (result is none) == every option in @options { option.name != name }
  claim if result is some(code) { @has(name, code) }

  @options.first_where(option => option.name == name)?.code
}

pub fn Choice.name_of(self, code: u16) -> Str {
  claim @has(result, code)

  option = @options.first_where(option => option.code == code) else panic("the code is valid")
  option.name
}

// Whether a code stands for one of the parameter's values.
pub fn Parameter.allows(self, code: u16) -> Bool {
  match @values {
    :number(range) => range.step_of(code) <= range.span()
    :choice(choice) => choice.options.any(option => option.code == code)
  }
}

pub inline fn Parameter.neutral_lanes(self, rows: [Row]) -> LaneSet {
  claim if @is_sound() {
    every lane in 0..lane_count { has_bit(result, lane) == @is_neutral_in(column(rows, lane)) }
  }

  if @is_default_neutral { @field.pattern(@default_code).lanes(rows) } else { 0 }
}

// Adds the value that a valid code stands for, in the layout's words.
pub fn Parameter.write_value(self, code: u16, edit out: Text) {
  match @values {
    :number(range) => out.add_int(range.value_of(code))
    :choice(choice) => out.add(choice.name_of(code))
  }
}

// A part's name says which part of which route it is, since the three end in different letters.
pub proof fn names_tell_parts(layout: Layout, index: Size, name: Str) {
  require index < layout.parameters.size

  spec part = layout.parameters[index]
  claim if part.route is some(r) and part.name == "{name}.depth" { layout.routes[r].depth == index }
  claim if part.route is some(r) and part.name == "{name}.destination" {
    layout.routes[r].destination == index and layout.routes[r].name == name
  }
}
