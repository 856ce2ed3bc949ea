// Turns one model's codes for a parameter into another's.

part proofs/conversion

import ./field { Field }
import ./lanes { LaneSet, Row, all_lanes, codes_of, column, lane_count, lanes_where, row_of }
import ./layout { Choice, Parameter, Range, are_same }
import ./lookup { Lookup }

pub type Conversion {
  pub readonly from: Field,
  pub readonly to: Field,
  pub readonly method: Method,
  neutrals: Neutrals?,
}
  claim @method is :clip(_) or (@from.is_narrow() and @to.is_narrow())

pub type Method = clip(Clip) | clip_narrow(NarrowClip) | translate(Translation)

// The codes of two different neutral values. One becomes the other, whatever the method says.
data Neutrals { source: u16, target: u16 }

// Whether `new_code` is what a value of one parameter should become in another.
pub spec fn becomes(source: Parameter, code: u16, target: Parameter, new_code: u16) -> Bool {
  opaque

  target.values.include(new_code)
    and if source.is_neutral(code) and target.is_default_neutral {
      new_code == target.default_code
    } else {
      is_nearest(source, code, target, new_code)
    }
}

pub spec fn is_nearest(source: Parameter, code: u16, target: Parameter, new_code: u16) -> Bool {
  match (source.values, target.values) {
    (:number(from), :number(to)) =>
      to.value_of(new_code) == from.value_of(code).clamp(to.low, to.high)
    (:choice(from), :choice(to)) => every option in from.options {
      if option.code == code { stands_in(to, option.name, new_code, target.default_code) }
    }
    else => false
  }
}

// Whether this is the code of the option of that name, or else of its substitute, or else the
// default.
pub spec fn stands_in(choice: Choice, name: Str, code: u16, default_code: u16) -> Bool {
  if (any option in choice.options { option.name == name }) {
    choice.has(name, code)
  } else if choice.substitutes.get(name) is some(substitute) {
    code == substitute
  } else {
    code == default_code
  }
}

pub spec fn Conversion.code_for(self, code: u16) -> u16 {
  opaque

  if @neutrals is some(neutrals) and code == neutrals.source {
    neutrals.target
  } else {
    @method.code_for(code)
  }
}

pub spec fn Conversion.is_inexact(self, code: u16) -> Bool {
  opaque

  (@neutrals is some(neutrals) and code == neutrals.source) or @method.is_inexact(code)
}

// Whether it turns each of the source's values into the right one of the target's, and calls just
// those inexact that aren't the same afterward.
pub spec fn Conversion.is_between(self, source: Parameter, target: Parameter) -> Bool {
  opaque

  @from == source.field and @to == target.field and every code: u16 {
    if source.values.include(code) {
      becomes(source, code, target, @code_for(code))
        and @is_inexact(code) == not are_same(source.values, code, target.values, @code_for(code))
    }
  }
}

// Returns none if one parameter is a number and the other is a choice.
pub fn Conversion.between(source: Parameter, target: Parameter) -> Conversion? {
  proved require source.is_sound(), target.is_sound()
  claim if result is some(conversion) { conversion.is_between(source, target) }

  method = try Method.between(source, target)
  neutrals = Neutrals.between(source, target)
  spec (code, neutral) = (source.default_code, target.default_code)
  prove if are_same(source.values, code, target.values, neutral) {
    method.code_for(code) == neutral
  } by {
    one_code_each(source, code, target, neutral, method.code_for(code))
  }

  Conversion { from: source.field, to: target.field, method, neutrals }
}

fn Method.between(source: Parameter, target: Parameter) -> Method? {
  proved require source.is_sound(), target.is_sound()
  claim if result is some(method) {
    method is :clip(_) or (source.field.is_narrow() and target.field.is_narrow())
  }

  claim if result is some(method) {
    every code: u16 {
      if source.values.include(code) { method.is_right_for(source, target, code) }
    }
  }

  match (source.values, target.values) {
    (:number(from), :number(to)) => {
      clip = Clip.between(from, to)
      prove every code: u16 {
        if source.values.include(code) { Method.clip(clip).is_right_for(source, target, code) }
      } by {
        clipping_is_right(from, to, code)
      }

      if not (source.field.is_narrow() and target.field.is_narrow()) { return :clip(clip) }

      narrow = NarrowClip.of(clip)
      prove every code: u16 {
        if source.values.include(code) {
          Method.clip_narrow(narrow).is_right_for(source, target, code)
        }
      } by {
        narrow_clipping_agrees(from, to, u8(code))
      }

      :clip_narrow(narrow)
    }
    (:choice(from), :choice(to)) =>
      :translate(Translation.between(from, to, u8(target.default_code)))
    else => none
  }
}

fn Neutrals.between(source: Parameter, target: Parameter) -> Neutrals? {
  proved require source.is_sound(), target.is_sound()
  spec code = source.default_code
  spec neutral = target.default_code
  claim (result is not none)
    == (source.is_default_neutral
      and target.is_default_neutral
      and not are_same(source.values, code, target.values, neutral))
  claim if result is some(neutrals) { neutrals.source == code and neutrals.target == neutral }

  if not (source.is_default_neutral and target.is_default_neutral) { return none }

  neutrals = Neutrals { source: source.default_code, target: target.default_code }
  is_same = match (source.values, target.values) {
    (:number(from), :number(to)) => from.value_of(neutrals.source) == to.value_of(neutrals.target)
    (:choice(from), :choice(to)) => from.name_of(neutrals.source) == to.name_of(neutrals.target)
    else => false
  }

  if is_same { none } else { neutrals }
}

// Sets the target's field from the source's, and returns the lanes in which it isn't the same
// value.
pub inline fn Conversion.apply(self, before: [Row], edit after: [Row]) -> LaneSet {
  claim every lane in 0..lane_count {
    @to.was_given(column(after, lane), @code_for(@from.code_in(column(before, lane))))
  }

  claim every lane in 0..lane_count {
    has_bit(result, lane) == @is_inexact(@from.code_in(column(before, lane)))
  }

  claim every lane in 0..lane_count {
    @to.is_all_that_changed(column(old after, lane), column(after, lane))
  }

  inexact = @apply_method(before, edit after)
  Neutrals { source, target } = @neutrals else return inexact
  spec midway = after
  (codes, converted) = (@from.read(before), @to.read(after))
  @to.write(edit after, codes_of(lane => if codes[lane] == source {
    target
  } else {
    converted[lane]
  }))

  prove every lane in 0..lane_count {
    @to.is_all_that_changed(column(old after, lane), column(after, lane))
  } by {
    field.changes_add_up(@to, column(old after, lane), column(midway, lane), column(after, lane))
  }

  inexact | lanes_where(lane => codes[lane] == source)
}

inline fn Conversion.apply_method(self, before: [Row], edit after: [Row]) -> LaneSet {
  claim every lane in 0..lane_count {
    @to.was_given(column(after, lane), @method.code_for(@from.code_in(column(before, lane))))
  }

  claim every lane in 0..lane_count {
    has_bit(result, lane) == @method.is_inexact(@from.code_in(column(before, lane)))
  }

  claim every lane in 0..lane_count {
    @to.is_all_that_changed(column(old after, lane), column(after, lane))
  }

  match @method {
    :clip(clip) => {
      codes = @from.read(before)
      @to.write(edit after, codes_of(lane => clip.convert(codes[lane])))
      if clip.ranges_overlap {
        lanes_where(lane => clip.is_outside(codes[lane]))
      } else {
        all_lanes
      }
    }
    :clip_narrow(clip) => {
      codes = @from.read_narrow(before)
      @to.write_narrow(edit after, row_of(lane => clip.convert(codes[lane])))
      if clip.ranges_overlap {
        lanes_where(lane => clip.is_outside(codes[lane]))
      } else {
        all_lanes
      }
    }
    :translate(translation) => {
      codes = @from.read_narrow(before)
      @to.write_narrow(edit after, translation.codes.get(codes))
      translation.inexact.has(codes)
    }
  }
}

// A number keeps its value if the target's range has it, and otherwise goes to the nearer end. The
// source's steps from `first_step` to `last_step` become the target's codes from `first_code` on.
pub type Clip {
  from: Range,
  to_mask: u16,
  first_step: u16,
  last_step: u16,
  first_code: u16,
  ranges_overlap: Bool,
}

fn Clip.between(from: Range, to: Range) -> Clip {
  Clip {
    from,
    to_mask: to.mask,
    first_step: u16(Int(to.low.clamp(from.low, from.high)) - from.low),
    last_step: u16(Int(to.high.clamp(from.low, from.high)) - from.low),
    first_code: to.code_of(from.low.clamp(to.low, to.high)),
    ranges_overlap: from.low <= to.high and to.low <= from.high,
  }
}

inline fn Clip.convert(self, code: u16) -> u16 {
  step = min(max(@from.step_of(code), @first_step), @last_step)
  (step -% @first_step +% @first_code) & @to_mask
}

inline fn Clip.is_outside(self, code: u16) -> Bool {
  @from.step_of(code) -% @first_step > @last_step -% @first_step
}

// The same, between two fields of at most eight bits.
pub type NarrowClip {
  low_code: u8,
  from_mask: u8,
  to_mask: u8,
  first_step: u8,
  last_step: u8,
  first_code: u8,
  ranges_overlap: Bool,
}

fn NarrowClip.of(clip: Clip) -> NarrowClip {
  NarrowClip {
    low_code: u8(clip.from.low_code),
    from_mask: u8(clip.from.mask),
    to_mask: u8(clip.to_mask),
    first_step: u8(clip.first_step),
    last_step: u8(clip.last_step),
    first_code: u8(clip.first_code),
    ranges_overlap: clip.ranges_overlap,
  }
}

inline fn NarrowClip.step_of(self, code: u8) -> u8 { (code -% @low_code) & @from_mask }

inline fn NarrowClip.convert(self, code: u8) -> u8 {
  step = min(max(@step_of(code), @first_step), @last_step)
  (step -% @first_step +% @first_code) & @to_mask
}

inline fn NarrowClip.is_outside(self, code: u8) -> Bool {
  @step_of(code) -% @first_step > @last_step -% @first_step
}

// An option becomes the target's option of the same name, or else the target's substitute for it,
// or else the target's default.
pub type Translation { codes: Lookup, inexact: Lookup }

fn Translation.between(from: Choice, to: Choice, default_code: u8) -> Translation {
  proved require layout.are_distinct(from.options)
  claim every option in from.options {
    stands_in(to, option.name, result.codes.at(option.code), default_code)
      and result.inexact.contains(option.code)
        == every other in to.options { other.name != option.name }
  }

  codes = from.options.map(
    option => (
      option.code,
      to.code_of(option.name) else to.substitutes.get(option.name) else default_code,
    )
  )
  missing = from.options.filter(option => to.code_of(option.name) is none)
  Translation {
    codes: Lookup.of(codes),
    inexact: Lookup.of_set(missing.map(option => option.code)),
  }
}
