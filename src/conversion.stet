// Turns one model's codes for a parameter into another's.

import ./field { Field }
import ./lanes { LaneSet, Row, all_lanes, codes_of, lanes_where, row_of }
import ./layout { Choice, Parameter, Range }
import ./lookup { Lookup }

pub type Conversion { from: Field, to: Field, pub readonly method: Method, neutrals: Neutrals? }

pub type Method = clip(Clip) | clip_narrow(NarrowClip) | translate(Translation)

// The codes of two different neutral values. One becomes the other, whatever the method says.
data Neutrals { source: u16, target: u16 }

// Returns none if one parameter is a number and the other is a choice.
pub fn Conversion.between(source: Parameter, target: Parameter) -> Conversion? {
  method: Method = match (source.values, target.values) {
    (:number(from), :number(to)) if source.field.is_narrow() and target.field.is_narrow() =>
      :clip_narrow(NarrowClip.of(Clip.between(from, to)))
    (:number(from), :number(to)) => :clip(Clip.between(from, to))
    (:choice(from), :choice(to)) =>
      :translate(Translation.between(from, to, u8(target.default_code)))
    else => return none
  }

  neutrals = Neutrals.between(source, target)
  Conversion { from: source.field, to: target.field, method, neutrals }
}

fn Neutrals.between(source: Parameter, target: Parameter) -> Neutrals? {
  if (try source.neutral_value()) == (try target.neutral_value()) { return none }
  Neutrals { source: source.default_code, target: target.default_code }
}

// Sets the target's field from the source's, and returns the lanes in which it isn't the same
// value.
pub inline fn Conversion.apply(self, before: [Row], edit after: [Row]) -> LaneSet {
  inexact = match @method {
    :clip(clip) => {
      codes = @from.read(before)
      @to.write(edit after, codes_of(lane => clip.convert(codes[lane])))
      if clip.ranges_overlap {
        lanes_where(lane => clip.is_outside(codes[lane]))
      } else {
        all_lanes
      }
    }
    :clip_narrow(clip) => {
      codes = @from.read_narrow(before)
      @to.write_narrow(edit after, row_of(lane => clip.convert(codes[lane])))
      if clip.ranges_overlap {
        lanes_where(lane => clip.is_outside(codes[lane]))
      } else {
        all_lanes
      }
    }
    :translate(translation) => {
      codes = @from.read_narrow(before)
      @to.write_narrow(edit after, translation.codes.get(codes))
      translation.inexact.has(codes)
    }
  }

  Neutrals { source, target } = @neutrals else return inexact
  (codes, converted) = (@from.read(before), @to.read(after))
  @to.write(edit after, codes_of(lane => if codes[lane] == source {
    target
  } else {
    converted[lane]
  }))

  inexact | lanes_where(lane => codes[lane] == source)
}

// A number keeps its value if the target's range has it, and otherwise goes to the nearer end. The
// source's steps from `first_step` to `last_step` become the target's codes from `first_code` on.
pub type Clip {
  from: Range,
  to_mask: u16,
  first_step: u16,
  last_step: u16,
  first_code: u16,
  ranges_overlap: Bool,
}

fn Clip.between(from: Range, to: Range) -> Clip {
  Clip {
    from,
    to_mask: to.mask,
    first_step: u16(Int(to.low.clamp(from.low, from.high)) - from.low),
    last_step: u16(Int(to.high.clamp(from.low, from.high)) - from.low),
    first_code: to.code_of(from.low.clamp(to.low, to.high)),
    ranges_overlap: from.low <= to.high and to.low <= from.high,
  }
}

inline fn Clip.convert(self, code: u16) -> u16 {
  step = min(max(@from.step_of(code), @first_step), @last_step)
  (step -% @first_step +% @first_code) & @to_mask
}

inline fn Clip.is_outside(self, code: u16) -> Bool {
  @from.step_of(code) -% @first_step > @last_step -% @first_step
}

// The same, between two fields of at most eight bits.
pub type NarrowClip {
  low_code: u8,
  from_mask: u8,
  to_mask: u8,
  first_step: u8,
  last_step: u8,
  first_code: u8,
  ranges_overlap: Bool,
}

fn NarrowClip.of(clip: Clip) -> NarrowClip {
  NarrowClip {
    low_code: u8(clip.from.low_code),
    from_mask: u8(clip.from.mask),
    to_mask: u8(clip.to_mask),
    first_step: u8(clip.first_step),
    last_step: u8(clip.last_step),
    first_code: u8(clip.first_code),
    ranges_overlap: clip.ranges_overlap,
  }
}

inline fn NarrowClip.step_of(self, code: u8) -> u8 { (code -% @low_code) & @from_mask }

inline fn NarrowClip.convert(self, code: u8) -> u8 {
  step = min(max(@step_of(code), @first_step), @last_step)
  (step -% @first_step +% @first_code) & @to_mask
}

inline fn NarrowClip.is_outside(self, code: u8) -> Bool {
  @step_of(code) -% @first_step > @last_step -% @first_step
}

// A number becomes the nearest one that the target has, and counts as exact only if it's the same.
pub proof fn clipping_is_right(from: Range, to: Range, code: u16) {
  require from.value_of(code) <= from.high

  spec clip = Clip.between(from, to)
  spec converted = to.value_of(clip.convert(code))
  claim converted == from.value_of(code).clamp(to.low, to.high)
  claim (converted == from.value_of(code)) == (clip.ranges_overlap and not clip.is_outside(code))

  spec first = u16(from.low.clamp(to.low, to.high) - to.low)
  spec step = min(max(from.step_of(code), clip.first_step), clip.last_step)
  steps_add_up(to.low_code, to.mask, first, step -% clip.first_step)
}

// In bytes, a number is clipped just as it is in words.
pub proof fn narrow_clipping_agrees(from: Range, to: Range, code: u8) {
  require from.mask <= 255, from.low_code <= 255, to.mask <= 255

  spec clip = Clip.between(from, to)
  spec narrow = NarrowClip.of(clip)
  claim narrow.convert(code) == clip.convert(code)
  claim narrow.is_outside(code) == clip.is_outside(code),
    narrow.ranges_overlap == clip.ranges_overlap

  bytes_agree(narrow, clip, code)
}

proof fn bytes_agree(narrow: NarrowClip, clip: Clip, code: u8) {
  require narrow.low_code == clip.from.low_code, narrow.from_mask == clip.from.mask
  require narrow.first_step == clip.first_step, narrow.last_step == clip.last_step
  require narrow.first_code == clip.first_code, narrow.to_mask == clip.to_mask
  require clip.first_step <= clip.last_step

  claim narrow.convert(code) == clip.convert(code) by bits
  claim narrow.is_outside(code) == clip.is_outside(code) by bits
}

// Wrapping at a field's width doesn't disturb a sum of steps that fits in it.
proof fn steps_add_up(low_code: u16, mask: u16, first: u16, more: u16) {
  require (Int(mask) + 1).is_power_of_two(), first + more <= mask

  claim (((more +% ((low_code +% first) & mask)) & mask) -% low_code) & mask == first + more by bits
}

// An option becomes the target's option of the same name, or else the target's substitute for it,
// or else the target's default.
pub type Translation { codes: Lookup, inexact: Lookup }

fn Translation.between(from: Choice, to: Choice, default_code: u8) -> Translation {
  codes = from.options.map(
    option => (
      option.code,
      to.code_of(option.name) else to.substitutes.get(option.name) else default_code,
    )
  )
  missing = from.options.filter(option => to.code_of(option.name) is none)
  Translation {
    codes: Lookup.of(codes),
    inexact: Lookup.of_set(missing.map(option => option.code)),
  }
}
