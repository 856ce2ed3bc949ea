// Why each method gives the value that it should.

part of conversion

spec fn Method.code_for(self, code: u16) -> u16 {
  match self {
    :clip(clip) => clip.convert(code)
    :clip_narrow(clip) => clip.convert(u8.wrap(code))
    :translate(translation) => translation.codes.at(u8.wrap(code))
  }
}

spec fn Method.is_inexact(self, code: u16) -> Bool {
  match self {
    :clip(clip) => not clip.ranges_overlap or clip.is_outside(code)
    :clip_narrow(clip) => not clip.ranges_overlap or clip.is_outside(u8.wrap(code))
    :translate(translation) => translation.inexact.contains(u8.wrap(code))
  }
}

spec fn Method.is_right_for(self, source: Parameter, target: Parameter, code: u16) -> Bool {
  target.values.include(@code_for(code))
    and is_nearest(source, code, target, @code_for(code))
    and @is_inexact(code) == not are_same(source.values, code, target.values, @code_for(code))
}

// Between two copies of a parameter, a code stays as it is.
pub proof fn own_value_stays(source: Parameter, code: u16, target: Parameter, new_code: u16) {
  require source.is_sound(), target.is_sound(), source == target, source.values.include(code)
  require becomes(source, code, target, new_code)

  claim new_code == code

  if not source.is_neutral(code) { one_code_each(source, code, target, code, new_code) }
}

// Without substitutes, an option that isn't neutral can only have come from its namesake.
pub proof fn option_was_chosen(
  source: Parameter,
  code: u16,
  target: Parameter,
  new_code: u16,
  name: Str,
) {
  require target.is_sound(),
    target.is_default_neutral,
    target.values is :choice(choice) and choice.substitutes.is_empty()
  require source.values.include(code),
    becomes(source, code, target, new_code),
    target.offers(name, new_code)

  claim source.offers(name, code)
}

// A value has only one code.
proof fn one_code_each(source: Parameter, code: u16, target: Parameter, first: u16, second: u16) {
  require source.is_sound(),
    target.is_sound(),
    target.values.include(first),
    target.values.include(second)
  require are_same(source.values, code, target.values, first),
    are_same(source.values, code, target.values, second)

  claim first == second

  if target.values is :number(range) { one_code_a_step(range.low_code, range.mask, first, second) }
}

proof fn one_code_a_step(low_code: u16, mask: u16, first: u16, second: u16) {
  require (Int(mask) + 1).is_power_of_two(), first <= mask, second <= mask

  claim if (first -% low_code) & mask == (second -% low_code) & mask { first == second } by bits
}

// A number becomes the nearest one that the target has, and counts as exact only if it's the same.
pub proof fn clipping_is_right(from: Range, to: Range, code: u16) {
  require from.value_of(code) <= from.high

  spec clip = Clip.between(from, to)
  spec converted = to.value_of(clip.convert(code))
  claim converted == from.value_of(code).clamp(to.low, to.high)
  claim (converted == from.value_of(code)) == (clip.ranges_overlap and not clip.is_outside(code))

  spec first = u16(from.low.clamp(to.low, to.high) - to.low)
  spec step = min(max(from.step_of(code), clip.first_step), clip.last_step)
  steps_add_up(to.low_code, to.mask, first, step -% clip.first_step)
}

// In bytes, a number is clipped just as it is in words.
pub proof fn narrow_clipping_agrees(from: Range, to: Range, code: u8) {
  require from.mask <= 255, from.low_code <= 255, to.mask <= 255

  spec clip = Clip.between(from, to)
  spec narrow = NarrowClip.of(clip)
  claim narrow.convert(code) == clip.convert(code)
  claim narrow.is_outside(code) == clip.is_outside(code),
    narrow.ranges_overlap == clip.ranges_overlap

  bytes_agree(narrow, clip, code)
}

proof fn bytes_agree(narrow: NarrowClip, clip: Clip, code: u8) {
  require narrow.low_code == clip.from.low_code, narrow.from_mask == clip.from.mask
  require narrow.first_step == clip.first_step, narrow.last_step == clip.last_step
  require narrow.first_code == clip.first_code, narrow.to_mask == clip.to_mask
  require clip.first_step <= clip.last_step

  claim narrow.convert(code) == clip.convert(code) by bits
  claim narrow.is_outside(code) == clip.is_outside(code) by bits
}

// Wrapping at a field's width doesn't disturb a sum of steps that fits in it.
proof fn steps_add_up(low_code: u16, mask: u16, first: u16, more: u16) {
  require (Int(mask) + 1).is_power_of_two(), first + more <= mask

  claim (((more +% ((low_code +% first) & mask)) & mask) -% low_code) & mask == first + more by bits
}
