// Facts about a field's bits.

part of field

// A write to one field leaves another's code alone.
pub proof fn others_are_kept(written: Field, other: Field, before: [u8], after: [u8]) {
  require written.is_all_that_changed(before, after), written.is_apart_from(other)

  claim other.code_in(after) == other.code_in(before)

  spec (low, high) = (other.low_byte, other.high_byte)
  apart_bits_stay(
    byte_of(before, low),
    byte_of(after, low),
    written.bits_in(low),
    other.bits_in(low),
  )
  apart_bits_stay(
    byte_of(before, high),
    byte_of(after, high),
    written.bits_in(high),
    other.bits_in(high),
  )
  own_bits_decide(
    other,
    byte_of(before, low),
    byte_of(before, high),
    byte_of(after, low),
    byte_of(after, high),
  )
}

// Writing the code that a field already has changes nothing.
pub proof fn same_code_same_bytes(written: Field, before: [u8], after: [u8]) {
  require written.is_all_that_changed(before, after),
    written.code_in(after) == written.code_in(before)

  claim after == before

  spec (low, high) = (written.low_byte, written.high_byte)
  own_bits_decide(
    written,
    byte_of(before, low),
    byte_of(before, high),
    byte_of(after, low),
    byte_of(after, high),
  )
  prove every at in 0..before.size { after[at] == before[at] } by {
    all_bits_stay(before[at], after[at], written.bits_in(at))
  }
}

pub proof fn changes_add_up(written: Field, first: [u8], second: [u8], third: [u8]) {
  require written.is_all_that_changed(first, second), written.is_all_that_changed(second, third)

  claim written.is_all_that_changed(first, third)
}

// A field has a bit in each of its bytes.
pub proof fn first_bits(field: Field) {
  claim field.has_bit_at(8 * field.low_byte + field.shift)
  claim field.high_byte == field.low_byte or field.has_bit_at(8 * field.high_byte)
}

pub proof fn no_common_bit(field: Field, other: Field) {
  require every position: Int {
    not (field.has_bit_at(position) and other.has_bit_at(position))
  }

  claim field.is_apart_from(other)

  no_common_bit_in(field, other, other.low_byte)
  no_common_bit_in(field, other, other.high_byte)
}

proof fn no_common_bit_in(field: Field, other: Field, byte: Size) {
  require every position: Int {
    not (field.has_bit_at(position) and other.has_bit_at(position))
  }

  claim field.bits_in(byte) & other.bits_in(byte) == 0

  prove every bit in 0..8 {
    not (has_bit(field.bits_in(byte), bit) and has_bit(other.bits_in(byte), bit))
  } by {
    prove not (field.has_bit_at(8 * byte + bit) and other.has_bit_at(8 * byte + bit))
  }
}

proof fn apart_bits_stay(before: u8, after: u8, written: u8, other: u8) {
  require agree_in(before, after, ~written), written & other == 0

  claim agree_in(before, after, other) by bits
}

proof fn all_bits_stay(before: u8, after: u8, written: u8) {
  require agree_in(before, after, ~written), agree_in(before, after, written)

  claim after == before by bits
}

proof fn own_bits_decide(field: Field, low: u8, high: u8, new_low: u8, new_high: u8) {
  require if field.low_byte == field.high_byte { low == high and new_low == new_high }

  claim (field.code_of(low, high) == field.code_of(new_low, new_high))
    == (agree_in(low, new_low, field.bits_in(field.low_byte))
      and agree_in(high, new_high, field.bits_in(field.high_byte))) by bits
}

// Bytes that have a shifted code's bits in the field have that code.
proof fn shifted_code_reads_back(field: Field, code: u16, low: u8, high: u8) {
  spec (word, mask) = (code <<% field.shift, field.mask() <<% field.shift)

  require agree_in(low, u8.wrap(word), u8.wrap(mask))
  require field.shift + field.width <= 8 or agree_in(high, u8(word >> 8), u8(mask >> 8))

  claim code > field.mask() or field.code_of(low, high) == code by bits
}

// A narrow code is shifted in bytes just as it is in a word.
proof fn narrow_shifts_agree(code: u8, shift: Shift) {
  claim code <<% shift == u8.wrap(u16(code) <<% shift) by bits
  claim shift == 0 or code >> ((8 - shift) & 7) == u8((u16(code) <<% shift) >> 8) by bits
}

proof fn narrow_read_agrees(field: Field, low: u8, high: u8) {
  require field.is_narrow()

  spec (shift, mask) = (field.shift, u8.wrap(field.mask()))
  claim if shift + field.width <= 8 { field.code_of(low, high) == (low >> shift) & mask } by bits
  claim if shift + field.width > 8 {
    field.code_of(low, high) == ((low >> shift) | (high <<% ((8 - shift) & 7))) & mask
  } by bits
}
