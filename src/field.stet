// A run of bits in one or two of a preset's bytes.

part proofs/field

import ./lanes { Codes, Lane, LaneSet, Row, codes_of, column, lane_count, lanes_where, row_of }

pub type Shift = Int where 0 <= it < 8
pub type Width = Int where 1 <= it <= 16

// A field that fits in one byte has that as both its low and its high byte.
pub data Field { low_byte: Size, high_byte: Size, shift: Shift, width: Width }
  where shift + width <= 16, (shift + width > 8) == (low_byte != high_byte)

// The largest code that the field can hold.
pub inline fn Field.mask(self) -> u16 { u16(0xffff) >> (16 - @width) }

// The position of each of the field's bits in the preset, as 8 * byte + bit.
pub fn Field.bits(self) -> List<Int> {
  claim every position: Int {
    if @has_bit_at(position) { result.has(position) }
  }

  List.filled_by(@width, i => {
    bit = @shift + i
    if bit < 8 { 8 * @low_byte + bit } else { 8 * @high_byte + bit - 8 }
  })
}

pub spec fn byte_of(preset: [u8], at: Int) -> u8 { preset.get(at) else 0 }

spec fn agree_in(a: u8, b: u8, bits: u8) -> Bool {
  opaque

  (a ^ b) & bits == 0
}

// The code that a preset has in this field.
pub spec fn Field.code_in(self, preset: [u8]) -> u16 {
  @code_of(byte_of(preset, @low_byte), byte_of(preset, @high_byte))
}

pub spec fn Field.code_of(self, low: u8, high: u8) -> u16 {
  opaque

  claim result <= @mask()

  ((u16(low) | (u16(high) << 8)) >> @shift) & @mask()
}

// Whether the field has this code, unless that's too large for it.
pub spec fn Field.was_given(self, preset: [u8], code: u16) -> Bool {
  code > @mask() or @code_in(preset) == code
}

// The bits that the field takes in one of a preset's bytes.
pub spec fn Field.bits_in(self, byte: Int) -> u8 {
  word = @mask() <<% @shift
  if byte == @low_byte { u8.wrap(word) } else if byte == @high_byte { u8(word >> 8) } else { 0 }
}

pub spec fn Field.is_below(self, size: Int) -> Bool { @low_byte < size and @high_byte < size }

pub spec fn Field.has_bit_at(self, position: Int) -> Bool {
  opaque

  position >= 0 and has_bit(@bits_in(position / 8), position % 8)
}

pub spec fn Field.is_apart_from(self, other: Field) -> Bool {
  opaque

  @bits_in(other.low_byte) & other.bits_in(other.low_byte) == 0
    and @bits_in(other.high_byte) & other.bits_in(other.high_byte) == 0
}

// Whether `after` is `before`, but for this field's bits.
pub spec fn Field.is_all_that_changed(self, before: [u8], after: [u8]) -> Bool {
  after.size == before.size and every at in 0..before.size {
    if at == @low_byte or at == @high_byte {
      agree_in(before[at], after[at], ~@bits_in(at))
    } else {
      after[at] == before[at]
    }
  }
}

pub inline fn Field.read(self, rows: [Row]) -> Codes {
  claim every lane in 0..lane_count { result[lane] == @code_in(column(rows, lane)) }

  low = rows[@low_byte]
  high = rows[@high_byte]
  (shift, mask) = (@shift, @mask())
  codes_of(lane => ((u16(low[lane]) | (u16(high[lane]) << 8)) >> shift) & mask)
}

// A narrow field's codes fit in bytes, so they take half as many vectors.
pub inline fn Field.is_narrow(self) -> Bool { @width <= 8 }

pub inline fn Field.read_narrow(self, rows: [Row]) -> Row {
  claim if @is_narrow() {
    every lane in 0..lane_count { result[lane] == @code_in(column(rows, lane)) }
  }

  (shift, mask) = (@shift, u8.wrap(@mask()))
  low = row_of(lane => rows[@low_byte][lane] >> shift)
  if @high_byte == @low_byte {
    prove every lane in 0..lane_count {
      if @is_narrow() {
        @code_of(rows[@low_byte][lane], rows[@low_byte][lane]) == low[lane] & mask
      }
    } by {
      narrow_read_agrees(self, rows[@low_byte][lane], rows[@low_byte][lane])
    }

    return row_of(lane => low[lane] & mask)
  }

  high = rows[@high_byte]
  rise = (8 - shift) & 7
  prove every lane in 0..lane_count {
    if @is_narrow() {
      @code_of(rows[@low_byte][lane], high[lane]) == (low[lane] | (high[lane] <<% rise)) & mask
    }
  } by {
    narrow_read_agrees(self, rows[@low_byte][lane], high[lane])
  }

  row_of(lane => (low[lane] | (high[lane] <<% rise)) & mask)
}

pub inline fn Field.read_lane(self, rows: [Row], lane: Lane) -> u16 {
  claim result == @code_in(column(rows, lane))

  ((u16(rows[@low_byte][lane]) | (u16(rows[@high_byte][lane]) << 8)) >> @shift) & @mask()
}

// One code of a field, as the bits that it has where it lies. Comparing them needs no shift.
pub data Pattern {
  low_byte: Size,
  high_byte: Size,
  low_bits: u8,
  low_mask: u8,
  high_bits: u8,
  high_mask: u8,
}

pub spec fn Pattern.matches(self, preset: [u8]) -> Bool {
  @matches_bytes(byte_of(preset, @low_byte), byte_of(preset, @high_byte))
}

pub spec fn Pattern.matches_bytes(self, low: u8, high: u8) -> Bool {
  (low ^ @low_bits) & @low_mask == 0 and (high ^ @high_bits) & @high_mask == 0
}

// Whether the pattern matches just the presets that have this code in this field.
pub spec fn Pattern.stands_for(self, field: Field, code: u16) -> Bool {
  @low_byte == field.low_byte and @high_byte == field.high_byte and every low: u8 {
    every high: u8 {
      @matches_bytes(low, high) == (field.code_of(low, high) == code)
    }
  }
}

pub fn Field.pattern(self, code: u16) -> Pattern {
  claim if code <= @mask() { result.stands_for(self, code) }

  (word, mask) = (code << @shift, @mask() << @shift)
  Pattern {
    low_byte: @low_byte,
    high_byte: @high_byte,
    low_bits: u8.wrap(word),
    low_mask: u8.wrap(mask),
    high_bits: u8(word >> 8),
    high_mask: u8(mask >> 8),
  }
}

// The lanes in which the field has the code.
pub inline fn Pattern.lanes(self, rows: [Row]) -> LaneSet {
  claim every lane in 0..lane_count { has_bit(result, lane) == @matches(column(rows, lane)) }

  (low, high) = (rows[@low_byte], rows[@high_byte])
  lanes_where(
    lane => (((low[lane] ^ @low_bits) & @low_mask) | ((high[lane] ^ @high_bits) & @high_mask)) == 0
  )
}

// Stores the low bits of each code, and leaves the bits around the field alone.
pub inline fn Field.write(self, edit rows: [Row], codes: Codes) {
  claim every lane in 0..lane_count { @was_given(column(rows, lane), codes[lane]) }
  claim every lane in 0..lane_count {
    @is_all_that_changed(column(old rows, lane), column(rows, lane))
  }

  shift = @shift
  mask = @mask() <<% shift
  words = codes_of(lane => codes[lane] <<% shift)
  merge(edit rows[@low_byte], row_of(lane => u8.wrap(words[lane])), u8.wrap(mask))
  if @high_byte != @low_byte {
    merge(edit rows[@high_byte], row_of(lane => u8(words[lane] >> 8)), u8(mask >> 8))
  }

  prove every lane in 0..lane_count {
    codes[lane] > @mask() or @code_of(rows[@low_byte][lane], rows[@high_byte][lane]) == codes[lane]
  } by {
    shifted_code_reads_back(self, codes[lane], rows[@low_byte][lane], rows[@high_byte][lane])
  }
}

pub inline fn Field.write_narrow(self, edit rows: [Row], codes: Row) {
  claim if @is_narrow() {
    every lane in 0..lane_count { @was_given(column(rows, lane), codes[lane]) }
  }

  claim every lane in 0..lane_count {
    @is_all_that_changed(column(old rows, lane), column(rows, lane))
  }

  shift = @shift
  mask = @mask() <<% shift
  merge(edit rows[@low_byte], row_of(lane => codes[lane] <<% shift), u8.wrap(mask))
  if @high_byte != @low_byte {
    fall = (8 - shift) & 7
    merge(edit rows[@high_byte], row_of(lane => codes[lane] >> fall), u8(mask >> 8))
  }

  prove every lane in 0..lane_count {
    if @is_narrow() {
      codes[lane] > @mask()
        or @code_of(rows[@low_byte][lane], rows[@high_byte][lane]) == codes[lane]
    }
  } by {
    narrow_shifts_agree(codes[lane], shift)
    shifted_code_reads_back(self, codes[lane], rows[@low_byte][lane], rows[@high_byte][lane])
  }
}

inline fn merge(edit row: Row, bytes: Row, mask: u8) {
  claim every lane in 0..lane_count {
    agree_in((old row)[lane], row[lane], ~mask) and agree_in(row[lane], bytes[lane], mask)
  }

  row = row_of(lane => (row[lane] & ~mask) | (bytes[lane] & mask))
}
