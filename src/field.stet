// A run of bits in one or two of a preset's bytes.

import ./lanes { Codes, Lane, LaneSet, Row, codes_of, lanes_where, row_of }

pub type Shift = Int where 0 <= it < 8
pub type Width = Int where 1 <= it <= 16

// A field that fits in one byte has that as both its low and its high byte.
pub data Field { low_byte: Size, high_byte: Size, shift: Shift, width: Width }
  where shift + width <= 16, (shift + width > 8) == (low_byte != high_byte)

// The largest code that the field can hold.
pub inline fn Field.mask(self) -> u16 { u16(0xffff) >> (16 - @width) }

// The position of each of the field's bits in the preset, as 8 * byte + bit.
pub fn Field.bits(self) -> List<Int> {
  List.filled_by(@width, i => {
    bit = @shift + i
    if bit < 8 { 8 * @low_byte + bit } else { 8 * @high_byte + bit - 8 }
  })
}

pub inline fn Field.read(self, rows: [Row]) -> Codes {
  low = rows[@low_byte]
  high = rows[@high_byte]
  (shift, mask) = (@shift, @mask())
  codes_of(lane => ((u16(low[lane]) | (u16(high[lane]) << 8)) >> shift) & mask)
}

// A narrow field's codes fit in bytes, so they take half as many vectors.
pub inline fn Field.is_narrow(self) -> Bool { @width <= 8 }

pub inline fn Field.read_narrow(self, rows: [Row]) -> Row {
  (shift, mask) = (@shift, u8.wrap(@mask()))
  low = row_of(lane => rows[@low_byte][lane] >> shift)
  if @high_byte == @low_byte { return row_of(lane => low[lane] & mask) }

  high = rows[@high_byte]
  rise = (8 - shift) & 7
  row_of(lane => (low[lane] | (high[lane] <<% rise)) & mask)
}

pub inline fn Field.read_lane(self, rows: [Row], lane: Lane) -> u16 {
  ((u16(rows[@low_byte][lane]) | (u16(rows[@high_byte][lane]) << 8)) >> @shift) & @mask()
}

// One code of a field, as the bits that it has where it lies. Comparing them needs no shift.
pub data Pattern {
  low_byte: Size,
  high_byte: Size,
  low_bits: u8,
  low_mask: u8,
  high_bits: u8,
  high_mask: u8,
}

pub fn Field.pattern(self, code: u16) -> Pattern {
  (word, mask) = (code << @shift, @mask() << @shift)
  Pattern {
    low_byte: @low_byte,
    high_byte: @high_byte,
    low_bits: u8.wrap(word),
    low_mask: u8.wrap(mask),
    high_bits: u8(word >> 8),
    high_mask: u8(mask >> 8),
  }
}

// The lanes in which the field has the code.
pub inline fn Pattern.lanes(self, rows: [Row]) -> LaneSet {
  (low, high) = (rows[@low_byte], rows[@high_byte])
  lanes_where(
    lane => (((low[lane] ^ @low_bits) & @low_mask) | ((high[lane] ^ @high_bits) & @high_mask)) == 0
  )
}

// Stores the low bits of each code, and leaves the bits around the field alone.
pub inline fn Field.write(self, edit rows: [Row], codes: Codes) {
  shift = @shift
  mask = @mask() <<% shift
  words = codes_of(lane => codes[lane] <<% shift)
  merge(edit rows[@low_byte], row_of(lane => u8.wrap(words[lane])), u8.wrap(mask))
  if @high_byte != @low_byte {
    merge(edit rows[@high_byte], row_of(lane => u8(words[lane] >> 8)), u8(mask >> 8))
  }
}

pub inline fn Field.write_narrow(self, edit rows: [Row], codes: Row) {
  shift = @shift
  mask = @mask() <<% shift
  merge(edit rows[@low_byte], row_of(lane => codes[lane] <<% shift), u8.wrap(mask))
  if @high_byte != @low_byte {
    fall = (8 - shift) & 7
    merge(edit rows[@high_byte], row_of(lane => codes[lane] >> fall), u8(mask >> 8))
  }
}

inline fn merge(edit row: Row, bytes: Row, mask: u8) {
  row = row_of(lane => (row[lane] & ~mask) | (bytes[lane] & mask))
}
