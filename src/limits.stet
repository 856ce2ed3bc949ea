// Checks that a batch has only values that its layout allows.
//
// Most fields allow one unbroken run of codes. Those are tested where they lie, with their limits
// shifted to meet them, and a field that allows every code isn't tested at all.

import ./field { Field }
import ./lanes { LaneSet, Row, codes_of, lanes_where, row_of }
import ./lookup { Lookup }

pub type Limits {
  bytes: List<ByteLimit> = [],
  words: List<WordLimit> = [],
  sets: List<SetLimit> = [],
}

// A field is allowed if, counting up from `low` and wrapping within `mask`, it's at most `span`.
data ByteLimit { byte: Size, low: u8, mask: u8, span: u8 }
data WordLimit { low_byte: Size, high_byte: Size, low: u16, mask: u16, span: u16 }

data SetLimit { field: Field, allowed: Lookup }

pub fn Limits.new() -> Limits { Limits {} }

// Allows `low_code` and the `span` codes after it, which may wrap.
pub fn Limits.allow_run(edit self, field: Field, low_code: u16, span: u16) {
  if span == field.mask() { return }

  (low, mask, last) = (low_code << field.shift, field.mask() << field.shift, span << field.shift)
  if field.low_byte == field.high_byte {
    @bytes.push(ByteLimit { byte: field.low_byte, low: u8(low), mask: u8(mask), span: u8(last) })
  } else {
    @words.push(WordLimit {
      low_byte: field.low_byte,
      high_byte: field.high_byte,
      low,
      mask,
      span: last,
    })
  }
}

// Allows these codes, which have to be distinct.
pub fn Limits.allow_codes(edit self, field: Field, codes: [u8]) {
  if (codes.min(), codes.max()) is (some(low), some(high)) and Int(high) - low + 1 == codes.size {
    return @allow_run(field, low, high - low)
  }

  @sets.push(SetLimit { field, allowed: Lookup.of_set(codes) })
}

// The lanes in which any field has a code that isn't allowed.
pub simd fn Limits.broken_lanes(self, rows: [Row]) -> LaneSet {
  var byte_excess = row_of(_ => 0)
  for limit in @bytes {
    row = rows[limit.byte]
    byte_excess = row_of(
      lane => byte_excess[lane] | ((row[lane] -% limit.low) & limit.mask).saturating_sub(limit.span)
    )
  }

  var word_excess = codes_of(_ => 0)
  for limit in @words {
    (low, high) = (rows[limit.low_byte], rows[limit.high_byte])
    words = codes_of(lane => u16(low[lane]) | (u16(high[lane]) << 8))
    word_excess = codes_of(
      lane => word_excess[lane]
        | ((words[lane] -% limit.low) & limit.mask).saturating_sub(limit.span)
    )
  }

  var broken =
    lanes_where(lane => byte_excess[lane] != 0) | lanes_where(lane => word_excess[lane] != 0)
  for limit in @sets { broken |= ~limit.allowed.has(limit.field.read_narrow(rows)) }
  broken
}
