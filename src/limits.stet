// Checks that a batch has only values that its layout allows.
//
// Most fields allow one unbroken run of codes. Those are tested where they lie, with their limits
// shifted to meet them, and a field that allows every code isn't tested at all.

import ./field { Field, byte_of }
import ./lanes { LaneSet, Row, codes_of, column, lane_count, lanes_where, row_of }
import ./lookup { Lookup }

pub type Limits {
  bytes: List<ByteLimit> = [],
  words: List<WordLimit> = [],
  sets: List<SetLimit> = [],
}

// A field is allowed if, counting up from `low` and wrapping within `mask`, it's at most `span`.
data ByteLimit { byte: Size, low: u8, mask: u8, span: u8 }
data WordLimit { low_byte: Size, high_byte: Size, low: u16, mask: u16, span: u16 }

data SetLimit { field: Field, allowed: Lookup } where field.width <= 8

pub spec fn Limits.pass(self, preset: [u8]) -> Bool {
  opaque

  (every limit in @bytes { limit.passes(byte_of(preset, limit.byte)) })
    and (every limit in @words {
      limit.passes(byte_of(preset, limit.low_byte), byte_of(preset, limit.high_byte))
    })
    and every limit in @sets { limit.allowed.contains(limit.field.code_in(preset)) }
}

spec fn ByteLimit.passes(self, byte: u8) -> Bool { (byte -% @low) & @mask <= @span }

spec fn WordLimit.passes(self, low: u8, high: u8) -> Bool {
  ((u16(low) | (u16(high) << 8)) -% @low) & @mask <= @span
}

pub fn Limits.new() -> Limits {
  claim every preset: List<u8> { result.pass(preset) }

  Limits {}
}

// Allows `low_code` and the `span` codes after it, which may wrap.
pub fn Limits.allow_run(edit self, field: Field, low_code: u16, span: u16) {
  require low_code <= field.mask(), span <= field.mask()
  claim every preset: List<u8> {
    @pass(preset)
      == ((old self).pass(preset) and (field.code_in(preset) -% low_code) & field.mask() <= span)
  }

  prove every preset: List<u8> {
    is_tested_in_place(
      field,
      low_code,
      span,
      byte_of(preset, field.low_byte),
      byte_of(preset, field.high_byte),
    )
  } by {
    shifted_limits_agree(
      field,
      low_code,
      span,
      byte_of(preset, field.low_byte),
      byte_of(preset, field.high_byte),
    )
  }

  if span == field.mask() { return }

  (low, mask, last) = (low_code << field.shift, field.mask() << field.shift, span << field.shift)
  if field.low_byte == field.high_byte {
    @bytes.push(ByteLimit { byte: field.low_byte, low: u8(low), mask: u8(mask), span: u8(last) })
  } else {
    @words.push(WordLimit {
      low_byte: field.low_byte,
      high_byte: field.high_byte,
      low,
      mask,
      span: last,
    })
  }
}

// Allows these codes, which have to be distinct.
pub fn Limits.allow_codes(edit self, field: Field, codes: [u8]) {
  require field.is_narrow()
  proved require codes.all_distinct(code => Int(code)), every code in codes { code <= field.mask() }
  claim every preset: List<u8> {
    @pass(preset)
      == ((old self).pass(preset) and any code in codes { code == field.code_in(preset) })
  }

  if (codes.min(), codes.max()) is (some(low), some(high)) and Int(high) - low + 1 == codes.size {
    // That many distinct codes leave no gap.
    proof pigeonhole_in_range(codes, code => Int(code), low, high + 1)
    prove every code in 0..=field.mask() {
      ((u16(code) -% low) & field.mask() <= high - low) == (low <= code <= high)
    } by {
      run_does_not_wrap(field, low, high, u16(code))
    }

    return @allow_run(field, low, high - low)
  }

  @sets.push(SetLimit { field, allowed: Lookup.of_set(codes) })
}

// The lanes in which any field has a code that isn't allowed.
pub simd fn Limits.broken_lanes(self, rows: [Row]) -> LaneSet {
  claim every lane in 0..lane_count { has_bit(result, lane) == not @pass(column(rows, lane)) }

  var byte_excess = row_of(_ => 0)
  for done, limit in @bytes {
    invariant every lane in 0..lane_count {
      (byte_excess[lane] == 0) == every i in 0..done {
        @bytes[i].passes(byte_of(column(rows, lane), @bytes[i].byte))
      }
    }

    row = rows[limit.byte]
    byte_excess = row_of(
      lane => byte_excess[lane] | ((row[lane] -% limit.low) & limit.mask).saturating_sub(limit.span)
    )
  }

  var word_excess = codes_of(_ => 0)
  for done, limit in @words {
    invariant every lane in 0..lane_count {
      (word_excess[lane] == 0) == every i in 0..done {
        @words[i].passes(
          byte_of(column(rows, lane), @words[i].low_byte),
          byte_of(column(rows, lane), @words[i].high_byte),
        )
      }
    }

    (low, high) = (rows[limit.low_byte], rows[limit.high_byte])
    words = codes_of(lane => u16(low[lane]) | (u16(high[lane]) << 8))
    word_excess = codes_of(
      lane => word_excess[lane]
        | ((words[lane] -% limit.low) & limit.mask).saturating_sub(limit.span)
    )
  }

  var broken =
    lanes_where(lane => byte_excess[lane] != 0) | lanes_where(lane => word_excess[lane] != 0)
  for done, limit in @sets {
    invariant every lane in 0..lane_count {
      has_bit(broken, lane)
        == (byte_excess[lane] != 0 or word_excess[lane] != 0 or any i in 0..done {
          not @sets[i].allowed.contains(@sets[i].field.code_in(column(rows, lane)))
        })
    }

    broken |= ~limit.allowed.has(limit.field.read_narrow(rows))
  }

  broken
}

// Whether the shifted limits pass these bytes just when their code is in the run.
spec fn is_tested_in_place(field: Field, low_code: u16, span: u16, low: u8, high: u8) -> Bool {
  (first, mask, last) =
    (low_code <<% field.shift, field.mask() <<% field.shift, span <<% field.shift)
  ((field.code_of(low, high) -% low_code) & field.mask() <= span)
    == if field.shift + field.width <= 8 {
      (low -% u8.wrap(first)) & u8.wrap(mask) <= u8.wrap(last)
    } else {
      ((u16(low) | (u16(high) << 8)) -% first) & mask <= last
    }
}

proof fn shifted_limits_agree(field: Field, low_code: u16, span: u16, low: u8, high: u8) {
  require low_code <= field.mask(), span <= field.mask()

  claim is_tested_in_place(field, low_code, span, low, high) by bits
}

proof fn run_does_not_wrap(field: Field, low: u16, high: u16, code: u16) {
  require low <= high <= field.mask(), code <= field.mask()

  claim ((code -% low) & field.mask() <= high - low) == (low <= code <= high) by bits
}
