// Checks and writes the frames of 64 consecutive dumps at once, given a row for each of their
// bytes. The frame is described in dump.stet, whose code checks one dump.

part proofs/frames

import crc { Crc }
import ./dump { Header, end_mark, header_size, maker_id, start_mark, trailer_size }
import ./lanes { Lane, LaneSet, Row, column, lane_count, lanes_where, row_of }
import ./septets

// The lanes that hold an intact dump. `first` is the header that lane 0 should have.
pub simd fn intact_lanes(dumps: [Row], first: Header) -> LaneSet {
  require dumps.size == dump.total_size(first.preset_size)
  claim every lane in 0..min(lane_count, first.count - first.index) {
    has_bit(result, lane) == dump.is_intact(column(dumps, lane), first.after(lane))
  }

  trailer_at = dumps.size - trailer_size
  var wrong = row_of(_ => 0)
  header = header_rows(first)
  for i in 0..header_size {
    invariant every lane in 0..lane_count {
      (wrong[lane] == 0) == every at in 0..i { dumps[at][lane] == header[at][lane] }
    }

    wrong = differences(wrong, dumps[i], header[i])
  }

  sum = Sum.of(dumps[1..trailer_at])
  trailer = sum.trailer_rows()
  for i in 0..trailer_size {
    invariant every lane in 0..lane_count {
      (wrong[lane] == 0)
        == ((every at in 0..header_size { dumps[at][lane] == header[at][lane] })
          and every at in 0..i { dumps[trailer_at + at][lane] == trailer[at][lane] })
    }

    wrong = differences(wrong, dumps[trailer_at + i], trailer[i])
  }

  prove every lane in 0..min(lane_count, first.count - first.index) {
    (wrong[lane] == 0 and sum.any_bits[lane] < 128)
      == dump.is_intact(column(dumps, lane), first.after(lane))
  } by {
    prove column(dumps[1..trailer_at], lane) == column(dumps, lane)[1..trailer_at]
    parts_of_a_frame(
      column(dumps, lane),
      first.after(lane),
      column(header, lane),
      column(trailer, lane),
    )
  }

  lanes_where(lane => (wrong[lane] | (sum.any_bits[lane] & 0x80)) == 0)
}

// Writes the headers and the trailers around payloads that are already in place.
pub simd fn seal(edit dumps: [Row], first: Header) {
  require dumps.size == dump.total_size(first.preset_size)
  proved require septets.are_septets(dumps[header_size..dumps.size - trailer_size])
  claim every lane in 0..min(lane_count, first.count - first.index) {
    dump.is_intact(column(dumps, lane), first.after(lane))
  }

  claim every at in header_size..dumps.size - trailer_size { dumps[at] == (old dumps)[at] }

  trailer_at = dumps.size - trailer_size
  header = header_rows(first)
  for i in 0..header_size { dumps[i] = header[i] }

  sum = Sum.of(dumps[1..trailer_at])
  trailer = sum.trailer_rows()
  for i in 0..trailer_size { dumps[trailer_at + i] = trailer[i] }
}

inline fn differences(earlier: Row, found: Row, expected: Row) -> Row {
  claim every lane in 0..lane_count {
    (result[lane] == 0) == (earlier[lane] == 0 and found[lane] == expected[lane])
  }

  row_of(lane => earlier[lane] | (found[lane] ^ expected[lane]))
}

inline fn header_rows(first: Header) -> [Row; header_size] {
  claim every lane in 0..min(lane_count, first.count - first.index) {
    is_header(column(result, lane), first.after(lane))
  }

  // An index's low septet may wrap once among the lanes, and then the others are those of `last`.
  last = first.index + lane_count - 1
  low = septet(first.index, 0)
  sums = row_of(lane => low + u8(lane))
  (middle, last_middle) = (septet(first.index, 1), septet(last, 1))
  (high, last_high) = (septet(first.index, 2), septet(last, 2))
  [
    same(start_mark),
    same(maker_id),
    same(u8(first.model)),
    same(septet(first.preset_size, 0)),
    same(septet(first.preset_size, 1)),
    row_of(lane => sums[lane] & 0x7f),
    row_of(lane => if sums[lane] < 0x80 { middle } else { last_middle }),
    row_of(lane => if sums[lane] < 0x80 { high } else { last_high }),
    same(septet(first.count, 0)),
    same(septet(first.count, 1)),
    same(septet(first.count, 2)),
  ]
}

inline fn same(byte: u8) -> Row { row_of(_ => byte) }

inline fn septet(number: Size, position: Size) -> u8 { u8((number >> (7 * position)) & 0x7f) }

// The bytes of each lane's CRC-32C, lowest first, and all the bits that any of its input had.
data Sum { crc: [Row; 4], any_bits: Row }

const polynomial: u32 = 0x82f6_3b78

// A CRC's step is linear, so it's looked up for each half of a byte, a byte of the result at a
// time.
const low_steps = step_tables(1)
const high_steps = step_tables(16)

fn step_tables(scale: u32) -> [[u8; 16]; 4] {
  var tables = [[u8(0); 16]; 4]
  for half in 0..16 {
    var register = u32(half) * scale
    for _ in 0..8 {
      register = (register >> 1) ^ (if register & 1 == 1 { polynomial } else { 0 })
    }

    for i, byte in register.le_bytes() { tables[i][half] = byte }
  }

  tables
}

inline fn Sum.of(rows: [Row]) -> Sum {
  claim every lane in 0..lane_count { result.crc_in(lane) == crc.crc32c_of(0, column(rows, lane)) }
  claim every lane in 0..lane_count {
    (result.any_bits[lane] < 128) == every at in 0..rows.size { rows[at][lane] < 128 }
  }

  var a = same(0xff), b = same(0xff), c = same(0xff), d = same(0xff), any_bits = same(0)
  for done, row in rows {
    invariant every lane in 0..lane_count {
      word(a[lane], b[lane], c[lane], d[lane])
        == Crc.register_after(0xffff_ffff, polynomial, column(rows, lane), done)
    }

    any_bits = row_of(lane => any_bits[lane] | row[lane])
    leaving = row_of(lane => a[lane] ^ row[lane])
    (low, high) = (row_of(lane => leaving[lane] & 15), row_of(lane => leaving[lane] >> 4))
    a = step(b, low, high, 0)
    b = step(c, low, high, 1)
    c = step(d, low, high, 2)
    d = step(same(0), low, high, 3)
  }

  Sum { crc: [inverted(a), inverted(b), inverted(c), inverted(d)], any_bits }
}

inline fn step(above: Row, low: Row, high: Row, byte: Size) -> Row {
  (by_low, by_high) = (low_steps[byte], high_steps[byte])
  row_of(lane => above[lane] ^ by_low[Int(low[lane] & 15)] ^ by_high[Int(high[lane] & 15)])
}

inline fn inverted(row: Row) -> Row { row_of(lane => ~row[lane]) }

inline fn Sum.trailer_rows(self) -> [Row; trailer_size] {
  claim every lane in 0..lane_count { is_trailer(column(result, lane), @crc_in(lane)) }

  [
    row_of(lane => @crc[0][lane] & 0x7f),
    row_of(lane => ((@crc[0][lane] >> 7) | (@crc[1][lane] <<% 1)) & 0x7f),
    row_of(lane => ((@crc[1][lane] >> 6) | (@crc[2][lane] <<% 2)) & 0x7f),
    row_of(lane => ((@crc[2][lane] >> 5) | (@crc[3][lane] <<% 3)) & 0x7f),
    row_of(lane => @crc[3][lane] >> 4),
    same(end_mark),
  ]
}
