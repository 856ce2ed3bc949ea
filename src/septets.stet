// Converts between the rows of seven-bit payloads and the rows of their bytes.
//
// A payload is a series of groups. Each has one septet with the top bits of up to seven bytes, the
// first byte's in bit 0, and then the low seven bits of each of those bytes.
//
// Groups are read and written whole, so a short last one reaches up to six rows past the payload.

import ./dump { joined }
import ./lanes { Row, lane_count, row_of, zero_row }

// Returns zeroed rows for presets of this size, rounded up to whole groups.
pub fn blank_rows(preset_size: Size) -> List<Row> { List.filled(preset_size.round_up(7), zero_row) }

// Whether each lane of `rows` has the bytes that its payload stands for, in the first `count` rows.
pub spec fn is_packing(payload: [Row], rows: [Row], count: Int) -> Bool {
  count <= rows.size
    and count % 7 == 0
    and count / 7 * 8 <= payload.size
    and (every at in 0..count {
      every lane in 0..lane_count {
        rows[at][lane]
          == joined(payload[at / 7 * 8][lane], payload[at / 7 * 8 + 1 + at % 7][lane], at % 7)
      }
    })
}

// Whether no byte of these rows has its top bit set.
pub spec fn are_septets(rows: [Row]) -> Bool {
  every at in 0..rows.size {
    every lane in 0..lane_count { rows[at][lane] < 128 }
  }
}

// The rows past the end of a preset get their top bits, and whatever follows the payload.
pub simd fn unpack(payload: [Row], edit rows: [Row]) {
  require rows.size % 7 == 0, rows.size / 7 * 8 <= payload.size
  claim is_packing(payload, rows, rows.size)

  for index in 0..rows.size / 7 {
    group = payload[8 * index..][..8]
    edit bytes = rows[7 * index..][..7]
    tops = group[0]
    for i in 0..7 {
      // A short last group runs into F7, whose own top bit mustn't be kept.
      lows = group[1 + i]
      bytes[i] = row_of(lane => (lows[lane] & 0x7f) | ((tops[lane] <<% (7 - i)) & 0x80))
    }
  }
}

// The rows past the end of a preset supply the unused top bits of its last group.
pub simd fn pack(rows: [Row], edit payload: [Row]) {
  require rows.size % 7 == 0, rows.size / 7 * 8 <= payload.size
  claim is_packing(payload, rows, rows.size)
  claim are_septets(payload[..rows.size / 7 * 8])

  for index in 0..rows.size / 7 {
    pack_group(rows[7 * index..][..7], edit payload[8 * index..][..8])
  }
}

inline fn pack_group(bytes: [Row], edit group: [Row]) {
  require bytes.size == 7, group.size == 8
  claim every i in 0..7 {
    every lane in 0..lane_count {
      bytes[i][lane] == joined(group[0][lane], group[1 + i][lane], i)
    }
  }

  claim are_septets(group)

  var tops = row_of(_ => 0)
  for i in 0..7 {
    invariant every lane in 0..lane_count { tops[lane] >> i == 0 }
    invariant every j in 0..i {
      every lane in 0..lane_count {
        group[1 + j][lane] == bytes[j][lane] & 0x7f
          and has_bit(tops[lane], j) == (bytes[j][lane] >= 128)
      }
    }

    row = bytes[i]
    tops = row_of(lane => tops[lane] | ((row[lane] & 0x80) >> (7 - i)))
    group[1 + i] = row_of(lane => row[lane] & 0x7f)
  }

  group[0] = tops
}
