// Converts between the rows of seven-bit payloads and the rows of their bytes.
//
// A payload is a series of groups. Each has one septet with the top bits of up to seven bytes, the
// first byte's in bit 0, and then the low seven bits of each of those bytes.
//
// Groups are read and written whole, so a short last one reaches up to six rows past the payload.

import ./lanes { Row, row_of, zero_row }

// Returns zeroed rows for presets of this size, rounded up to whole groups.
pub fn blank_rows(preset_size: Size) -> List<Row> { List.filled(preset_size.round_up(7), zero_row) }

// The rows past the end of a preset get their top bits, and whatever follows the payload.
pub simd fn unpack(payload: [Row], edit rows: [Row]) {
  for index in 0..rows.size / 7 {
    group = payload[8 * index..][..8]
    edit bytes = rows[7 * index..][..7]
    tops = group[0]
    for i in 0..7 {
      // A short last group runs into F7, whose own top bit mustn't be kept.
      lows = group[1 + i]
      bytes[i] = row_of(lane => (lows[lane] & 0x7f) | ((tops[lane] <<% (7 - i)) & 0x80))
    }
  }
}

// The rows past the end of a preset supply the unused top bits of its last group.
pub simd fn pack(rows: [Row], edit payload: [Row]) {
  for index in 0..rows.size / 7 {
    bytes = rows[7 * index..][..7]
    edit group = payload[8 * index..][..8]
    var tops = row_of(_ => 0)
    for i in 0..7 {
      row = bytes[i]
      tops = row_of(lane => tops[lane] | ((row[lane] & 0x80) >> (7 - i)))
      group[1 + i] = row_of(lane => row[lane] & 0x7f)
    }

    group[0] = tops
  }
}
