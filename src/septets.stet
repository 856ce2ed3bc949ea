// Converts between 64 seven-bit payloads and the rows of their bytes.
//
// A payload is a series of groups. Each has one septet with the top bits of up to seven bytes, the
// first byte's in bit 0, and then the low seven bits of each of those bytes.
//
// Sixteen septets of each payload make a tile. Shuffles transpose it, so that each septet has a
// vector to itself, and the top bits then move by plain shifts.

import ./lanes { Row, lane_count, row_of, zero_row }

const tile_septets = 16
const tile_bytes = 14

// Tiles are read and written whole, so the last may reach this far past the end of a payload.
pub const overhang = tile_septets - 2

type Tile = [Row; tile_septets]

// The distance from the start of one payload to the start of the next.
pub type Stride = Int where 0 <= it < 1 << 16

// Returns zeroed rows for presets of this size, rounded up to whole tiles.
pub fn blank_rows(preset_size: Size) -> List<Row> {
  List.filled(preset_size.round_up(tile_bytes), zero_row)
}

// Fills `rows` from the payloads in `wire`, which starts at the first of them. The rows past the
// end of a preset get whatever follows its payload, and zeros stand in for what `wire` lacks.
pub fn unpack(wire: [u8], stride: Stride, edit rows: [Row]) {
  needed = (lane_count - 1) * stride + rows.size / tile_bytes * tile_septets
  if wire.size >= needed { return unpack_tiles(wire, stride, edit rows) }

  var padded = copy wire
  padded.grow_to(needed, 0)
  unpack_tiles(padded, stride, edit rows)
}

simd fn unpack_tiles(wire: [u8], stride: Stride, edit rows: [Row]) {
  for index in 0..rows.size / tile_bytes {
    tile = transpose(load_tile(wire[index * tile_septets..], stride))
    for group in 0..2 {
      for i in 0..7 {
        // A short last group runs into F7 and F0, whose own top bits mustn't be kept.
        rows[index * tile_bytes + group * 7 + i] = row_of(
          lane => (tile[group * 8 + 1 + i][lane] & 0x7f)
            | ((tile[group * 8][lane] <<% (7 - i)) & 0x80)
        )
      }
    }
  }
}

// Writes 64 payloads to `wire`, and overwrites up to `overhang` bytes after each. The rows past the
// end of a preset supply the unused top bits of its last group.
pub simd fn pack(rows: [Row], stride: Stride, edit wire: [u8]) {
  for index in 0..rows.size / tile_bytes {
    var tile = [[u8(0); lane_count]; tile_septets]
    for group in 0..2 {
      for i in 0..7 {
        bytes = row_of(lane => rows[index * tile_bytes + group * 7 + i][lane])
        for lane in 0..lane_count { tile[group * 8][lane] |= (bytes[lane] & 0x80) >> (7 - i) }
        for lane in 0..lane_count { tile[group * 8 + 1 + i][lane] = bytes[lane] & 0x7f }
      }
    }

    store_tile(transpose(tile), stride, edit wire[index * tile_septets..])
  }
}

// Vector i holds the payloads i, i + 16, i + 32 and i + 48, one in each quarter.
inline fn load_tile(wire: [u8], stride: Stride) -> Tile {
  require (lane_count - 1) * stride + tile_septets <= wire.size

  var tile = [[u8(0); lane_count]; tile_septets]
  for i in 0..16 {
    for k in 0..16 { tile[i][k] = wire[i * stride + k] }
    for k in 0..16 { tile[i][16 + k] = wire[(i + 16) * stride + k] }
    for k in 0..16 { tile[i][32 + k] = wire[(i + 32) * stride + k] }
    for k in 0..16 { tile[i][48 + k] = wire[(i + 48) * stride + k] }
  }

  tile
}

inline fn store_tile(tile: Tile, stride: Stride, edit wire: [u8]) {
  require (lane_count - 1) * stride + tile_septets <= wire.size

  for i in 0..16 {
    for k in 0..16 { wire[i * stride + k] = tile[i][k] }
    for k in 0..16 { wire[(i + 16) * stride + k] = tile[i][16 + k] }
    for k in 0..16 { wire[(i + 32) * stride + k] = tile[i][32 + k] }
    for k in 0..16 { wire[(i + 48) * stride + k] = tile[i][48 + k] }
  }
}

// Transposes each 16 by 16 quarter of a tile. A byte's position has four bits for its row and four
// for its column, and each interleaving rotates those eight bits by one.
inline fn transpose(tile: Tile) -> Tile { interleave(interleave(interleave(interleave(tile)))) }

inline fn interleave(tile: Tile) -> Tile {
  var out = [[u8(0); lane_count]; tile_septets]
  for i in 0..8 {
    out[2 * i] = zip(tile[i], tile[i + 8], 0)
    out[2 * i + 1] = zip(tile[i], tile[i + 8], 8)
  }

  out
}

// Alternates eight bytes of each vector, in each quarter. That's one shuffle instruction.
inline fn zip(even: Row, odd: Row, start: Size) -> Row {
  row_of(lane => {
    from = lane / 16 * 16 + start + lane % 16 / 2
    if lane % 2 == 0 { even[from] } else { odd[from] }
  })
}
