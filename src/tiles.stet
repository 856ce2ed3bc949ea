// Converts between 64 dumps, one after another, and a row for each of their bytes.
//
// Sixteen bytes of each dump make a tile, which shuffles transpose. A dump is longer than that, so
// its last tile overlaps the one before it, and never reaches past its end.

import ./lanes { Row, lane_count, row_of }

const tile_size = 16

type Tile = [Row; tile_size]

// The size of one dump.
type Stride = Int where tile_size <= it < 1 << 16

// Fills `rows` from the dumps in `wire`, with zeros for what it lacks.
pub fn gather(wire: [u8], edit rows: [Row]) {
  needed = lane_count * rows.size
  if wire.size >= needed { return gather_all(wire[..needed], rows.size, edit rows) }

  var padded = copy wire
  padded.grow_to(needed, 0)
  gather_all(padded, rows.size, edit rows)
}

// Fills `wire` with as many of the dumps as it has room for.
pub fn scatter(rows: [Row], edit wire: [u8]) {
  needed = lane_count * rows.size
  if wire.size == needed { return scatter_all(rows, rows.size, edit wire) }

  var padded = List.filled(needed, u8(0))
  scatter_all(rows, rows.size, edit padded)
  wire.copy_from(padded[..wire.size])
}

simd fn gather_all(wire: [u8], stride: Stride, edit rows: [Row]) {
  require rows.size == stride, wire.size == lane_count * stride

  for next in 0..stride by tile_size {
    at = min(next, stride - tile_size)
    tile = transpose(load_tile(wire[at..], stride))
    for i in 0..tile_size { rows[at + i] = tile[i] }
  }
}

simd fn scatter_all(rows: [Row], stride: Stride, edit wire: [u8]) {
  require rows.size == stride, wire.size == lane_count * stride

  for next in 0..stride by tile_size {
    at = min(next, stride - tile_size)
    var tile = [[u8(0); lane_count]; tile_size]
    for i in 0..tile_size { tile[i] = rows[at + i] }
    store_tile(transpose(tile), stride, edit wire[at..])
  }
}

// Vector i holds the dumps i, i + 16, i + 32 and i + 48, one in each quarter.
inline fn load_tile(wire: [u8], stride: Stride) -> Tile {
  require (lane_count - 1) * stride + tile_size <= wire.size

  var tile = [[u8(0); lane_count]; tile_size]
  for i in 0..16 {
    for k in 0..16 { tile[i][k] = wire[i * stride + k] }
    for k in 0..16 { tile[i][16 + k] = wire[(i + 16) * stride + k] }
    for k in 0..16 { tile[i][32 + k] = wire[(i + 32) * stride + k] }
    for k in 0..16 { tile[i][48 + k] = wire[(i + 48) * stride + k] }
  }

  tile
}

inline fn store_tile(tile: Tile, stride: Stride, edit wire: [u8]) {
  require (lane_count - 1) * stride + tile_size <= wire.size

  for i in 0..16 {
    for k in 0..16 { wire[i * stride + k] = tile[i][k] }
    for k in 0..16 { wire[(i + 16) * stride + k] = tile[i][16 + k] }
    for k in 0..16 { wire[(i + 32) * stride + k] = tile[i][32 + k] }
    for k in 0..16 { wire[(i + 48) * stride + k] = tile[i][48 + k] }
  }
}

// Transposes each 16 by 16 quarter of a tile. A byte's position has four bits for its row and four
// for its column, and each interleaving rotates those eight bits by one.
inline fn transpose(tile: Tile) -> Tile { interleave(interleave(interleave(interleave(tile)))) }

inline fn interleave(tile: Tile) -> Tile {
  var out = [[u8(0); lane_count]; tile_size]
  for i in 0..8 {
    out[2 * i] = zip(tile[i], tile[i + 8], 0)
    out[2 * i + 1] = zip(tile[i], tile[i + 8], 8)
  }

  out
}

// Alternates eight bytes of each vector, in each quarter. That's one shuffle instruction.
inline fn zip(even: Row, odd: Row, start: Size) -> Row {
  row_of(lane => {
    from = lane / 16 * 16 + start + lane % 16 / 2
    if lane % 2 == 0 { even[from] } else { odd[from] }
  })
}
