// Converts between 64 dumps, one after another, and a row for each of their bytes.
//
// Sixteen bytes of each dump make a tile, which shuffles transpose. A dump is longer than that, so
// its last tile overlaps the one before it, and never reaches past its end.

import ./lanes { Row, lane_count, row_of }

const tile_size = 16

type Tile = [Row; tile_size]

// The size of one dump.
type Stride = Int where tile_size <= it < 1 << 16

// Whether the rows from `start` up to `end` hold those bytes of all 64 dumps.
spec fn agree(wire: [u8], stride: Stride, rows: [Row], start: Int, end: Int) -> Bool {
  require rows.size == stride, wire.size == lane_count * stride, 0 <= start, end <= stride

  every lane in 0..lane_count {
    every at in start..end { rows[at][lane] == wire[lane * stride + at] }
  }
}

// Fills `rows` from the dumps in `wire`, with zeros for what it lacks.
pub fn gather(wire: [u8], edit rows: [Row]) {
  claim every lane in 0..lane_count {
    every at in 0..rows.size { rows[at][lane] == (wire.get(lane * rows.size + at) else 0) }
  }

  needed = lane_count * rows.size
  if wire.size >= needed { return gather_all(wire[..needed], rows.size, edit rows) }

  var padded = copy wire
  padded.grow_to(needed, 0)
  gather_all(padded, rows.size, edit rows)
}

// Fills `wire` with as many of the dumps as it has room for.
pub fn scatter(rows: [Row], edit wire: [u8]) {
  claim every lane in 0..lane_count {
    every at in 0..rows.size {
      if wire.get(lane * rows.size + at) is some(byte) { byte == rows[at][lane] }
    }
  }

  needed = lane_count * rows.size
  if wire.size == needed { return scatter_all(rows, rows.size, edit wire) }

  var padded = List.filled(needed, u8(0))
  scatter_all(rows, rows.size, edit padded)
  wire.copy_from(padded[..wire.size])
}

simd fn gather_all(wire: [u8], stride: Stride, edit rows: [Row]) {
  require rows.size == stride, wire.size == lane_count * stride
  claim agree(wire, stride, rows, 0, stride)

  for next in 0..stride by tile_size {
    invariant agree(wire, stride, rows, 0, min(next, stride))

    at = min(next, stride - tile_size)
    tile = transpose(load_tile(wire[at..], stride))
    for i in 0..tile_size { rows[at + i] = tile[i] }
  }
}

simd fn scatter_all(rows: [Row], stride: Stride, edit wire: [u8]) {
  require rows.size == stride, wire.size == lane_count * stride
  claim agree(wire, stride, rows, 0, stride)

  for next in 0..stride by tile_size {
    invariant agree(wire, stride, rows, 0, min(next, stride))

    at = min(next, stride - tile_size)
    var tile = [[u8(0); lane_count]; tile_size]
    for i in 0..tile_size { tile[i] = rows[at + i] }
    store_tile(transpose(tile), stride, edit wire[at..])
  }
}

// Vector i holds the dumps i, i + 16, i + 32 and i + 48, one in each quarter.
inline fn load_tile(wire: [u8], stride: Stride) -> Tile {
  require (lane_count - 1) * stride + tile_size <= wire.size
  claim every lane in 0..lane_count {
    every k in 0..16 {
      result[lane % 16][lane / 16 * 16 + k] == wire[lane * stride + k]
    }
  }

  var tile = [[u8(0); lane_count]; tile_size]
  for i in 0..16 {
    for k in 0..16 { tile[i][k] = wire[i * stride + k] }
    for k in 0..16 { tile[i][16 + k] = wire[(i + 16) * stride + k] }
    for k in 0..16 { tile[i][32 + k] = wire[(i + 32) * stride + k] }
    for k in 0..16 { tile[i][48 + k] = wire[(i + 48) * stride + k] }
  }

  tile
}

inline fn store_tile(tile: Tile, stride: Stride, edit wire: [u8]) {
  require (lane_count - 1) * stride + tile_size <= wire.size
  claim every lane in 0..lane_count {
    every k in 0..16 {
      wire[lane * stride + k] == tile[lane % 16][lane / 16 * 16 + k]
    }
  }

  claim every at in 0..wire.size { at % stride < 16 or wire[at] == (old wire)[at] }

  for i in 0..16 {
    invariant every lane in 0..lane_count {
      every k in 0..16 {
        lane % 16 >= i or wire[lane * stride + k] == tile[lane % 16][lane / 16 * 16 + k]
      }
    }

    store_quarter(tile[i], 0, i, stride, edit wire)
    store_quarter(tile[i], 16, i + 16, stride, edit wire)
    store_quarter(tile[i], 32, i + 32, stride, edit wire)
    store_quarter(tile[i], 48, i + 48, stride, edit wire)
  }
}

// Stores 16 of a vector's bytes, from `start` on, in one of the dumps.
inline fn store_quarter(vector: Row, start: Size, dump: Size, stride: Stride, edit wire: [u8]) {
  require start + 16 <= lane_count,
    dump < lane_count,
    (lane_count - 1) * stride + tile_size <= wire.size
  claim every lane in 0..lane_count {
    every k in 0..16 {
      wire[lane * stride + k]
        == if lane == dump { vector[start + k] } else { (old wire)[lane * stride + k] }
    }
  }

  claim every at in 0..wire.size { at % stride < 16 or wire[at] == (old wire)[at] }

  for k in 0..16 { wire[dump * stride + k] = vector[start + k] }
}

// Transposes each 16 by 16 quarter of a tile. A byte's position has four bits for its row and four
// for its column, and each interleaving rotates those eight bits by one.
inline fn transpose(tile: Tile) -> Tile {
  claim every i in 0..16 {
    every lane in 0..lane_count { result[i][lane] == tile[lane % 16][lane / 16 * 16 + i] }
  }

  interleave(interleave(interleave(interleave(tile))))
}

inline fn interleave(tile: Tile) -> Tile {
  claim every i in 0..16 {
    every lane in 0..lane_count {
      result[i][lane] == tile[i / 2 + lane % 2 * 8][lane / 16 * 16 + i % 2 * 8 + lane % 16 / 2]
    }
  }

  var out = [[u8(0); lane_count]; tile_size]
  for i in 0..8 {
    out[2 * i] = zip(tile[i], tile[i + 8], 0)
    out[2 * i + 1] = zip(tile[i], tile[i + 8], 8)
  }

  out
}

// Alternates eight bytes of each vector, in each quarter. That's one shuffle instruction.
inline fn zip(even: Row, odd: Row, start: Size) -> Row {
  row_of(lane => {
    from = lane / 16 * 16 + start + lane % 16 / 2
    if lane % 2 == 0 { even[from] } else { odd[from] }
  })
}
