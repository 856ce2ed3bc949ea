// Presets are worked on 64 at a time, with one preset in each lane of a vector. All of them have
// the same layout, so one shift, comparison or lookup handles a parameter in all 64.

import masks

pub const lane_count = 64

pub type Lane = Int where 0 <= it < lane_count

// The same byte of every preset.
pub type Row = [u8; lane_count]

// The same field of every preset, as it's stored.
pub type Codes = [u16; lane_count]

// A bit for each lane.
pub type LaneSet = u64

pub const all_lanes: LaneSet = 0xffff_ffff_ffff_ffff
pub const zero_row: Row = [0; lane_count]

// The bytes that one lane has in these rows.
pub spec fn column(rows: [Row], lane: Lane) -> [u8] { rows.map(row => row[lane]) }

pub inline fn row_of(byte_in: fn(Lane) -> u8) -> Row {
  var row = [u8(0); lane_count]
  for lane in 0..lane_count { row[lane] = byte_in(lane) }
  row
}

pub inline fn codes_of(code_in: fn(Lane) -> u16) -> Codes {
  var codes = [u16(0); lane_count]
  for lane in 0..lane_count { codes[lane] = code_in(lane) }
  codes
}

pub inline fn lanes_where(holds: fn(Lane) -> Bool) -> LaneSet { masks.bitmask_x64(holds) }

pub fn first_lanes(count: Size) -> LaneSet {
  claim every lane in 0..lane_count { has_bit(result, lane) == (lane < count) }

  if count == lane_count { all_lanes } else { (u64(1) << count) - 1 }
}

pub fn has_lane(set: LaneSet, lane: Lane) -> Bool { (set >> lane) & 1 == 1 }

pub inline fn each_lane(set: LaneSet, visit: fn(Lane)) {
  var left = set
  while left != 0 {
    visit(masks.first_set_bit(left))
    left = masks.clear_first_set_bit(left)
  }
}
