import random
import ./plain

// These sizes end at every position in a tile, with one, two and three tiles.
test "packing and unpacking match the plain version" {
  size = each(1..=42)
  var rng = random.new(u64(size))
  presets = List.filled_by(lane_count, _ => List.filled_by(size, _ => u8(rng.below(256))))
  payloads = presets.map(preset => plain.pack(preset))
  stride = payloads[0].size + overhang

  var rows = blank_rows(size)
  for at in 0..size { rows[at] = row_of(lane => presets[lane][at]) }

  var wire = List.filled(lane_count * stride, u8(0xff))
  pack(rows, stride, edit wire)
  for lane, payload in payloads { expect wire[lane * stride..][..payload.size] == payload }

  var unpacked = blank_rows(size)
  unpack(wire, stride, edit unpacked)
  expect unpacked[..size] == rows[..size]
}

test "fewer than 64 payloads leave the other lanes zero" {
  var rows = blank_rows(1)
  unpack([1, 0x7f], 20, edit rows)
  expect rows[0] == row_of(lane => if lane == 0 { 0xff } else { 0 })
}
