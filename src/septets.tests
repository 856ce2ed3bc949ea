import random
import ./lanes { lane_count }
import ./plain

// These sizes end at every position in a group, with up to six groups.
test "packing and unpacking match the plain version" {
  size = each(1..=42)
  var rng = random.new(u64(size))
  presets = List.filled_by(lane_count, _ => List.filled_by(size, _ => u8(rng.below(256))))
  payloads = presets.map(preset => plain.pack(preset))

  var rows = blank_rows(size)
  for at in 0..size { rows[at] = row_of(lane => presets[lane][at]) }

  var packed = List.filled(payloads[0].size + 6, row_of(_ => 0xff))
  pack(rows, edit packed)
  for lane, payload in payloads {
    expect packed[..payload.size].map(row => row[lane]) == payload
  }

  var unpacked = blank_rows(size)
  unpack(packed, edit unpacked)
  expect unpacked[..size] == rows[..size]
}
