import random

// These sizes end at every position in a tile.
test "each byte goes to its row and back, and fewer than 64 dumps leave the other lanes zero" {
  (size, count) = (each(19..=50), each(1, 63, 64))
  var rng = random.new(u64(size))
  wire = List.filled_by(count * size, _ => u8(rng.below(256)))

  var rows = List.filled(size, row_of(_ => 0xff))
  gather(wire, edit rows)
  for at, row in rows {
    expect row == row_of(lane => if lane < count { wire[lane * size + at] } else { 0 })
  }

  var back = List.filled(wire.size, u8(0xff))
  scatter(rows, edit back)
  expect back == wire
}
