import random
import ./lanes { lane_count }

test "a field's bits run from its low byte into its high one" {
  expect Field { low_byte: 1, high_byte: 1, shift: 2, width: 2 }.bits() == [10, 11]
  expect Field { low_byte: 1, high_byte: 2, shift: 6, width: 3 }.bits() == [14, 15, 16]
  expect Field { low_byte: 1, high_byte: 0, shift: 6, width: 3 }.bits() == [14, 15, 0]
}

test "a write changes just the field's bits, and a read gives it back" {
  shift = each(0..8)
  width = each(1..=16 - shift)
  field = Field {
    low_byte: 1,
    high_byte: if shift + width > 8 { each(0, 2) } else { 1 },
    shift,
    width,
  }

  var rng = random.new(1)
  before = List.filled_by(3, _ => row_of(_ => u8(rng.below(256))))
  codes = codes_of(_ => u16(rng.below(1 << width)))

  var expected = copy before
  for i, bit in field.bits() {
    for lane in 0..lane_count {
      expected[bit / 8][lane] &= ~(u8(1) << (bit % 8))
      expected[bit / 8][lane] |= u8((codes[lane] >> i) & 1) << (bit % 8)
    }
  }

  var rows = copy before
  field.write(edit rows, codes)
  expect rows == expected
  expect field.read(rows) == codes
  expect codes_of(lane => field.read_lane(rows, lane)) == codes
  expect field.pattern(codes[9]).lanes(rows) == lanes_where(lane => codes[lane] == codes[9])

  if field.is_narrow() {
    narrow = row_of(lane => u8(codes[lane]))
    rows = copy before
    field.write_narrow(edit rows, narrow)
    expect rows == expected
    expect field.read_narrow(rows) == narrow
  }
}
