import ./frames
import ./lanes { row_of }

const header = Header { model: 5, preset_size: 2, index: 130, count: 20_000 }

// The checksum was worked out by another implementation of CRC-32C.
const sample: [u8] = [
  0xf0, 0x7d, 5, 2, 0, 2, 1, 0, 0x20, 0x1c, 1, 1, 0x7f, 0x41, 0x3c, 0x37, 0x36, 0x10, 0x00, 0xf7,
]

test "a dump, worked by hand" {
  var rows = sample.map(_ => row_of(_ => 0xff))
  for at in 11..14 { rows[at] = row_of(_ => sample[at]) }
  frames.seal(edit rows, header)
  expect rows.map(row => row[0]) == sample
  expect verify(sample) == header
  expect verify(concat([sample, sample])) == header
}

fn with_byte(at: Int, byte: u8) -> List<u8> {
  var bytes = copy sample
  bytes[at] = byte
  bytes
}

test "each kind of damage has its own name" {
  expect verify(sample[..each(0..sample.size)]) fails :cut_short
  expect verify(with_byte(0, 0)) fails :no_start
  expect verify(with_byte(1, 0x41)) fails :no_start
  expect verify(with_byte(4, 0x80)) fails :top_bit
  expect verify(with_byte(13, 0xc1)) fails :top_bit
  expect verify(with_byte(13, 0x40)) fails :bad_checksum
  expect verify(with_byte(19, 0)) fails :no_end
}
