// Slow and obvious versions of the formats, for the tests to compare the vector code with. Nothing
// here calls the program's own code.

import crc

pub fn pack(bytes: [u8]) -> List<u8> {
  var payload = List<u8>()
  for group in bytes.chunks(7) {
    var top_bits = 0
    for i, byte in group { top_bits += Int(byte) / 128 * 2.pow(i) }
    payload.push(u8(top_bits))
    for byte in group { payload.push(byte % 128) }
  }

  payload
}

expect pack([0x80, 1, 2, 3, 4, 5, 0xff, 7, 0x88]) == [0x41, 0, 1, 2, 3, 4, 5, 0x7f, 2, 7, 8]

fn septets(number: Int, count: Int) -> List<u8> {
  List.filled_by(count, i => u8(number / 128.pow(i) % 128))
}

pub fn framed(body: [u8]) -> List<u8> {
  concat([[0xf0], body, septets(crc.crc32c(0, body), 5), [0xf7]])
}

pub fn dump(model: Int, preset: [u8], index: Int, count: Int) -> List<u8> {
  framed(concat([
    [0x7d, u8(model)],
    septets(preset.size, 2),
    septets(index, 3),
    septets(count, 3),
    pack(preset),
  ]))
}

pub fn bank(model: Int, presets: [List<u8>]) -> List<u8> {
  var bytes = List<u8>()
  for index, preset in presets { bytes.append(dump(model, preset, index, presets.size)) }

  bytes
}
