// Why the rows' frames and CRCs are those that dump.stet describes.

part of frames

// A CRC's register, from its bytes.
spec fn word(a: u8, b: u8, c: u8, d: u8) -> u32 {
  u32(a) | (u32(b) << 8) | (u32(c) << 16) | (u32(d) << 24)
}

spec fn Sum.crc_in(self, lane: Lane) -> u32 {
  word(@crc[0][lane], @crc[1][lane], @crc[2][lane], @crc[3][lane])
}

spec fn is_header(bytes: [u8], header: Header) -> Bool {
  bytes.size == header_size
    and bytes[0] == 0xf0
    and bytes[1] == 0x7d
    and (every at in 1..header_size { bytes[at] < 128 })
    and bytes[2] == header.model
    and bytes[3] + 128 * bytes[4] == header.preset_size
    and bytes[5] + 128 * (bytes[6] + 128 * bytes[7]) == header.index
    and bytes[8] + 128 * (bytes[9] + 128 * bytes[10]) == header.count
}

spec fn is_trailer(bytes: [u8], checksum: u32) -> Bool {
  bytes.size == trailer_size
    and bytes[5] == 0xf7
    and (every at in 0..5 { bytes[at] < 128 })
    and bytes[0] + 128 * (bytes[1] + 128 * (bytes[2] + 128 * (bytes[3] + 128 * bytes[4])))
      == checksum
}

// A dump is intact exactly when it has the right header and trailer, and only septets between them.
proof fn parts_of_a_frame(bytes: [u8], header: Header, start: [u8], end: [u8]) {
  require bytes.size == dump.total_size(header.preset_size)
  require is_header(start, header)
  require is_trailer(end, crc.crc32c_of(0, bytes[1..bytes.size - trailer_size]))

  spec trailer_at = bytes.size - trailer_size
  claim dump.is_intact(bytes, header)
    == ((every at in 0..header_size { bytes[at] == start[at] })
      and (every at in 0..trailer_size { bytes[trailer_at + at] == end[at] })
      and every at in 1..trailer_at { bytes[at] < 128 })
}
