// The frame around one preset on the link. Every byte between the first and the last is a septet,
// which is a byte with its top bit clear, and numbers are sent with their low septet first.
//
//   F0 7D      the start of a dump, and the maker's id
//   1 septet   the model's id
//   2 septets  the preset's size in bytes, once it's unpacked
//   3 septets  the preset's index in its bank, from 0
//   3 septets  how many presets the bank has
//   payload    the preset, packed in eight septets for every seven bytes
//   5 septets  the CRC-32C of all the septets before it
//   F7         the end

must not panic

import crc

pub const start_mark: u8 = 0xf0
pub const maker_id: u8 = 0x7d
pub const end_mark: u8 = 0xf7

pub const header_size = 11
pub const trailer_size = 6
pub const max_preset_size = (1 << 14) - 1
pub const max_total_size = total_size(max_preset_size)

pub type ModelId = Int where 0 <= it < 1 << 7
pub type PresetSize = Int where 0 <= it <= max_preset_size
pub type PresetCount = Int where 0 <= it < 1 << 21

pub data Header { model: ModelId, preset_size: PresetSize, index: PresetCount, count: PresetCount }

// The header of the dump that's `distance` after this one.
pub spec fn Header.after(self, distance: Int) -> Header {
  require 0 <= distance, @index + distance < @count

  Header { ..self, index: @index + distance }
}

pub table Damage | message: Str {
  cut_short      | "it's cut short"
  no_start       | "it doesn't start with F0 7D"
  no_end         | "it doesn't end with F7"
  top_bit        | "a byte inside it has its top bit set"
  bad_checksum   | "its checksum is wrong"
}

pub fn payload_size(preset_size: PresetSize) -> Size { preset_size + (preset_size + 6) / 7 }

pub fn total_size(preset_size: PresetSize) -> Size {
  header_size + payload_size(preset_size) + trailer_size
}

// Whether these bytes are exactly one undamaged dump, with this header.
pub spec fn is_intact(bytes: [u8], header: Header) -> Bool {
  end = bytes.size - 1
  bytes.size == 17 + header.preset_size + header.preset_size.ceil_div(7)
    and bytes[0] == 0xf0
    and bytes[1] == 0x7d
    and bytes[end] == 0xf7
    and (every at in 1..end { bytes[at] < 128 })
    and bytes[2] == header.model
    and bytes[3] + 128 * bytes[4] == header.preset_size
    and bytes[5] + 128 * (bytes[6] + 128 * bytes[7]) == header.index
    and bytes[8] + 128 * (bytes[9] + 128 * bytes[10]) == header.count
    and bytes[end - 5] + 128 * (
      bytes[end - 4] + 128 * (bytes[end - 3] + 128 * (bytes[end - 2] + 128 * bytes[end - 1]))
    ) == crc.crc32c(0, bytes[1..end - 5])
}

// Whether an intact dump with this header is at this position among the dumps in `bytes`.
pub spec fn has_dump(bytes: [u8], position: Int, header: Header) -> Bool {
  is_intact(dump_at(bytes, position, header.preset_size), header)
}

// The bytes at this position among dumps of presets of this size.
pub spec fn dump_at(bytes: [u8], position: Int, preset_size: PresetSize) -> [u8] {
  size = total_size(preset_size)
  at = position * size
  if 0 <= at and at + size <= bytes.size { bytes[at..][..size] } else { [] }
}

// The preset that a dump's payload stands for.
pub spec fn preset_in(bytes: [u8], size: PresetSize) -> [u8] {
  range_list(0, size).map(at => unpacked_byte(bytes, at))
}

pub spec fn unpacked_byte(bytes: [u8], at: Int) -> u8 {
  group = header_size + at / 7 * 8
  joined(bytes.get(group) else 0, bytes.get(group + 1 + at % 7) else 0, at % 7)
}

// The byte that a group's first septet and its septet for byte `i` stand for.
pub spec fn joined(tops: u8, low: u8, i: Int) -> u8 {
  (low & 0x7f) | (if has_bit(tops, i) { 0x80 } else { 0 })
}

// Whether `preset` is this dump's, filled out to whole groups with the top bits that it has to
// spare.
pub spec fn carries(bytes: [u8], size: PresetSize, preset: [u8]) -> Bool {
  preset.size == size.round_up(7)
    and (every at in 0..size { preset[at] == unpacked_byte(bytes, at) })
    and every at in size..preset.size { preset[at] >> 7 == unpacked_byte(bytes, at) >> 7 }
}

// Checks the dump that `bytes` starts with, and returns its header.
pub fn verify(bytes: [u8]) -> Header fails Damage {
  claim if succeeds {
    total_size(result.preset_size) <= bytes.size
      and is_intact(bytes[..total_size(result.preset_size)], result)
  }

  claim every header: Header {
    size = total_size(header.preset_size)
    if size <= bytes.size and is_intact(bytes[..size], header) { succeeds and result == header }
  }

  if bytes.size < header_size { fail :cut_short }
  if bytes[0] != start_mark or bytes[1] != maker_id { fail :no_start }
  if bytes[3] >= 128 or bytes[4] >= 128 { fail :top_bit }

  preset_size = two_septets(bytes, 3)
  whole = bytes.slice(0, total_size(preset_size)) else fail :cut_short
  if not whole[1..whole.size - 1].is_ascii() { fail :top_bit }
  if whole[whole.size - 1] != end_mark { fail :no_end }

  trailer = whole.size - trailer_size
  checksum = two_septets(whole, trailer) + three_septets(whole, trailer + 2) * (1 << 14)
  if checksum != crc.crc32c(0, whole[1..trailer]) { fail :bad_checksum }

  Header {
    model: whole[2],
    preset_size,
    index: three_septets(whole, 5),
    count: three_septets(whole, 8),
  }
}

// No change to a single byte turns an intact dump into another.
pub proof fn one_wrong_byte_shows(bytes: [u8], header: Header, at: Int, byte: u8, other: Header) {
  require is_intact(bytes, header), 0 <= at < bytes.size, byte != bytes[at]

  claim not is_intact(bytes.with_item_at(at, byte), other)

  trailer = bytes.size - trailer_size
  if 1 <= at < trailer { crc.crc32c_shows_change(0, bytes[1..trailer], at - 1, byte) }
}

// A preset has only one dump with a given header, so packing undoes unpacking.
pub proof fn one_dump_each(first: [u8], second: [u8], header: Header, preset: [u8]) {
  require is_intact(first, header), carries(first, header.preset_size, preset)
  require is_intact(second, header), carries(second, header.preset_size, preset)

  claim second == first

  spec trailer = first.size - trailer_size
  prove every at in header_size..trailer { second[at] == first[at] } by {
    spec group = (at - header_size) / 8
    spec i = (at - header_size) % 8 - 1
    if i >= 0 {
      prove unpacked_byte(second, 7 * group + i) == unpacked_byte(first, 7 * group + i)
    } else {
      prove every bit in 0..7 { has_bit(second[at], bit) == has_bit(first[at], bit) } by {
        prove unpacked_byte(second, 7 * group + bit) >> 7
          == unpacked_byte(first, 7 * group + bit) >> 7
      }

      same_seven_bits(first[at], second[at])
    }
  }
}

proof fn same_seven_bits(first: u8, second: u8) {
  require first < 128,
    second < 128,
    every bit in 0..7 { has_bit(second, bit) == has_bit(first, bit) }

  claim second == first by bits
}

inline fn two_septets(bytes: [u8], at: Size) -> Int { Int(bytes[at]) + Int(bytes[at + 1]) * 128 }

inline fn three_septets(bytes: [u8], at: Size) -> Int {
  Int(bytes[at]) + two_septets(bytes, at + 1) * 128
}
