// A bank is the dumps of its presets, one after another. This module decides whether one is sound.

import ./batch { Batch }
import ./dump { Header, PresetCount, PresetSize }
import ./lanes { LaneSet, first_lanes, lane_count }
import ./layout { Layout }

// The dumps from `start` up to `end` in a bank of `count`, which `bytes` begins with. Only
// `verify_frames` makes one, and `load` checks its values, so no other code sees a damaged dump.
pub check Run {
  pub layout: read Layout,
  bytes: [u8],
  pub start: PresetCount,
  pub end: PresetCount,
  pub count: PresetCount,
}

pub type BadBank = empty | other_model(Header) | damaged(index: Size, Flaw) | trailing_bytes(Size)

pub type Flaw = frame(dump.Damage) | missing | misplaced | invalid_code(parameter: Text, code: u16)

pub fn BadBank.message(self, layout: Layout) -> Text {
  match self {
    :empty => "it's empty"
    :other_model(header) => "its presets have id {header.model} and size {header.preset_size}, "
      + "but {layout.model}'s have id {layout.id} and size {layout.preset_size}"
    :damaged(index, flaw) =>
      "dump {index + 1}, at byte {index * dump.total_size(layout.preset_size)}: {flaw.message()}"
    :trailing_bytes(at) => "there's more after the last dump, at byte {at}"
  }
}

fn Flaw.message(self) -> Text {
  match self {
    :frame(damage) => damage.message
    :missing => "it's missing"
    :misplaced => "it's out of order, or from another bank"
    :invalid_code(parameter, code) => "{parameter} has code {code}, which the layout doesn't allow"
  }
}

// Whether an intact dump with this header is at this position among the dumps in `bytes`.
pub spec fn has_dump(bytes: [u8], position: Int, header: Header) -> Bool {
  size = dump.total_size(header.preset_size)
  at = position * size
  0 <= at and at + size <= bytes.size and dump.is_intact(bytes[at..][..size], header)
}

// How many presets there are in the bank that starts with these bytes, by its first dump.
pub fn count_of(layout: Layout, bytes: [u8]) -> PresetCount fails BadBank {
  if bytes.is_empty() { fail :empty }

  header = dump.verify(bytes) catch damage { fail :damaged(0, :frame(damage)) }
  if header.model != layout.id or header.preset_size != layout.preset_size {
    fail :other_model(header)
  }

  header.count
}

// Checks that nothing follows the last dump, in a bank of `size` bytes.
pub fn verify_end(layout: Layout, count: PresetCount, size: Size) fails BadBank {
  end = count * dump.total_size(layout.preset_size)
  if size > end { fail :trailing_bytes(end) }
}

// A bank is verified in shares of about 256 KB, and a share's frames before its values. That
// decides which dump a refusal names, if several are damaged.
pub fn share_to_verify(preset_size: PresetSize) -> Size {
  ((1 << 18) / dump.total_size(preset_size)).round_up(32)
}

pub fn verify_frames(
  layout: read Layout,
  bytes: [u8],
  start: PresetCount,
  end: PresetCount,
  count: PresetCount,
) -> Run fails BadBank {
  tested claim succeeds
    == (every index in start..end { has_dump(bytes, index - start, layout.header(index, count)) })
  tested claim if succeeds {
    result.bytes == bytes
      and identical(result.layout, layout)
      and result.start == start
      and result.end == end
      and result.count == count
  }

  for index in start..end {
    verify_frame(bytes, index - start, layout.header(index, count))
  }

  Run { layout, bytes, start, end, count }
}

fn verify_frame(bytes: [u8], position: PresetCount, expected: Header) fails BadBank {
  tested claim succeeds == has_dump(bytes, position, expected)

  index = expected.index
  at = position * dump.total_size(expected.preset_size)
  if at >= bytes.size { fail :damaged(index, :missing) }

  header = dump.verify(bytes[at..]) catch damage { fail :damaged(index, :frame(damage)) }
  if header != expected { fail :damaged(index, :misplaced) }
}

// Unpacks the presets from `first` on, as many as a batch holds, and checks their values.
pub fn Run.load(self, first: PresetCount, edit presets: Batch) fails BadBank {
  at = (first - @start) * dump.total_size(@layout.preset_size)
  presets.load(@layout, @bytes[at..], min(@end - first, lane_count))
  verify_codes(@layout, presets, first)
}

pub fn Run.verify_values(self) fails BadBank {
  var presets = Batch(@layout)
  for first in @start..@end by lane_count { @load(first, edit presets) }
}

simd fn verify_codes(layout: Layout, presets: Batch, first: PresetCount) fails BadBank {
  var invalid: LaneSet = 0
  for parameter in layout.parameters { invalid |= parameter.invalid_lanes(presets.rows) }

  invalid &= presets.lanes()
  if invalid != 0 { fail invalid_code(layout, presets, first, invalid) }
}

// Names the first parameter that's wrong in any of the first 32 presets, or else in the others.
fn invalid_code(layout: Layout, presets: Batch, first: PresetCount, invalid: LaneSet) -> BadBank {
  early = invalid & first_lanes(32)
  for parameter in layout.parameters {
    found = parameter.invalid_lanes(presets.rows) & (if early != 0 { early } else { invalid })
    if found != 0 {
      lane = found.trailing_zeros()
      code = parameter.field.read_lane(presets.rows, lane)
      return :damaged(first + lane, :invalid_code(parameter.name, code))
    }
  }

  panic("one of the parameters is invalid")
}
