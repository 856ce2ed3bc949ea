// A bank is the dumps of its presets, one after another. This module decides whether one is sound.

import ./batch { Batch }
import ./dump { Header, PresetCount, PresetSize }
import ./lanes { LaneSet, column, first_lanes, has_lane, lane_count }
import ./layout { Layout, spare_bytes_are_ignored }

// The dumps from `start` up to `end` in a bank of `count`, which `bytes` should begin with. Only
// `load` gets at them, and it checks each one, so no other code sees a damaged dump.
pub type Run {
  pub readonly layout: read Layout,
  bytes: [u8],
  pub readonly start: PresetCount,
  pub readonly end: PresetCount,
  pub readonly count: PresetCount,
} where start <= end <= count

// The dump at this index of the bank.
pub spec fn Run.dump(self, index: Int) -> [u8] {
  dump.dump_at(@bytes, index - @start, @layout.preset_size)
}

pub spec fn Run.is_sound_at(self, index: PresetCount) -> Bool {
  is_sound(@layout, @dump(index), index, @count)
}

// Whether these bytes are an intact dump for this place in a bank, and have only values that the
// layout allows.
pub spec fn is_sound(layout: Layout, bytes: [u8], index: PresetCount, count: PresetCount) -> Bool {
  opaque

  dump.is_intact(bytes, Header { model: layout.id, preset_size: layout.preset_size, index, count })
    and layout.allows(dump.preset_in(bytes, layout.preset_size))
}

// Whether this file has a sound dump at each of these indexes, in a bank of `count`.
pub spec fn are_sound(
  layout: Layout,
  file: [u8],
  start: Int,
  end: Int,
  count: PresetCount,
) -> Bool {
  0 <= start and end <= count and every index in start..end {
    is_sound(layout, dump.dump_at(file, index, layout.preset_size), index, count)
  }
}

// Whether a file is exactly `count` sound dumps, in order.
pub spec fn is_bank(layout: Layout, file: [u8], count: PresetCount) -> Bool {
  file.size == count * dump.total_size(layout.preset_size)
    and are_sound(layout, file, 0, count, count)
}

// Whether the run's dumps are the ones that this file has at their places.
pub spec fn Run.is_from(self, file: [u8]) -> Bool {
  every index in @start..@end {
    @dump(index) == dump.dump_at(file, index, @layout.preset_size)
  }
}

pub fn Run.new(
  layout: read Layout,
  bytes: [u8],
  start: PresetCount,
  end: PresetCount,
  count: PresetCount,
) -> Run {
  claim identical(result.layout, layout),
    result.start == start,
    result.end == end,
    result.count == count
  claim every file: List<u8> {
    stride = dump.total_size(layout.preset_size)
    rest = file[min(start * stride, file.size)..]
    if bytes.is_prefix_of(rest) and bytes.size >= min(rest.size, (end - start) * stride) {
      result.is_from(file)
    }
  }

  Run { layout, bytes, start, end, count }
}

pub type BadBank = empty | other_model(Header) | damaged(index: Size, Flaw) | trailing_bytes(Size)

pub type Flaw = frame(dump.Damage) | missing | misplaced | invalid_code(parameter: Text, code: u16)

pub fn BadBank.message(self, layout: Layout) -> Text {
  match self {
    :empty => "it's empty"
    :other_model(header) => "its presets have id {header.model} and size {header.preset_size}, "
      + "but {layout.model}'s have id {layout.id} and size {layout.preset_size}"
    :damaged(index, flaw) =>
      "dump {index + 1}, at byte {index * dump.total_size(layout.preset_size)}: {flaw.message()}"
    :trailing_bytes(at) => "there's more after the last dump, at byte {at}"
  }
}

fn Flaw.message(self) -> Text {
  match self {
    :frame(damage) => damage.message
    :missing => "it's missing"
    :misplaced => "it's out of order, or from another bank"
    :invalid_code(parameter, code) => "{parameter} has code {code}, which the layout doesn't allow"
  }
}

// How many presets there are in the bank that starts with these bytes, by its first dump.
pub fn count_of(layout: Layout, bytes: [u8]) -> PresetCount fails BadBank {
  if bytes.is_empty() { fail :empty }

  header = dump.verify(bytes) catch damage { fail :damaged(0, :frame(damage)) }
  if header.model != layout.id or header.preset_size != layout.preset_size {
    fail :other_model(header)
  }

  header.count
}

// Checks that a bank of `size` bytes ends where its last dump does.
pub fn verify_end(layout: Layout, count: PresetCount, size: Size) fails BadBank {
  claim succeeds == (size == count * dump.total_size(layout.preset_size))

  stride = dump.total_size(layout.preset_size)
  if size < count * stride { fail :damaged(size / stride, :missing) }
  if size > count * stride { fail :trailing_bytes(count * stride) }
}

// A bank is verified in shares of about 256 KB, and a share's frames before its values. That
// decides which dump a refusal names, if several are damaged.
pub fn share_to_verify(preset_size: PresetSize) -> Size {
  ((1 << 18) / dump.total_size(preset_size)).round_up(32)
}

fn verify_frame(bytes: [u8], position: PresetCount, expected: Header) fails BadBank {
  claim succeeds == dump.has_dump(bytes, position, expected)

  index = expected.index
  at = position * dump.total_size(expected.preset_size)
  if at >= bytes.size { fail :damaged(index, :missing) }

  header = dump.verify(bytes[at..]) catch damage { fail :damaged(index, :frame(damage)) }
  if header != expected { fail :damaged(index, :misplaced) }
}

// Unpacks and checks the presets from `first` on, as many as a batch holds.
pub fn Run.load(self, first: PresetCount, edit presets: Batch) fails BadBank {
  require @start <= first < @end
  spec size = min(@end - first, lane_count)
  claim succeeds == every index in first..first + size { @is_sound_at(index) }
  claim if succeeds {
    presets.size == size and every lane in 0..size {
      dump.carries(@dump(first + lane), @layout.preset_size, column(presets.rows, lane))
    }
  }

  dumps = @bytes[(first - @start) * dump.total_size(@layout.preset_size)..]
  is_intact = presets.load(dumps, @layout.header(first, @count), min(@end - first, lane_count))
  invalid = @layout.limits.broken_lanes(presets.rows) & presets.lanes()
  prove every lane in 0..size {
    dump.dump_at(dumps, lane, @layout.preset_size) == @dump(first + lane)
  }

  prove every lane in 0..size {
    if is_intact { @is_sound_at(first + lane) == not has_bit(invalid, lane) }
  } by {
    spare_bytes_are_ignored(@layout, @dump(first + lane), column(presets.rows, lane))
  }

  if is_intact and invalid == 0 { return }

  prove any lane in 0..size { not @is_sound_at(first + lane) }

  // The vector code only says that something is wrong. The plain code says what.
  for index in @start..@end {
    verify_frame(@bytes, index - @start, @layout.header(index, @count))
  }

  fail invalid_code(@layout, presets, first, invalid)
}

pub fn Run.verify(self) fails BadBank {
  claim succeeds == every index in @start..@end { @is_sound_at(index) }

  var presets = Batch(@layout)
  for first in @start..@end by lane_count { @load(first, edit presets) }
}

// Names the first parameter that's wrong in any of the first 32 presets, or else in the others.
fn invalid_code(layout: Layout, presets: Batch, first: PresetCount, invalid: LaneSet) -> BadBank {
  early = invalid & first_lanes(32)
  suspects = if early != 0 { early } else { invalid }
  for parameter in layout.parameters {
    for lane in 0..lane_count {
      code = parameter.field.read_lane(presets.rows, lane)
      if has_lane(suspects, lane) and not parameter.allows(code) {
        return :damaged(first + lane, :invalid_code(parameter.name, code))
      }
    }
  }

  panic("one of the parameters is invalid")
}

// Shares that follow each other leave no dump out.
pub proof fn shares_cover(layout: Layout, file: [u8], count: PresetCount, share: Size) {
  require share > 0
  require every i in 0..count.ceil_div(share) {
    are_sound(layout, file, i * share, min(i * share + share, count), count)
  }

  claim are_sound(layout, file, 0, count, count)

  prove every index in 0..count {
    is_sound(layout, dump.dump_at(file, index, layout.preset_size), index, count)
  } by {
    spec i = index / share
    prove are_sound(layout, file, i * share, min(i * share + share, count), count)
  }
}
