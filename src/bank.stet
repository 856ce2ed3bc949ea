// A bank is the dumps of its presets, one after another. This module decides whether one is sound.

import parallel
import ./batch { Batch }
import ./dump { Header, PresetCount }
import ./lanes { lane_count }
import ./layout { Layout }

// Only `verify` makes one, so code that takes a Bank never sees a damaged dump.
pub check Bank { pub layout: read Layout, pub bytes: [u8], pub count: PresetCount }

pub type BadBank = empty | other_model(Header) | damaged(index: Size, Flaw) | trailing_bytes(Size)

pub type Flaw = frame(dump.Damage) | missing | misplaced | invalid_code(parameter: Text, code: u16)

pub fn BadBank.message(self, layout: Layout) -> Text {
  match self {
    :empty => "it's empty"
    :other_model(header) => "its presets have id {header.model} and size {header.preset_size}, "
      + "but {layout.model}'s have id {layout.id} and size {layout.preset_size}"
    :damaged(index, flaw) =>
      "dump {index + 1}, at byte {index * dump.total_size(layout.preset_size)}: {flaw.message()}"
    :trailing_bytes(at) => "there's more after the last dump, at byte {at}"
  }
}

fn Flaw.message(self) -> Text {
  match self {
    :frame(damage) => damage.message
    :missing => "it's missing"
    :misplaced => "it's out of order, or from another bank"
    :invalid_code(parameter, code) => "{parameter} has code {code}, which the layout doesn't allow"
  }
}

// Whether an intact dump with this header is at the place in the bank that its index gives.
pub spec fn has_dump(bytes: [u8], header: Header) -> Bool {
  size = dump.total_size(header.preset_size)
  start = header.index * size
  start + size <= bytes.size and dump.is_intact(bytes[start..][..size], header)
}

pub fn verify(layout: read Layout, bytes: [u8]) -> Bank fails BadBank {
  claim if succeeds { result.bytes == bytes and identical(result.layout, layout) }
  claim if succeeds {
    bytes.size == result.count * dump.total_size(layout.preset_size)
  }

  claim if succeeds {
    every index in 0..result.count { has_dump(bytes, layout.header(index, result.count)) }
  }

  if bytes.is_empty() { fail :empty }

  header = dump.verify(bytes) catch damage { fail :damaged(0, :frame(damage)) }
  if header.model != layout.id or header.preset_size != layout.preset_size {
    fail :other_model(header)
  }

  verify_on_all_cores(layout, bytes, header.count)

  end = header.count * dump.total_size(layout.preset_size)
  if bytes.size > end { fail :trailing_bytes(end) }
  Bank { layout, bytes, count: header.count }
}

// Unpacks the presets from `first` on, as many as a batch holds.
pub fn Bank.load(self, first: PresetCount, edit presets: Batch) {
  presets.load(@layout, @bytes[first * dump.total_size(@layout.preset_size)..])
}

fn verify_on_all_cores(layout: Layout, bytes: [u8], count: PresetCount) fails BadBank {
  claim if succeeds {
    every index in 0..count { has_dump(bytes, layout.header(index, count)) }
  }

  share = batch.share_of_work(layout.preset_size)
  problems =
    parallel.filled_by(count.ceil_div(share), i => problem_in_share(layout, bytes, count, share, i))
  for i, problem in problems {
    invariant every index in 0..min(i * share, count) {
      has_dump(bytes, layout.header(index, count))
    }

    if problem is some(first_problem) { fail first_problem }
  }
}

fn problem_in_share(
  layout: Layout,
  bytes: [u8],
  count: PresetCount,
  share: Size,
  i: Size,
) -> BadBank? {
  claim if result is none {
    every index in i * share..min((i + 1) * share, count) {
      has_dump(bytes, layout.header(index, count))
    }
  }

  verify_run(layout, bytes, count, i * share, min((i + 1) * share, count)) catch problem {
    return problem
  }

  none
}

// Verifies the dumps from `start` up to `end`, in a bank of `count`.
fn verify_run(layout: Layout, bytes: [u8], count: PresetCount, start: PresetCount, end: PresetCount)
    fails BadBank {
  claim if succeeds {
    every index in start..end { has_dump(bytes, layout.header(index, count)) }
  }

  for index in start..end { verify_frame(bytes, layout.header(index, count)) }

  stride = dump.total_size(layout.preset_size)
  var presets = Batch(layout)
  for first in start..end by lane_count {
    presets.load(layout, bytes[first * stride..end * stride])
    verify_values(layout, presets, first)
  }
}

fn verify_frame(bytes: [u8], expected: Header) fails BadBank {
  claim succeeds == has_dump(bytes, expected)

  index = expected.index
  start = index * dump.total_size(expected.preset_size)
  if start >= bytes.size { fail :damaged(index, :missing) }

  header = dump.verify(bytes[start..]) catch damage { fail :damaged(index, :frame(damage)) }
  if header != expected { fail :damaged(index, :misplaced) }
}

simd fn verify_values(layout: Layout, presets: Batch, first: PresetCount) fails BadBank {
  used = presets.lanes()
  for index, parameter in layout.parameters {
    invalid = parameter.invalid_lanes(presets.codes[index]) & used
    if invalid != 0 {
      lane = invalid.trailing_zeros()
      fail :damaged(first + lane, :invalid_code(parameter.name, presets.codes[index][lane]))
    }
  }
}
