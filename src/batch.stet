// Up to 64 presets of one model, unpacked and side by side.

import ./dump { PresetCount, PresetSize }
import ./lanes { LaneSet, Row, first_lanes, lane_count }
import ./layout { Layout }
import ./septets

pub data Batch {
  size: Int where 0 <= it <= lane_count,  // Any lanes after these hold nothing of use.
  rows: List<Row>,
}

// How many presets to give a core at a time: whole batches, with about 256 KB of dumps.
pub fn share_of_work(preset_size: PresetSize) -> Size {
  ((1 << 18) / dump.total_size(preset_size)).round_up(lane_count)
}

pub fn Batch.new(layout: Layout) -> Batch {
  Batch { size: 0, rows: septets.blank_rows(layout.preset_size) }
}

pub fn Batch.lanes(self) -> LaneSet { first_lanes(@size) }

// Unpacks the first `count` of these dumps.
pub fn Batch.load(edit self, layout: Layout, dumps: [u8], count: Size) {
  stride = dump.total_size(layout.preset_size)
  @size = count
  septets.unpack(dumps[dump.header_size..], stride, edit @rows)
}

// Adds a dump for each preset, numbered from `first` in a bank of `count`.
pub fn Batch.write_dumps(
  self,
  layout: Layout,
  first: PresetCount,
  count: PresetCount,
  edit out: List<u8>,
) {
  require first + @size <= count

  spec size = dump.total_size(layout.preset_size)
  tested claim out.size == (old out).size + @size * size
  tested claim every lane in 0..@size {
    dump.is_intact(out[(old out).size + lane * size..][..size], layout.header(first + lane, count))
  }

  stride = dump.total_size(layout.preset_size)
  start = out.size

  // A payload's overhang only reaches its trailer and the next header, which are written later.
  prove septets.overhang <= dump.trailer_size + dump.header_size
  out.grow_by(lane_count * stride + septets.overhang, 0)
  septets.pack(@rows, stride, edit out[start + dump.header_size..])
  out.truncate(start + @size * stride)

  for lane in 0..@size {
    invariant every done in 0..lane {
      dump.is_intact(out[start + done * stride..][..stride], layout.header(first + done, count))
    }

    // allow(slow-guard): the packer isn't proved, so each payload's top bits are checked here.
    dump.seal(edit out[start + lane * stride..][..stride], layout.header(first + lane, count))
  }
}
