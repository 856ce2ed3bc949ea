// Up to 64 presets of one model, unpacked and side by side.

import ./dump { Header, PresetSize, carries, dump_at }
import ./frames
import ./lanes { LaneSet, Row, column, first_lanes, lane_count, zero_row }
import ./layout { Layout }
import ./septets
import ./tiles

pub data Batch {
  size: Int where 0 <= it <= lane_count,  // Any lanes after these hold nothing of use.
  rows: List<Row>,
  packed: List<Row>,  // their dumps, on the way in or out
}

// How many presets to give a core at a time: whole batches, with about 256 KB of dumps.
pub fn share_of_work(preset_size: PresetSize) -> Size {
  ((1 << 18) / dump.total_size(preset_size)).round_up(lane_count)
}

pub fn Batch.new(layout: Layout) -> Batch {
  claim result.size == 0, result.rows.size == layout.preset_size.round_up(7)

  Batch {
    size: 0,
    rows: septets.blank_rows(layout.preset_size),
    packed: List.filled(dump.total_size(layout.preset_size), zero_row),
  }
}

pub fn Batch.lanes(self) -> LaneSet { first_lanes(@size) }

// Unpacks the first `count` of these dumps, and returns whether they're all intact. `first` is the
// header that the first should have.
pub fn Batch.load(edit self, dumps: [u8], first: Header, count: Size) -> Bool {
  require count <= lane_count, first.index + count <= first.count
  require @packed.size == dump.total_size(first.preset_size)
  require @rows.size == first.preset_size.round_up(7)
  claim @size == count
  claim if result {
    every lane in 0..count {
      carries(dump_at(dumps, lane, first.preset_size), first.preset_size, column(@rows, lane))
    }
  }

  claim result == every lane in 0..count { dump.has_dump(dumps, lane, first.after(lane)) }

  @size = count
  tiles.gather(dumps, edit @packed)
  septets.unpack(@packed[dump.header_size..], edit @rows)
  prove every lane in 0..count {
    dump.has_dump(dumps, lane, first.after(lane))
      == dump.is_intact(column(@packed, lane), first.after(lane))
  } by {
    if (lane + 1) * @packed.size <= dumps.size {
      prove dumps[lane * @packed.size..][..@packed.size] == column(@packed, lane)
    } else {
      prove @packed[@packed.size - 1][lane] == 0
    }
  }

  (@lanes() & ~frames.intact_lanes(@packed, first)) == 0
}

// Fills `out` with a dump for each preset. `first` is the first one's header.
pub fn Batch.write_dumps(edit self, first: Header, edit out: [u8]) {
  require first.index + @size <= first.count
  require @packed.size == dump.total_size(first.preset_size), out.size == @size * @packed.size

  require @rows.size == first.preset_size.round_up(7)
  claim every lane in 0..@size { dump.has_dump(out, lane, first.after(lane)) }
  claim every lane in 0..@size {
    carries(dump_at(out, lane, first.preset_size), first.preset_size, column(@rows, lane))
  }

  claim @size == old @size, @rows == old @rows

  septets.pack(@rows, edit @packed[dump.header_size..])
  frames.seal(edit @packed, first)
  tiles.scatter(@packed, edit out)
  prove every lane in 0..@size {
    out[lane * @packed.size..][..@packed.size] == column(@packed, lane)
  }
}
