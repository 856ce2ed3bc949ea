// Up to 32 presets of one model, unpacked and side by side.

import ./dump
import ./lanes { Codes, Lane, LaneSet, Row, first_lanes, lane_count }
import ./layout { Layout }
import ./septets

pub data Batch {
  size: Int where 0 <= it <= lane_count,  // Any lanes after these hold nothing of use.
  rows: List<Row>,
  codes: List<Codes>,  // for each of the layout's parameters
}

pub fn Batch.new(layout: Layout) -> Batch {
  Batch {
    size: 0,
    rows: septets.blank_rows(layout.preset_size),
    codes: List.filled(layout.parameters.size, [u16(0); lane_count]),
  }
}

pub fn Batch.lanes(self) -> LaneSet { first_lanes(@size) }

// Unpacks the first 32 of these dumps, or all of them if there are fewer.
pub simd fn Batch.load(edit self, layout: Layout, dumps: [u8]) {
  stride = dump.total_size(layout.preset_size)
  @size = min(dumps.size / stride, lane_count)
  septets.unpack(dumps[dump.header_size..], stride, edit @rows)
  for index, parameter in layout.parameters { @codes[index] = parameter.field.read(@rows) }
}

// Adds a preset's name in quotes, with any byte that could upset a terminal written as \xNN.
pub fn Batch.write_name(self, layout: Layout, lane: Lane, edit out: Text) {
  name = @rows[layout.name.at..][..layout.name.length]
  length = if name.find_last_where(row => row[lane] != ' ') is some(last) { last + 1 } else { 0 }

  out.push('"')
  for row in name[..length] {
    byte = row[lane]
    if ' ' <= byte <= '~' and byte != '"' and byte != '\\' {
      out.push(byte)
    } else {
      out.add("\\x{Int(byte).hex(2)}")
    }
  }

  out.push('"')
}
