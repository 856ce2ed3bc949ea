// The text about each preset of a batch.
//
// Writing one kind of line for all the presets that have it is much quicker than going through each
// preset's lines in turn. So every preset has a sheet to itself, and they're joined at the end.

import ./batch { Batch }
import ./lanes { Lane, LaneSet, Row, each_lane, lane_count, lanes_where }
import ./layout { NameField }
import ./spelling { put, put_count }

pub type Sheets { sheets: List<Sheet> = List.filled(lane_count, Sheet {}) }
  where sheets.size == lane_count

type Sheet { bytes: List<u8> = [], used: Size = 0 }

// How many presets' text to hold at once, at the most. For a vast layout, it's less than a batch.
pub fn most_presets(lines_per_preset: Size) -> Size { (1 << 19).ceil_div(lines_per_preset) }

pub fn Sheets.new() -> Sheets { Sheets {} }

// Has `write` add to the sheet of each of these lanes. It gets `room` bytes to write in, and
// returns how many of them to keep.
pub inline fn Sheets.add(
  edit self,
  lanes: LaneSet,
  room: Size,
  write: fn(Lane, edit [u8]) -> Size,
) {
  each_lane(lanes, lane => {
    edit sheet = @sheets[lane]
    if sheet.used + room > sheet.bytes.size { sheet.enlarge(room) }
    sheet.used += write(lane, edit sheet.bytes[sheet.used..][..room])
  })
}

pub inline fn Sheets.add_words(edit self, lanes: LaneSet, words: [u8]) {
  @add(lanes, words.size, (_, edit out) => put(edit out, 0, words))
}

fn Sheet.enlarge(edit self, room: Size) { @bytes.grow_to(@used + @used / 4 + room, 0) }

// Moves all the text to `out`, in order.
pub fn Sheets.move_to(edit self, edit out: List<u8>) {
  for edit sheet in @sheets {
    out.extend(sheet.bytes[..sheet.used])
    sheet.used = 0
  }
}

// Adds each preset's number, from `first` + 1 on, and its name.
pub simd fn Sheets.add_headings(edit self, presets: Batch, name: NameField, first: Size) {
  @add(
    presets.lanes(),
    16,
    (lane, edit out) => put(edit out, put_count(edit out, 0, first + lane + 1), " "),
  )
  @add_names(presets.lanes(), presets, name)
}

// Adds names in quotes, with any byte that could upset a terminal written as \xNN.
pub simd fn Sheets.add_names(edit self, lanes: LaneSet, presets: Batch, name: NameField) {
  rows = presets.rows[name.at..][..name.length]
  var lengths = [u16(0); lane_count], escaped: LaneSet = 0
  for i, row in rows {
    length = u16(i + 1)
    for lane in 0..lane_count {
      lengths[lane] = if row[lane] != ' ' { length } else { lengths[lane] }
    }

    escaped |= lanes_where(lane => not is_plain(row[lane]))
  }

  @add(lanes & ~escaped, rows.size + 2, (lane, edit out) => {
    out[0] = '"'
    edit letters = out[1..][..rows.size]
    for i, row in rows { letters[i] = row[lane] }
    put(edit out, 1 + Int(lengths[lane]), "\"")
  })

  @add(
    lanes & escaped,
    4 * rows.size + 2,
    (lane, edit out) => put_escaped(rows[..lengths[lane]], lane, edit out),
  )
}

inline fn is_plain(byte: u8) -> Bool { (byte -% ' ' <= '~' - ' ') & (byte != '"') & (byte != '\\') }

fn put_escaped(rows: [Row], lane: Lane, edit out: [u8]) -> Size {
  hex = "0123456789abcdef"
  var at = put(edit out, 0, "\"")
  for row in rows {
    byte = row[lane]
    at = if is_plain(byte) {
      put(edit out, at, [byte])
    } else {
      put(edit out, at, ['\\', 'x', hex[byte >> 4], hex[byte & 15]])
    }
  }

  put(edit out, at, "\"")
}
