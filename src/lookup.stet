// A table from a choice's codes to bytes. One shuffle looks up a page of 16 entries in every lane,
// and most choices need only one page.

import ./lanes { LaneSet, Row, lane_count, lanes_where, row_of }

const page_size = 16

pub type Lookup { pages: List<[u8; page_size]> = [] } where pages.size <= 256 / page_size

// Makes a table of (code, byte) pairs, in which any other code has 0.
pub fn Lookup.of(entries: [(u8, u8)]) -> Lookup {
  var pages = List<[u8; page_size]>()
  for (code, byte) in entries {
    pages.grow_to(Int(code) / page_size + 1, [0; page_size])
    pages[code / page_size][code % page_size] = byte
  }

  Lookup { pages }
}

pub fn Lookup.of_set(codes: [u8]) -> Lookup { Lookup.of(codes.map(code => (code, u8(1)))) }

pub inline fn Lookup.get(self, codes: Row) -> Row {
  var bytes = [u8(0); lane_count]
  for index, page in @pages {
    page_number = u8(index)
    found = row_of(lane => page[Int(codes[lane] & 15)])
    for lane in 0..lane_count {
      bytes[lane] = if codes[lane] >> 4 == page_number { found[lane] } else { bytes[lane] }
    }
  }

  bytes
}

// The lanes whose code is in a table that `of_set` made.
pub inline fn Lookup.has(self, codes: Row) -> LaneSet {
  found = @get(codes)
  lanes_where(lane => found[lane] != 0)
}
