// A table from a choice's codes to bytes. One shuffle looks up a page of 16 entries in every lane,
// and most choices need only one page.

import ./lanes { LaneSet, Row, lane_count, lanes_where, row_of }

const page_size = 16

type Page = [u8; page_size]

pub type Lookup { first: Page, later: List<Page> } where later.size < 256 / page_size

pub spec fn Lookup.at(self, code: u8) -> u8 { entry([@first] + @later, code) }

pub spec fn Lookup.contains(self, code: u16) -> Bool { code < 256 and @at(u8(code)) != 0 }

spec fn entry(pages: [Page], code: u8) -> u8 {
  if code / page_size < pages.size { pages[code / page_size][code % page_size] } else { 0 }
}

// Whether `byte` is what these pairs give for `code`.
spec fn is_entry(entries: [(u8, u8)], code: u8, byte: u8) -> Bool {
  (any i in 0..entries.size { entries[i].0 == code and entries[i].1 == byte })
    or (byte == 0 and every i in 0..entries.size { entries[i].0 != code })
}

// Makes a table of (code, byte) pairs, in which any other code has 0.
pub fn Lookup.of(entries: [(u8, u8)]) -> Lookup {
  claim every code: u8 { is_entry(entries, code, result.at(code)) }

  var pages: List<Page> = [[0; page_size]]
  for done, (code, byte) in entries {
    invariant pages.size >= 1
      and every other: u8 { is_entry(entries[..done], other, entry(pages, other)) }

    pages.grow_to(Int(code) / page_size + 1, [0; page_size])
    pages[code / page_size][code % page_size] = byte
  }

  Lookup { first: pages[0], later: pages[1..] }
}

pub fn Lookup.of_set(codes: [u8]) -> Lookup {
  claim every code: u8 { result.contains(code) == codes.has(code) }

  Lookup.of(codes.map(code => (code, u8(1))))
}

pub inline fn Lookup.get(self, codes: Row) -> Row {
  claim every lane in 0..lane_count { result[lane] == @at(codes[lane]) }

  first = @first
  first_found = row_of(lane => first[Int(codes[lane] & 15)])
  var bytes = row_of(lane => if codes[lane] < page_size { first_found[lane] } else { 0 })
  for index, page in @later {
    page_number = u8(index + 1)
    found = row_of(lane => page[Int(codes[lane] & 15)])
    for lane in 0..lane_count {
      bytes[lane] = if codes[lane] >> 4 == page_number { found[lane] } else { bytes[lane] }
    }
  }

  bytes
}

// The lanes whose code is in a table that `of_set` made.
pub inline fn Lookup.has(self, codes: Row) -> LaneSet {
  claim every lane in 0..lane_count { has_bit(result, lane) == @contains(codes[lane]) }

  found = @get(codes)
  lanes_where(lane => found[lane] != 0)
}
