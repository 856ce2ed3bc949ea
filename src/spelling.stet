// Words and numbers that are ready to be written. Each is copied as a block of a fixed size, which
// may reach past its end, and what's written next covers that.

// The first `size` bytes of a block.
pub data Word<n> { block: [u8; n], size: u8 } where size <= n

// Returns none if the text doesn't fit.
pub fn Word.of<n>(text: Str) -> Word<n>? {
  if text.size > n { return none }

  var block = [u8(0); n]
  block[..text.size].copy_from(text.bytes)
  Word { block, size: u8(text.size) }
}

// This and the other `put` functions write at `at`, and return where they ended.
pub inline fn Word.put<n>(self, edit out: [u8], at: Size) -> Size {
  out[at..][..n].copy_from(@block)
  at + @size
}

pub inline fn put(edit out: [u8], at: Size, text: [u8]) -> Size {
  out[at..][..text.size].copy_from(text)
  at + text.size
}

// A number's characters, and their count in the top byte.
pub type Digits = u64

// Every number that a field can hold without a bias is listed.
const least_listed = -(1 << 15)
const most_listed = (1 << 16) - 1

const listed: List<Digits> =
  List.filled_by(most_listed - least_listed + 1, i => digits_of(least_listed + i))

fn digits_of(number: Int) -> Digits {
  text = "{number}"
  text.bytes.load_le64_padded() | (u64(text.size) << 56)
}

pub fn is_listed(number: Int) -> Bool { least_listed <= number <= most_listed }

// The digits of a listed number, and of those above it.
pub inline fn digits_from(low: Int) -> [Digits] { listed[low - least_listed..] }

pub inline fn put_digits(edit out: [u8], at: Size, digits: Digits) -> Size {
  out.store_le64(at, digits)
  at + Int((digits >> 56) & 7)
}

// For a number of up to eight digits. It needs room for 16 bytes.
pub inline fn put_count(edit out: [u8], at: Size, count: Size) -> Size {
  digits = digits_from(0)
  if count < 10_000 { return put_digits(edit out, at, digits[count]) }

  // The last four digits are those of a listed number that has a 1 before them.
  end = put_digits(edit out, at, digits[count / 10_000])
  out.store_le32(end, u32.wrap(digits[10_000 + count % 10_000] >> 8))
  end + 4
}
