test "the listed numbers are written as the library writes them" {
  var out = [u8(0); 8]
  for i, digits in digits_from(-32_768) {
    end = put_digits(edit out, 0, digits)
    expect out[..end] == "{i - 32_768}".bytes
  }
}

test "so is a count, of any length" {
  count = each(0, 9, 10, 9999, 10_000, 10_001, 65_536, 700_090, 2_097_151, 99_999_999)
  var out = [u8(0); 16]
  end = put_count(edit out, 0, count)
  expect out[..end] == "{count}".bytes
}
