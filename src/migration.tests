import random
import ./bank
import ./lanes { lane_count }
import ./layout_parser { parse }
import ./plain

fn migrated(from: Str, to: Str, bytes: [u8]) -> List<u8> {
  plan = Plan(parse(from), parse(to))
  count = bank.count_of(plan.source, bytes)
  source = bank.Run(plan.source, bytes, 0, count, count)
  var migration = Migration(plan), out = List<u8>()
  for first in 0..source.count by lane_count {
    at = out.size
    out.grow_by(min(count - first, lane_count) * dump.total_size(plan.target.preset_size), 0xff)
    migration.convert_into(source, first, edit out[at..])
  }

  out
}

const old_text = """
  model Old id 1 size 4
  name at 0 length 2
  number tune 2:8 -100..100 default 0
  choice wave 3.6:2 [saw square] default saw
  """

const new_text = """
  model New id 2 size 8
  choice wave 0:4 [square=9 saw] default saw
  number drive 0.4:4 0..15 default 12
  number tune 1.2:10 big-endian -500..500 default 0
  name at 5 length 3
  """

test "fields move and change their form, worked by hand" {
  // The low six bits of the last byte belong to no field.
  old_bank = plain.bank(1, [['H', 'i', 0xfe, 0b01_111111]])
  new_bank = plain.bank(2, [[0xc9, 0x0f, 0xf8, 0, 0, 'H', 'i', ' ']])
  expect migrated(old_text, new_text, old_bank) == new_bank
  expect migrated(new_text, old_text, new_bank) == plain.bank(1, [['H', 'i', 0xfe, 0b01_000000]])
}

test "a bank converted to its own model comes back byte for byte, spare bits and all" {
  size = each(4..=18)
  text = old_text.replace("size 4", "size {size}")
  var rng = random.new(u64(size))
  presets = List.filled_by(each(1, 32, 33, 64, 65), _ => {
    var preset = List.filled_by(size, _ => u8(rng.below(256)))
    preset[2] = u8.wrap(rng.below(201) - 100)
    preset[3] &= 0x7f
    preset
  })

  bytes = plain.bank(1, presets)
  expect migrated(text, text, bytes) == bytes
}

test "so do the top bits that a short last group has no bytes for" {
  bytes = plain.framed([0x7d, 1, 4, 0, 0, 0, 0, 1, 0, 0, 0b101_0000, 'H', 'i', 0, 0])
  expect migrated(old_text, old_text, bytes) == bytes
}
