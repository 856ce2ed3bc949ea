import random
import ./lanes { all_lanes }
import ./plain

// Dumps of random presets, from the plain encoder.
fn sealed_singly(first: Header) -> List<Row> {
  var rng = random.new(u64(first.index))
  dumps = List.filled_by(lane_count, lane => {
    preset = List.filled_by(first.preset_size, _ => u8(rng.below(256)))
    plain.dump(first.model, preset, first.index + lane, first.count)
  })

  List.filled_by(dumps[0].size, at => row_of(lane => dumps[lane][at]))
}

test "frames are those of the plain code, wherever an index's septets carry" {
  index = each(0, 64, 65, 127, 16_350, 16_384, 2_097_087)
  first = Header { model: 99, preset_size: each(1, 7, 200), index, count: 2_097_151 }
  expected = sealed_singly(first)
  expect intact_lanes(expected, first) == all_lanes

  var dumps = copy expected
  dumps[..header_size].fill(same(0xff))
  dumps[expected.size - trailer_size..].fill(same(0xff))
  seal(edit dumps, first)
  expect dumps == expected
}

test "any flipped bit spoils its own lane, and no other" {
  first = Header { model: 1, preset_size: 9, index: 100, count: 200 }
  var dumps = sealed_singly(first)
  for at in 0..dumps.size {
    for bit in 0..8 {
      lane = (8 * at + bit) % lane_count
      dumps[at][lane] ^= u8(1) << bit
      expect intact_lanes(dumps, first) == ~(u64(1) << lane)
      dumps[at][lane] ^= u8(1) << bit
    }
  }
}
