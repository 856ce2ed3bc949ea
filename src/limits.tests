import random
import ./lanes { lane_count }
import ./layout_parser
import ./instruments

test "the limits refuse exactly the codes that stand for no value" (seed: u64) {
  var rng = random.new(seed)
  (instrument, other) = instruments.invent_pair(edit rng)
  layout = layout_parser.parse(instrument.layout())

  // Each preset is sound, or was before one of its bits was flipped.
  presets = List.filled_by(lane_count, _ => {
    var bytes = instrument.noisy_bytes_of(edit rng, instrument.any_patch(edit rng, other))
    bytes[rng.below(bytes.size)] ^= u8(1) << rng.below(8)
    bytes
  })

  rows = List.filled_by(instrument.size, at => row_of(lane => presets[lane][at]))
  expect layout.limits.broken_lanes(rows)
    == lanes_where(lane => not instrument.allows(presets[lane]))
}

test "a run of codes is tested at every shift and width, even where it wraps" {
  shift = each(0..8)
  width = each(1..=16 - shift)
  field = Field { low_byte: 1, high_byte: if shift + width > 8 { 0 } else { 1 }, shift, width }
  (low, span) = (each(0, field.mask()), each(0, field.mask() / 2, field.mask()))
  var limits = Limits()
  limits.allow_run(field, low, span)

  // Half of the lanes are around each end of the run.
  steps = codes_of(
    lane => u16.wrap(lane % 32 - 16 + if lane < 32 { 0 } else { Int(span) }) & field.mask()
  )
  var rows = [row_of(_ => 0xff); 2]
  field.write(edit rows, codes_of(lane => low +% steps[lane]))
  expect limits.broken_lanes(rows) == lanes_where(lane => steps[lane] > span)
}
