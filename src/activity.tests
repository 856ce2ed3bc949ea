import random
import ./instruments
import ./lanes { has_lane, lane_count, row_of }
import ./layout_parser

test "a parameter is active where the plain model can hear it" {
  var rng = random.new(each(0..300))
  (instrument, other) = instruments.invent_pair(edit rng)
  layout = layout_parser.parse(instrument.layout())
  rules = Rules.of(layout)
  var activity = Activity(layout), presets = Batch(layout)

  // The second batch would show anything that's left over from the first.
  for _ in 0..2 {
    patches = List.filled_by(lane_count, _ => instrument.any_patch(edit rng, other))
    bytes = patches.map(patch => instrument.noisy_bytes_of(edit rng, patch))
    for at in 0..instrument.size { presets.rows[at] = row_of(lane => bytes[lane][at]) }
    activity.update(layout, rules, presets)

    sounds = patches.map(patch => instrument.sound(patch))
    for index, parameter in layout.parameters {
      heard = lanes.lanes_where(lane => sounds[lane].has(parameter.name))
      expect activity.active[index] == heard
      expect surely_active(layout, index, presets.rows) & ~heard == 0
    }
  }
}
