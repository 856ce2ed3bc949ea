test "a lookup agrees with a Map, on every code" (entries: List<(u8, u8)>) {
  model = Map.of_pairs(entries)
  (lookup, set) = (Lookup.of(entries), Lookup.of_set(model.keys()))
  for first in 0..256 by lane_count {
    codes = row_of(lane => u8(first + lane))
    expect lookup.get(codes) == row_of(lane => model.get(u8(first + lane)) else 0)
    expect set.has(codes) == lanes_where(lane => model.has(u8(first + lane)))
  }
}
