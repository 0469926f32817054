// Slots of these sizes, in which every name is different.
fn slots_of(sizes: [Size]) -> Map<Name, List<Name>> {
  var slots = Map<Name, List<Name>>()
  for slot, size in sizes {
    slots["s{slot}"] = List.filled_by(size, i => Name("p{slot}-{i}"))
  }

  slots
}

test "a puzzle fills at most 16 slots, with at most 64 pieces between them" {
  expect is_filling(slots_of([64])) and is_filling(slots_of([4; 16]))
  expect not is_filling(slots_of([65]))
  expect not is_filling(slots_of([64, 1]))
  expect not is_filling(slots_of([1; 17]))
}
