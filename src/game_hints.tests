import ./samples { after, new_game }

test "a game with no clock keeps its offers in the room's order, whatever is usual" {
  pieces = samples.room([("hard", samples.lock()), ("new", samples.lock())])
  (usual, now) = (Map.of_pairs([(Name("hard"), 500)]), after(0s))
  timed = new_game()
  expect timed.offers(pieces, usual, now).map(offer => offer.puzzle) == ["new", "hard"]
  expect Game { ..timed, clock: none }.offers(pieces, usual, now) == [
    Offer { puzzle: "hard", given: [], next: none, seconds: none, usual: 500 },
    Offer { puzzle: "new", given: [], next: none, seconds: none, usual: none },
  ]
}
