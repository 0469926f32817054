import ./samples { after, new_game }

test "a team escapes only with time remaining" {
  room = Room(samples.room([("door", samples.lock())]))
  (ms, expected) = each((59_999, Outcome.escaped), (60_000, Outcome.overtime))
  var game = new_game(60)
  expect of("id", game, room, after(Duration.from_ms(ms))).outcome == :unfinished
  game.solve(room.design, "door", after(Duration.from_ms(ms)))
  expect of("id", game, room, after(1h)).outcome == expected
}
