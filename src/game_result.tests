import ./samples

test "a team escapes only with time remaining" {
  room = Room(samples.room([("door", samples.lock())]))
  (ms, expected) = each((59_999, Outcome.escaped), (60_000, Outcome.overtime))
  var game = Game("Owls", 60, Moment.epoch())
  expect of("id", game, room, Moment.from_ms(ms)).outcome == :unfinished
  game.solve(room.design, "door", Moment.from_ms(ms))
  expect of("id", game, room, Moment.epoch() + 1h).outcome == expected
}
