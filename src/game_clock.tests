type Step = wait(u16) | set_back(u16) | pause | resume | solve(u8)

test "a clock agrees with a stopwatch, and only falls behind it if the machine's is set back" (
  steps: List<Step>,
) {
  var now = Moment.epoch(), clock = GameClock(60, now)
  var played_ms = 0, set_back_ms = 0, is_paused = false
  for step in steps {
    match step {
      :wait(ms) => {
        now += Duration.from_ms(ms)
        if not is_paused { played_ms += ms }
      }
      :set_back(ms) => {
        now -= Duration.from_ms(ms)
        if not is_paused { set_back_ms += ms }
      }
      :pause | :resume => {
        is_paused = step is :pause
        clock.set_paused(is_paused, now)
      }
      :solve(late) => {
        reading = clock.elapsed(false, now)
        ago = Int(late) % (reading + 1)
        clock.record_solve("a", now, ago)
        expect clock.solves["a"] == reading - ago
      }
    }

    elapsed = clock.elapsed(false, now)
    expect (played_ms - set_back_ms) / 1_000 <= elapsed <= played_ms / 1_000
    expect 0 <= clock.elapsed(true, now) <= elapsed
    expect clock.remaining(false, now) == if elapsed < 60 { 60 - elapsed } else { 0 }
    expect clock.is_paused() == is_paused
  }
}

test "after the machine's clock is set back, a clock runs on from the next solve" {
  noon = Moment.epoch() + 12h
  var clock = GameClock(60, noon)
  clock.record_solve("a", noon + 30s)
  expect clock.elapsed(false, noon - 1h) == 30
  clock.record_solve("b", noon - 1h)
  expect clock.elapsed(false, noon - 1h + 5s) == 35
}
