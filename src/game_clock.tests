import ./game { ClockFace }
import ./samples { after }

// `restart` has the milliseconds for which the server is down.
type Step = wait(u16) | move_clock(i32) | restart(u16) | pause | resume | solve(u8)

fn waited(now: Now, time: Duration) -> Now {
  Now { ..now, uptime: now.uptime + time, machine_time: now.machine_time + time }
}

fn restarted(now: Now, machine_time: Moment) -> Now {
  Now { run_id: now.run_id + 1, run_began: machine_time, uptime: 0s, machine_time }
}

test "a clock agrees with a stopwatch, and only a restart brings in steps of the machine's" (
  steps: List<Step>,
) {
  var now = after(0s), clock = GameClock(60, now)
  var played_ms = 0, is_paused = false

  // The time played at the last solve, pause or resume, and the machine's time then.
  var saved_ms = 0, saved_at = now.machine_time
  for step in steps {
    match step {
      :wait(ms) => {
        now = waited(now, Duration.from_ms(ms))
        if not is_paused { played_ms += ms }
      }
      :move_clock(ms) => now.machine_time += Duration.from_ms(ms)
      :restart(ms) => {
        now = restarted(now, now.machine_time + Duration.from_ms(ms))
        if not is_paused {
          played_ms = saved_ms + max((now.machine_time - saved_at).ms(), 0)
        }
      }
      :pause | :resume => {
        if is_paused != (step is :pause) { (saved_ms, saved_at) = (played_ms, now.machine_time) }
        is_paused = step is :pause
        clock.set_paused(is_paused, now)
      }
      :solve(late) => {
        (saved_ms, saved_at) = (played_ms, now.machine_time)
        reading = clock.running_reading(now)
        ago = Int(late) % (reading + 1)
        clock.record_solve("a", now, ago)
        expect clock.solves["a"] == reading - ago
      }
    }

    elapsed = clock.running_reading(now)
    expect elapsed == played_ms / 1_000
    expect 0 <= clock.greatest_solve_reading() <= elapsed
    face = ClockFace { time_limit: clock.limit, elapsed }
    expect face.remaining() == if elapsed < 60 { 60 - elapsed } else { 0 }
    expect clock.is_paused() == is_paused
  }
}

test "after a restart with the machine's clock set back, a clock runs on from its last solve" {
  var clock = GameClock(60, after(12h))
  clock.record_solve("a", after(12h + 30s))
  now = restarted(after(13h), Moment.epoch() + 11h)
  expect clock.running_reading(now) == 30
  expect clock.running_reading(waited(now, 2s)) == 32
  clock.record_solve("b", waited(now, 2s))
  expect clock.running_reading(waited(now, 5s)) == 35
}
