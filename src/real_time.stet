// How much time has really passed. While the server stays up, that's told by its uptime, which
// nobody can set. Across a restart, only the machine's clock can tell.
import settings
import server/store

// One run of the server, from its start until it stops. main gives this to `now`.
pub type Run { id: Int, began: Moment, began_monotonic: MonotonicTime }

// The id is random because two runs can begin at one time by the machine's clock.
pub fn begin_run() -> Run {
  Run { id: Random.below(Int.max_value()), began: Clock.now(), began_monotonic: Clock.monotonic() }
}

pub type Uptime = Duration where it >= 0s

// Games take this and not a Moment, so that they can't be timed by `tx.now` or `Clock.now()`.
pub data Now { run_id: Int, run_began: Moment, uptime: Uptime, machine_time: Moment }

// For a write, call this inside the change, so that times are in the order that they're saved.
pub fn now() -> Now {
  run = settings.Given<Run>.get()
  Now {
    run_id: run.id,
    run_began: run.began,
    uptime: Clock.monotonic() - run.began_monotonic,
    machine_time: Clock.now(),
  }
}

// A saved time to measure from. Earlier releases saved only the machine's time.
pub type Stamp { machine_time: Moment, in_run: (Int, Uptime)? }

pub Stamp is Equal

pub Stamp is store.Row {
  version = 2
  fn upgrade(take old: Moment) -> Stamp { Stamp { machine_time: old, in_run: none } }
}

pub fn Now.stamp(self) -> Stamp {
  claim every later: Now {
    if later.run_id == @run_id { later.since(result) == max(later.uptime - @uptime, 0s) }
  }

  // If nobody sets the machine's clock, a restart neither loses time nor adds any.
  claim every later: Now {
    if later.run_id != @run_id
        and @machine_time <= later.run_began
        and later.machine_time - later.run_began == later.uptime {
      later.since(result) == later.machine_time - @machine_time
    }
  }

  Stamp { machine_time: @machine_time, in_run: (@run_id, @uptime) }
}

pub fn Now.since(self, stamp: Stamp) -> Duration {
  match stamp.in_run {
    // A read takes the time before it gets the state, so it may find a later stamp there.
    some((run_id, uptime)) if run_id == @run_id => max(@uptime - uptime, 0s)

    // This run seems to begin before the stamp if the machine's clock was set back.
    else => max(@run_began - stamp.machine_time, 0s) + @uptime
  }
}
