// The clock that deadlines are set by. It reads the date once, so that time passes while the server
// is down, and from then on only counts elapsed time. So setting this machine's clock while the
// server runs doesn't hurry an escalation or put it off. The two clocks then disagree, and their
// offset is saved, so that the next start carries on from this clock.
import tasks
import ./engine

// How soon it's noticed that the machine's clock has been set.
const check_interval = 1s

// The two clocks aren't read at the same instant, so their offset always varies a little.
const max_jitter = 50ms

pub shared port SteadyClock = Stopwatch { now }

pub type Stopwatch { start_date: Moment, start_time: MonotonicTime }

// If the machine's clock was set back while the server was down, this still starts no earlier than
// any open page's timeout did, or any trouble's quiet time.
pub fn start() -> Stopwatch {
  not_before = engine.latest_time()
  offset = engine.clock_offset()
  date = Clock.now() + offset
  Stopwatch { start_date: max(date, not_before else date), start_time: Clock.monotonic() }
}

pub fn Stopwatch.now(self) -> Moment { @start_date + (Clock.monotonic() - @start_time) }

// Runs until it's canceled, and then checks once more.
pub fn keep_offset_saved() {
  loop {
    save_offset() catch _ {}  // The next check tries again.
    if tasks.sleep(check_interval) is not :woke { break }
  }

  as_cleanup(save_offset) catch e { Log.line("can't check the saved clock: {e}") }
}

fn save_offset() {
  saved = engine.clock_offset()
  offset = SteadyClock.now() - Clock.now()
  if (offset - saved).abs() > max_jitter { engine.set_clock_offset(offset) }
}
