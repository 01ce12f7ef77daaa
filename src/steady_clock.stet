// The clock that deadlines are set by. It reads the date once, so that time passes while the server
// is down, and from then on only counts elapsed time. So setting this machine's clock while the
// server runs doesn't hurry an escalation or put it off.

pub shared port SteadyClock = Stopwatch { now }

pub type Stopwatch { start_date: Moment, start_time: MonotonicTime }

// Starts from today's date, or from `not_before` if the machine's clock has been set back past it.
pub fn start(not_before: Moment?) -> Stopwatch {
  date = Clock.now()
  Stopwatch { start_date: max(date, not_before else date), start_time: Clock.monotonic() }
}

pub fn Stopwatch.now(self) -> Moment { @start_date + (Clock.monotonic() - @start_time) }
