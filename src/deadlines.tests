// Whatever is done to the machine's clock while the server runs, a page's time left goes down by
// just the time that has really passed, whether the server was up or down.
import server/scenarios { move_clock, power_loss, send_sigterm, start, wait }
import ./clients { ask, with_server }

type Seconds = Int where 0 <= it <= 90
type Shift = Int where -100_000 <= it <= 100_000  // in seconds

type Step =
  | alert
  | pass(Seconds)
  | set_clock(Shift)
  | restart(downtime: Seconds)
  | crash(downtime: Seconds)

type Steps = List<Step> where it.size <= 12

// This is longer than any run, so no page escalates.
const timeout = 1h

fn time_left(id: Int) -> Duration {
  status = ask("STATUS {id}")
  ["OK", "queued", "1", seconds] = status.words().list() else panic("it's {status}")
  Duration.from_seconds(seconds.to_int() else panic("it's {status}"))
}

fn take_step(edit deadlines: List<MonotonicTime>, step: Step) {
  match step {
    :alert => {
      deadlines.push(Clock.monotonic() + timeout)
      expect ask("ALERT db down") == "OK {deadlines.size}"
    }
    :pass(seconds) => wait(seconds * 1s)
    :set_clock(seconds) => move_clock(seconds * 1s)
    :restart(downtime) => {
      send_sigterm()
      wait(downtime * 1s)
      start([])
    }
    :crash(downtime) => {
      // A server that had no time to see the clock change can't tell that from being down.
      wait(1.5s)
      power_loss()
      wait(downtime * 1s)
      start([])
    }
  }
}

test "only real time brings a page's deadline nearer" (steps: Steps) with scenarios {
  with_server(() => {
    expect ask("LADDER db {timeout}") == "OK"
    var deadlines = List<MonotonicTime>()
    for step in [Step.alert] + steps {
      take_step(edit deadlines, step)
      for index, deadline in deadlines {
        expected = deadline - Clock.monotonic()

        // STATUS rounds up to a whole second, and a request takes a moment to arrive.
        expect -100ms <= time_left(index + 1) - expected <= 1_100ms
      }
    }
  })
}
