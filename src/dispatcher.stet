// The server's background work. It watches the Board, wakes the pagers that have a page, takes
// pages back from those that have disconnected, escalates the pages whose time is up, and forgets
// the troubles whose quiet time is.
import tasks
import server/state_machine
import ./engine
import ./lobby { Lobby }
import ./steady_clock { SteadyClock }

const retry_interval = 1s

// Runs until it's canceled. Each round starts from what the Board holds, so one that fails leaves
// nothing to remember.
pub fn run() {
  var is_failing = false
  while not tasks.is_canceled() {
    state_machine.on_change().watch(changes => {
      next_deadline = dispatch()
      is_failing = false
      _ = changes.wait(if next_deadline is some(at) { at - SteadyClock.now() } else { forever })
    }) catch e {
      if tasks.is_canceled() { return }
      if not is_failing { Log.line("can't dispatch pages, and will keep trying: {e}") }
      is_failing = true
      _ = tasks.sleep(retry_interval)
    }
  }
}

// Returns the earliest deadline or end of a quiet time that it saw.
fn dispatch() -> Moment? {
  // Pages are only taken back from pagers that have gone, and only escalated by the steady clock.
  claim before engine.release(sessions) {
    every session in sessions { Lobby.is_connected(session) returned false }
  }

  claim before engine.escalate(at) { last SteadyClock.now returned at }
  claim before engine.end_quiet_times(at) { last SteadyClock.now returned at }

  // A round that succeeds has run the timers if one was due, and released each pager that had gone.
  claim if succeeds {
    any engine.outlook(at) returned seen {
      (if seen.next_deadline is some(due) {
        result is some(next) and next <= due and (due > at or engine.escalate(at) returned _)
      })
        and (if seen.next_quiet_end is some(end) {
          result is some(next)
            and next <= end
            and (end > at or engine.end_quiet_times(at) returned _)
        })
        and (result == seen.next_deadline or result == seen.next_quiet_end)
    }
  }

  claim if succeeds {
    after engine.outlook returned seen {
      every session in seen.holders {
        Lobby.is_connected(session) returned true
          or any engine.release(sessions) returned _ { sessions.has(session) }
      }
    }
  }

  now = SteadyClock.now()
  outlook = engine.outlook(now)
  Lobby.set_ready_tiers(outlook.ready_tiers)

  // After a restart, this is all of them.
  gone = outlook.holders.filter(session => not Lobby.is_connected(session))
  prove every session in outlook.holders {
    gone.has(session) or Lobby.is_connected(session) returned true
  }

  if not gone.is_empty() {
    Lobby.expect_pages()
    engine.release(gone)
  }

  if outlook.next_deadline is some(deadline) and deadline <= now {
    Lobby.expect_pages()
    engine.escalate(now)
  }

  quiet_end = outlook.next_quiet_end else return outlook.next_deadline
  if quiet_end <= now { engine.end_quiet_times(now) }
  min(outlook.next_deadline else quiet_end, quiet_end)
}
