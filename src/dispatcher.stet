// The server's background work. It watches the Board, and wakes the pagers that have a page.
import tasks
import server/state_machine
import ./engine
import ./lobby { Lobby }

const retry_interval = 1s

// Runs until it's canceled. Each round starts from what the Board holds, so one that fails leaves
// nothing to remember.
pub fn run() {
  while not tasks.is_canceled() {
    state_machine.on_change().watch(changes => {
      dispatch()
      _ = changes.wait()
    }) catch e {
      if tasks.is_canceled() { return }
      Log.line("can't dispatch pages, and will try again: {e}")
      _ = tasks.sleep(retry_interval)
    }
  }
}

fn dispatch() {
  outlook = engine.outlook(Clock.now())
  Lobby.set_ready_tiers(outlook.ready_tiers)
}
