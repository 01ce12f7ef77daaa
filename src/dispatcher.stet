// The server's background work. It watches the Board, wakes the pagers that have a page, and takes
// pages back from those that have disconnected.
import tasks
import server/state_machine
import ./engine
import ./lobby { Lobby }

const retry_interval = 1s

// Runs until it's canceled. Each round starts from what the Board holds, so one that fails leaves
// nothing to remember.
pub fn run() {
  while not tasks.is_canceled() {
    state_machine.on_change().watch(changes => {
      dispatch()
      _ = changes.wait()
    }) catch e {
      if tasks.is_canceled() { return }
      Log.line("can't dispatch pages, and will try again: {e}")
      _ = tasks.sleep(retry_interval)
    }
  }
}

fn dispatch() {
  outlook = engine.outlook(Clock.now())
  Lobby.set_ready_tiers(outlook.ready_tiers)

  // After a restart, this is all of them.
  gone = outlook.holders.filter(session => not Lobby.is_connected(session))
  if not gone.is_empty() { engine.release(gone) }
}
