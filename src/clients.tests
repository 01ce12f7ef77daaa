// What scenes use to start the real main, on a simulated network, disk and clock, and to call it.
import server/scenarios {
  close, power_loss, send_sigterm, start, wait, write_bytes, write_bytes_until,
}
import ./main

pub fn with_server(scene: fn()) {
  scenarios.run(main.main, settings: ["--listen", "127.0.0.1:8090"], scene)
}

// Tries both a power failure and a clean stop.
pub fn restart(downtime: Duration = 0s) {
  if each(true, false) { power_loss() } else { send_sigterm() }
  wait(downtime)
  start([])
}

// Sends a request on the named connection, which stays open. Returns the reply, which is empty if
// there's none within a second.
pub fn send(connection: Str, request: Str) -> Text { exchange(connection, "{request}\n", 1s) }

// Sends a request on a connection of its own, as a monitoring tool would.
pub fn ask(request: Str) -> Text {
  reply = send("one-off", request)
  close("one-off")
  reply
}

// Returns the next line to arrive on the named connection, or nothing if `timeout` passes first.
pub fn receive(connection: Str, timeout: Duration = 1s) -> Text {
  exchange(connection, "", timeout)
}

// Sends exactly `text`, and returns all that comes back within `timeout`.
pub fn write(connection: Str, text: Str, timeout: Duration = 50ms) -> Text {
  write_bytes(connection, text, timeout).bytes().utf8_lossy()
}

// Connects a pager for `responder`, on a connection of that name.
pub fn connect_pager(responder: Str, tier: Int) {
  expect send(responder, "PAGER {responder} {tier}") == "OK"
}

// Connects a pager, and leaves it blocked.
pub fn block_pager(responder: Str, tier: Int) {
  connect_pager(responder, tier)
  expect send(responder, "WAIT") == ""
}

pub fn wait_until(time: MonotonicTime) { wait(time - Clock.monotonic()) }

fn exchange(connection: Str, text: Str, timeout: Duration) -> Text {
  reply = write_bytes_until(connection, text, timeout, sofar => sofar.bytes().ends_with("\n"))
  reply.bytes().utf8_lossy().trim_end()
}
