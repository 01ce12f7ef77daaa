// What scenes use to start the real main, on a simulated network, disk and clock, and to call it.
import server/scenarios { write_bytes_until }
import ./main

pub fn with_server(scene: fn()) {
  scenarios.run(main.main, settings: ["--listen", "127.0.0.1:8090"], scene)
}

// Sends a request on the named connection, which stays open. Returns the reply, which is empty if
// there's none within a second.
pub fn send(connection: Str, request: Str) -> Text { exchange(connection, "{request}\n", 1s) }

fn exchange(connection: Str, text: Str, timeout: Duration) -> Text {
  reply = write_bytes_until(connection, text, timeout, sofar => sofar.bytes().ends_with("\n"))
  reply.bytes().utf8_lossy().trim_end()
}
