// Watches a connection for its next line, and leaves that line to be read as usual.
import tasks
import server/listener
import ./protocol

// How often a connection that has sent part of a line is checked for the rest.
const partial_line_interval = 50ms

// This much of a line is too long, even if it ends in the first half of a CR LF.
const too_long_size = protocol.max_line_size + 2

pub fn has_line(connection: listener.Connection) -> Bool { connection.buffered().has('\n') }

// Waits until there may be a line, `timeout` passes, or `test` is true when `key` is woken. Fails
// with `:closed` if the peer has gone without sending a line.
pub fn wait_for_line_or(
  edit connection: listener.Connection,
  key: tasks.Notify,
  timeout: Duration,
  test: concurrent nonblocking fn() -> Bool,
) {
  if connection.buffered_size() == 0 {
    _ = connection.wait_for_input_or(key, timeout, test)
    return
  }

  // A line that's too long will be refused whatever it holds, so there's no need to keep it all.
  connection.skip(max(connection.buffered_size() - too_long_size, 0))

  // The listener's waits for the rest of a line would close the connection after a minute. This one
  // doesn't, but nor does it end when input arrives.
  outcome = connection.wait_for(key, min(timeout, partial_line_interval), test)
  if outcome is :peer_closed and not has_line(connection) { fail listener.EndReason.closed }
}
