// Looks at a connection's input where `read_line` can't: behind a WAIT, and after a reset.
import net
import tasks
import server/listener
import ./protocol

// This much of a line is too long, even if it ends in the first half of a CR LF.
const too_long_size = protocol.max_line_size + 2

pub fn has_line(connection: listener.Connection) -> Bool { connection.buffered().has('\n') }

// Whether the peer's close or reset has arrived, even behind lines that haven't been read.
pub fn has_hung_up(connection: listener.Connection) -> Bool {
  match Net.peek(connection.socket) {
    :quiet => false
    :broken => true
    // With no time at all, this wouldn't look.
    :has_input => tasks.limit_waits(1ms, () => Net.wait_for_close(connection.socket)) is :closed
  }
}

// Waits until there may be a line, `timeout` passes, or `test` is true when `key` is woken. Returns
// true if a line has ended, and leaves it to be read or refused as usual. Fails with `:closed` if
// the peer has gone without sending one.
pub fn wait_for_line_or(
  edit connection: listener.Connection,
  key: tasks.Notify,
  timeout: Duration,
  test: concurrent nonblocking fn() -> Bool,
) -> Bool {
  if connection.buffered_size() == 0 {
    _ = connection.wait_for_input_or(key, timeout, test)
    return has_line(connection)
  }

  // The listener's waits for the rest of a line would close the connection after a minute. So this
  // watches the socket itself, and then has the listener take in what has arrived.
  if not test() {
    _ = tasks.cancel_on_wake(key, () => {
      tasks.limit_waits(timeout, () => Net.wait_for_any([connection.socket], []))
    })
  }

  if net.read_would_block(connection.socket) { return false }
  if connection.buffered_size() >= too_long_size { return discard_some(connection.socket) }
  connection.mark_idle()  // This starts that minute again.
  connection.fill_buffer()
  has_line(connection)
}

// A line that's too long will be refused whatever it holds, so the rest of it needn't take up
// memory. Returns true if the line has ended.
fn discard_some(socket: net.ConnId) -> Bool {
  var bytes = List<u8>()
  if Net.read(socket, edit bytes, protocol.max_line_size) is not :ok(_) {
    fail listener.EndReason.closed
  }

  bytes.has('\n')
}

// What reached the server before a connection was reset. The listener won't read any of it.
pub type Leftovers { socket: net.ConnId, bytes: List<u8> }

pub fn Leftovers.new(connection: listener.Connection) -> Leftovers {
  Leftovers { socket: connection.socket, bytes: copy connection.buffered() }
}

// Returns none if no more whole lines have arrived, or the next is too long.
pub fn Leftovers.next_line(edit self) -> List<u8>? {
  while not @bytes.has('\n') {
    if @bytes.size >= too_long_size or net.read_would_block(@socket) { return none }
    if Net.read(@socket, edit @bytes, protocol.max_line_size) is not :ok(_) { return none }
  }

  end = @bytes.find_or_end('\n')
  line = copy (@bytes[..end].strip_suffix("\r") else @bytes[..end])
  @bytes.remove_range(0, end + 1)
  if line.size <= protocol.max_line_size { line } else { none }
}
