// Reads a connection's input a little at a time: its next line, what's behind a WAIT, and what's
// left after a reset. The rest of a long batch waits in the socket, outside the memory limit.
import net
import streams
import tasks
import server/listener
import ./memory
import ./protocol

// The longest request, with a CR LF. A line that gets this far without ending can't be one.
const max_size_with_ending = protocol.max_line_size + 2

// How long a line may take to arrive, unless it's behind a blocked WAIT.
pub const line_timeout = 60s

pub fn has_line(connection: listener.Connection) -> Bool { connection.buffered().has('\n') }

pub fn read_line(edit connection: listener.Connection, is_pager: Bool) -> List<u8> {
  while needs_more(connection) {
    if is_pager and connection.buffered_size() > 0 and net.read_would_block(connection.socket) {
      read_rest_of_line(edit connection)
    } else {
      read_piece(edit connection)
    }
  }

  connection.read_line(protocol.max_line_size)  // This has no need to read the socket now.
}

fn needs_more(connection: listener.Connection) -> Bool {
  not has_line(connection) and not is_too_long(connection)
}

// When memory is short, the listener drops a client that keeps it waiting in the middle of a line.
// A pager has to stay, so this watches the socket itself.
fn read_rest_of_line(edit connection: listener.Connection) {
  connection.flush()  // The earlier replies mustn't wait with it.
  deadline = Clock.monotonic() + line_timeout
  while needs_more(connection) {
    if not net.read_would_block(connection.socket) {
      read_piece(edit connection)
    } else if not wait_for_input(connection.socket, deadline - Clock.monotonic()) {
      fail listener.EndReason.idle
    }
  }
}

// Returns false if the time ran out, or the wait was canceled.
fn wait_for_input(socket: net.ConnId, timeout: Duration) -> Bool {
  tasks.limit_waits(timeout, () => Net.wait_for_any([socket], [])) is :ready(_)
}

// Waits for more input. A peek takes in 4 KB at most, where `fill_buffer` and the listener's
// `read_line` soon take 64 KB.
fn read_piece(edit connection: listener.Connection) {
  _ = connection.peek(connection.buffered_size() + 1)
}

// Whether the peer's close or reset has arrived, even behind lines that haven't been read. A close
// comes after all of the input, so this reads ahead to it, as far as a connection's memory allows.
pub fn has_hung_up(edit connection: listener.Connection) -> Bool {
  loop {
    match Net.peek(connection.socket) {
      :quiet => return false
      :broken => return true
      :has_input if connection.buffered_size() > memory.max_read_ahead =>
        return is_close_behind_input(connection.socket)
      :has_input => read_more(edit connection) catch :closed { return true }
    }
  }
}

// This costs a millisecond, but only for a WAIT with over 12 KB behind it. Don't shorten it. The
// runtime only learns of a close when it polls its sockets, and a busy one can end a shorter wait
// without doing that, so a pager that had gone would take a page.
fn is_close_behind_input(socket: net.ConnId) -> Bool {
  tasks.limit_waits(1ms, () => Net.wait_for_close(socket)) is :closed
}

// For a peer that has hung up, so that nothing more can arrive. Fails with `:closed` unless there's
// another whole line, which it leaves to be read or refused as usual.
pub fn expect_line(edit connection: listener.Connection) {
  var is_whole = has_line(connection)
  while not is_whole { is_whole = take_in_more(edit connection) }
}

// Waits until there may be a line, `timeout` passes, or `test` is true when `key` is woken. Returns
// true if a line has ended, and leaves it to be read or refused as usual. Fails with `:closed` if
// the peer has gone without sending one.
pub fn wait_for_line_or(
  edit connection: listener.Connection,
  key: tasks.Notify,
  timeout: Duration,
  test: concurrent nonblocking fn() -> Bool,
) -> Bool {
  if connection.buffered_size() == 0 {
    _ = connection.wait_for_input_or(key, timeout, test)
    return has_line(connection)
  }

  // The listener's waits for the rest of a line would close the connection after a minute. So this
  // watches the socket itself, and then has the listener take in what has arrived.
  if not test() {
    _ = tasks.cancel_on_wake(key, () => wait_for_input(connection.socket, timeout))
  }

  not net.read_would_block(connection.socket) and take_in_more(edit connection)
}

// Returns true if the line has ended.
fn take_in_more(edit connection: listener.Connection) -> Bool {
  if is_too_long(connection) { return discard_some(connection.socket) }
  read_more(edit connection)
  has_line(connection)
}

// For a connection that has only part of a line.
fn is_too_long(connection: listener.Connection) -> Bool {
  connection.buffered_size() >= max_size_with_ending
}

fn read_more(edit connection: listener.Connection) {
  connection.mark_idle()  // This starts the line's minute again.
  read_piece(edit connection)
}

// A line that's too long will be refused whatever it holds, so the rest of it needn't take up
// memory. Returns true if the line has ended.
fn discard_some(socket: net.ConnId) -> Bool {
  var bytes = List<u8>()
  if Net.read(socket, edit bytes, protocol.max_line_size) is not :ok(_) {
    fail listener.EndReason.closed
  }

  bytes.has('\n')
}

// Calls `handle` with each whole line that reached the server before the connection was reset. The
// listener won't read any of those. Fails at one that's too long to hold.
pub fn each_leftover_line<E>(
  socket: net.ConnId,
  take buffered: List<u8>,
  handle: fn([u8]) fails E,
) {
  var lines = streams.LineReader.new_fail_fast(max_size_with_ending)
  loop {
    while lines.next_from_buffer(edit buffered, false) { handle(lines.line()) }
    if net.read_would_block(socket) { return }
    if Net.read(socket, edit buffered, protocol.max_line_size) is not :ok(_) { return }
  }
}
