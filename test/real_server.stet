// What the scripts use to start the built server, and to call it over real sockets.
import exec
import net
import tasks
import unix
import server/listener

pub const max_line_size = 4_096

// A reply to TROUBLES is the longest.
const max_reply_size = 200_000

pub unique type Client { socket: net.Conn, lines: listener.Connection }

pub fn Client.new(port: net.Port) -> Client {
  socket = net.connect("127.0.0.1", port)
  Client { lines: listener.wrap_outgoing(socket.id(), 60s), socket }
}

pub fn Client.ask(edit self, request: [u8]) -> Text {
  @lines.send(concat([request, "\n"]))
  @receive()
}

pub fn Client.receive(edit self) -> Text { @lines.read_line(max_reply_size).utf8_lossy() }

// Sends exactly `text`, and reads no reply.
pub fn Client.tell(self, text: [u8]) { @socket.add(text) }

// Sends exactly `text`, and meanwhile reads a reply for each whole line. `is_right` is given the
// line's index and its reply. The sending stalls for 2 s after `stall_at` bytes.
pub fn Client.check_batch(
  edit self,
  text: [u8],
  stall_at: Size? = none,
  is_right: fn(Int, Str) -> Bool,
) {
  _ = tasks.all(
    () => {
      for index in 0..text.count(byte => byte == '\n') {
        began = Clock.monotonic()
        line = @lines.read_line(max_reply_size) catch e { panic("dropped at line {index}: {e}") }
        reply = line.utf8_lossy()
        if not is_right(index, reply) { panic("line {index} got {reply.first_bytes(80)}") }
        if Clock.monotonic() - began > 10s { panic("the reply to line {index} was late") }
      }
    },
    () => {
      at = stall_at else return @socket.add(text)
      @socket.add(text[..at])
      _ = tasks.sleep(2s)
      @socket.add(text[at..])
    },
  )
}

pub fn Client.check(edit self, request: Str, expected: Str) {
  reply = @ask(request)
  if reply != expected {
    panic("{request.first_bytes(40)} got {reply.first_bytes(80)}")
  }
}

// Panics unless the server closes the connection with nothing more to say.
pub fn Client.check_closed(edit self) {
  line = @lines.read_line(max_line_size) catch :closed { return }
  panic("got {line.utf8_lossy()} in place of a close")
}

// Closes just the sending side.
pub fn Client.stop_sending(self) { Net.shutdown(@socket) }

// Opens a page, has this pager take it, and returns its id.
pub fn Client.take_new_page(edit self, service: Str) -> Text {
  opened = @ask("ALERT {service} down")
  id = opened.strip_prefix("OK ") else panic("ALERT got {opened}")
  if not @ask("WAIT").starts_with("PAGE {id} ") { panic("page {id} wasn't delivered") }
  id
}

// Asks again and again, until the server has caught up. Returns the reply that showed it.
pub fn ask_until<E>(
  patience: Duration,
  ask: fn() -> Text fails E,
  is_ready: fn(Str) -> Bool,
) -> Text {
  deadline = Clock.monotonic() + patience
  loop {
    reply = ask()
    if is_ready(reply) { return reply }
    if Clock.monotonic() >= deadline { panic("the reply was still {reply.first_bytes(80)}") }
    _ = tasks.sleep(10ms)
  }
}

// Returns the page's status, once the server has finished with the pager that held it.
pub fn final_status(edit monitor: Client, id: Str) -> Text {
  ask_until(
    30s,
    () => monitor.ask("STATUS {id}"),
    status => not status.starts_with("OK delivered "),
  )
}

// Connects pagers one at a time, and returns those that fitted. The others stay meanwhile.
pub fn connect_pagers(port: net.Port, count: Int, tier: Int) -> List<Client> {
  var pagers = List<Client>(), refused = List<Client>()
  for index in 0..count {
    var client = Client(port)
    match client.ask("PAGER p{index} {tier}") {
      "OK" => pagers.push(client)
      "ERR busy" => refused.push(client)
      reply => panic("PAGER got {reply}")
    }
  }

  pagers
}

// Connects pagers until one is refused.
pub fn connect_until_busy(port: net.Port, tier: Int) -> List<Client> {
  var pagers = List<Client>()
  loop {
    var client = Client(port)
    match client.ask("PAGER p{pagers.size} {tier}") {
      "OK" => pagers.push(client)
      "ERR busy" => return pagers
      reply => panic("PAGER got {reply}")
    }
  }
}

// `memory` is a limit such as "64M".
pub fn start_server(
  port: net.Port,
  limits: List<exec.ResourceLimit> = [],
  memory: Literal? = none,
) -> exec.Child {
  program = Env.get("PROGRAM") else panic("PROGRAM isn't set")
  command = exec.any_program(program, ["--listen", "127.0.0.1:{port}"])
  var start = exec.Start { output: :pipe, error: :inherit, limits }
  if memory is some(size) {
    start.settings.push(exec.EnvVar { name: "STET_MEMORY", value: "{size}" })
  }

  :started(server) = exec.start(command, start) else panic("the server didn't start")
  if Exec.stream(server, :output)?.next() is none { panic("the server didn't start") }
  server
}

pub fn send_signal(server: exec.Child, signal: unix.SignalKind) {
  if Exec.signal(server, signal, false) is not :done { panic("the server didn't get a signal") }
}

pub fn stop_server(server: exec.Child) {
  if exec.stop(server, :term, 30s) is not :exited(0) { panic("the server didn't stop cleanly") }
}
