// Fills the built server with connections, which a scene has no limit on.
import exec
import net
import settings
import tasks
import ./real_server { Client, start_server }

// The server works out how many connections fit from how many files it may open.
const max_files = 256

// Connects pagers until one is turned away, and returns the others.
fn fill_with_pagers(port: net.Port) -> List<Client> {
  var pagers = List<Client>()
  for index in 0..max_files {
    var pager = Client(port)
    reply = pager.ask("PAGER responder-{index} 1")
    if reply == "ERR busy" { return pagers }
    if reply != "OK" { panic("PAGER got {reply}") }
    pagers.push(pager)
  }

  panic("the server was never busy")
}

// The server takes a moment to notice that a connection has closed.
fn ask_once_there_is_room(port: net.Port, request: Str) -> Text {
  for _ in 0..100 {
    var client = Client(port)
    reply = client.ask(request)
    if reply != "ERR busy" { return reply }
    _ = tasks.sleep(100ms)
  }

  panic("the server stayed busy")
}

fn main() {
  port = settings.port("PORT") else panic("PORT isn't set")
  server =
    start_server(port, [exec.ResourceLimit { resource: :files, soft: max_files, hard: max_files }])
  var monitor = Client(port)
  monitor.check("LADDER db 1h", "OK")

  var pagers = fill_with_pagers(port)
  if pagers.size < max_files / 2 { panic("only {pagers.size} pagers fitted") }

  // A listener may evict a client that's been silent for 5 s, but a pager has to keep its place.
  _ = tasks.sleep(6s)
  var latecomer = Client(port)
  latecomer.check("ALERT db refused", "ERR busy")
  latecomer.check_closed()
  for edit pager in pagers { pager.check("STATUS 1", "ERR unknown_page") }

  // Those that are connected carry on.
  monitor.check("ALERT db down", "OK 1")
  if not pagers[0].ask("WAIT").starts_with("PAGE 1 1 ") { panic("the page wasn't delivered") }

  // A pager that closes its sending side has disconnected, which frees its page and its place.
  pagers[0].stop_sending()
  pagers[0].check_closed()
  if not pagers[1].ask("WAIT").starts_with("PAGE 1 1 ") { panic("the page wasn't offered again") }
  if ask_once_there_is_room(port, "ALERT db again") != "OK 2" { panic("an alert was refused") }

  if exec.stop(server, :term, 30s) is not :exited(0) { panic("the server didn't stop cleanly") }
}
