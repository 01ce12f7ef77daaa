// Fills the built server with connections, which a scene has no limit on.
import exec
import net
import settings
import tasks
import ./real_server { Client, ask_until, connect_pagers, start_server, stop_server }

// The server works out how many connections fit from how many files it may open.
const max_files = 256

fn alert_as_newcomer(port: net.Port) -> Text {
  var client = Client(port)
  client.ask("ALERT db again")
}

fn main() {
  port = settings.port("PORT") else panic("PORT isn't set")
  server =
    start_server(port, [exec.ResourceLimit { resource: :files, soft: max_files, hard: max_files }])
  var monitor = Client(port)
  monitor.check("LADDER db 1h", "OK")

  var pagers = connect_pagers(port, max_files, tier: 1)
  if not (max_files / 2 <= pagers.size < max_files) { panic("{pagers.size} pagers fitted") }

  // A listener may evict a client that's been silent for 5 s, but a pager has to keep its place.
  _ = tasks.sleep(6s)
  var latecomer = Client(port)
  latecomer.check("ALERT db refused", "ERR busy")
  latecomer.check_closed()
  for edit pager in pagers { pager.check("STATUS 1", "ERR unknown_page") }

  // Those that are connected carry on.
  monitor.check("ALERT db down", "OK 1")
  if not pagers[0].ask("WAIT").starts_with("PAGE 1 1 ") { panic("the page wasn't delivered") }

  // A pager that closes its sending side has disconnected, which frees its page and its place.
  pagers[0].stop_sending()
  pagers[0].check_closed()
  if not pagers[1].ask("WAIT").starts_with("PAGE 1 1 ") { panic("the page wasn't offered again") }

  // The server takes a moment to notice that a connection has closed.
  opened = ask_until(10s, () => alert_as_newcomer(port), reply => reply != "ERR busy")
  if opened != "OK 2" { panic("an alert was refused") }

  stop_server(server)
}
