// Has a monitor hang up on the built server with its replies unread. A scene can't show this, since
// a simulated reset loses the bytes that had arrived.
import net
import settings
import tasks
import ./real_server { Client, ask_until, start_server, stop_server }

fn alert_and_hang_up(port: net.Port) {
  alert = "ALERT big " + "x".repeat(100) + "\n"
  var monitor = Client(port)
  monitor.tell(alert)
  _ = tasks.sleep(100ms)  // Its reply arrives, so the close is a reset.
  monitor.tell(alert.repeat(199) + "LADDER new 1h\nRAISE new a\nRAISE new b\nCLEAR new a\n")
}

fn main() {
  port = settings.port("PORT") else panic("PORT isn't set")
  server = start_server(port)
  var flo = Client(port)
  flo.check("LADDER big 1h", "OK")
  flo.check("PAGER flo 1", "OK")

  alert_and_hang_up(port)
  _ = ask_until(10s, () => flo.ask("TROUBLES new"), reply => reply == "OK b 202 paging")
  for id in 1..=202 {
    if not flo.ask("WAIT").starts_with("PAGE {id} ") { panic("page {id} wasn't delivered") }
    flo.check("ACK {id}", "OK")
  }

  stop_server(server)
}
