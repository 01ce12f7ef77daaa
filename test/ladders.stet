// Tries the built server with a full board of repeating pages, whose ladders are replaced by the
// tallest that there can be, just before a real kill.
import exec
import net
import settings
import tasks
import ./real_server { Client, max_line_size, start_server }

const services = 10
const pages = 10_000
const clients = 100

fn fill_the_board(port: net.Port) {
  tasks.each_index(clients, index => {
    var monitor = Client(port)
    alert = "ALERT service-{index % services} ".pad_end(max_line_size, 'x')
    for _ in 0..pages / clients {
      if not monitor.ask(alert).starts_with("OK ") { panic("an alert was refused") }
    }
  })
}

// Each acknowledgment succeeds only once, so together these show that every page reached tier 2.
fn answer_every_page(port: net.Port) {
  tasks.each_index(clients, index => {
    var pager = Client(port)
    pager.check("PAGER responder-{index} 2", "OK")
    for _ in 0..pages / clients {
      page = pager.ask("WAIT")
      ["PAGE", id, "2", ..] = page.words().list() else panic("WAIT got {page}")
      pager.check("ACK {id}", "OK")
    }
  })
}

fn set_ladders(port: net.Port, timeouts: Str) {
  var operator = Client(port)
  for service in 0..services { operator.check("LADDER service-{service} {timeouts}", "OK") }
}

fn main() {
  port = settings.port("PORT") else panic("PORT isn't set")
  first = start_server(port)
  set_ladders(port, "2s")
  fill_the_board(port)
  set_ladders(port, "1h ".repeat(32))
  _ = exec.stop(first, :kill, 10s)

  second = start_server(port)
  answer_every_page(port)
  if exec.stop(second, :term, 30s) is not :exited(0) { panic("the server didn't stop cleanly") }
}
