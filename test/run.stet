// Tries the built server with real sockets, a real clock and a real kill, and as many of the
// longest alerts as it will hold.
import exec
import net
import settings
import tasks
import ./real_server { Client, max_line_size, start_server }

const services = 10
const pages_per_service = 1_000
const pages = services * pages_per_service
const clients = 100

fn escalate_one_page(port: net.Port) {
  var boss = Client(port)
  boss.check("LADDER web 1s 1h", "OK")
  boss.check("PAGER boss 2", "OK")

  began = Clock.monotonic()
  boss.check("ALERT web down", "OK 1")
  if not boss.ask("WAIT").starts_with("PAGE 1 2 ") { panic("the page didn't escalate") }
  if Clock.monotonic() - began < 1s { panic("the page escalated early") }
  boss.check("ACK 1", "OK")
}

fn fill_the_board(port: net.Port) {
  var operator = Client(port)
  for service in 0..services { operator.check("LADDER service-{service} 1h", "OK") }

  tasks.each_index(clients, index => {
    var monitor = Client(port)
    alert = "ALERT service-{index % services} ".pad_end(max_line_size, 'x')
    for _ in 0..pages / clients {
      if not monitor.ask(alert).starts_with("OK ") { panic("an alert was refused") }
    }
  })

  var latecomer = Client(port)
  latecomer.check("ALERT web one more", "ERR too_many_pages")
}

// Each acknowledgment succeeds only once, so together these show that every page was delivered.
fn answer_every_page(port: net.Port) {
  tasks.each_index(clients, index => {
    var pager = Client(port)
    pager.check("PAGER responder-{index} 1", "OK")
    for _ in 0..pages / clients {
      page = pager.ask("WAIT")
      ["PAGE", id, ..] = page.words().list() else panic("WAIT got {page}")
      pager.check("ACK {id}", "OK")
    }
  })

  var pager = Client(port)
  pager.check("PAGER ann 1", "OK")
  pager.check("WAIT 1s", "NONE")
  pager.check("ACK 1", "ERR already_acknowledged boss")
}

fn main() {
  port = settings.port("PORT") else panic("PORT isn't set")
  first = start_server(port)
  escalate_one_page(port)
  fill_the_board(port)
  _ = exec.stop(first, :kill, 10s)

  second = start_server(port)
  answer_every_page(port)
  if exec.stop(second, :term, 30s) is not :exited(0) { panic("the server didn't stop cleanly") }
}
