// What the scripts use to open as many pages as the server will hold, and to answer them.
import net
import tasks
import ./real_server { Client, max_line_size }

pub const services = 10
pub const pages_per_service = 1_000

const pages = services * pages_per_service
const clients = 100

pub fn set_ladders(port: net.Port, timeouts: Str) {
  var operator = Client(port)
  for service in 0..services { operator.check("LADDER service-{service} {timeouts}", "OK") }
}

// Every alert is as long as it can be.
pub fn fill_the_board(port: net.Port) {
  tasks.each_index(clients, index => {
    var monitor = Client(port)
    alert = "ALERT service-{index % services} ".pad_end(max_line_size, 'x')
    for _ in 0..pages / clients {
      if not monitor.ask(alert).starts_with("OK ") { panic("an alert was refused") }
    }
  })
}

// Each acknowledgment succeeds only once, so together these show that every page was delivered at
// `tier`. What follows each page's service has to begin with `start`.
pub fn answer_every_page(port: net.Port, tier: Int, start: Str = "") {
  tasks.each_index(clients, index => {
    var pager = Client(port)
    pager.check("PAGER responder-{index} {tier}", "OK")
    for _ in 0..pages / clients {
      page = pager.ask("WAIT")
      words = page.words().list()
      ["PAGE", id, sent_tier, _, _, ..] = words else panic("WAIT got {page}")
      if sent_tier != "{tier}" or not words[5..].join(" ").starts_with(start) {
        panic("WAIT got {page}")
      }

      pager.check("ACK {id}", "OK")
    }
  })
}
