// What the scripts use to fill the memory of a server that has a limit.
import exec
import io
import net
import tasks
import ./real_server { Client, final_status, start_server }

pub const services = 10

// Starts a server with no data but a ladder for each service.
pub fn start_afresh(port: net.Port, memory: Literal) -> exec.Child {
  if io.exists("data") { io.remove_tree("data") }
  server = start_server(port, memory: memory)
  var operator = Client(port)
  for service in 0..services { operator.check("LADDER s{service} 1h", "OK") }
  server
}

// Sends `count` alerts, from a monitor for each service. Returns the ids that were confirmed.
pub fn send_alerts(port: net.Port, count: Int, alert: concurrent fn(Int) -> Text) -> List<Text> {
  ids = tasks.map_index(services, service => {
    var monitor = Client(port), confirmed = List<Text>()
    for index in service..count by services {
      reply = monitor.ask(alert(index))
      if reply == "ERR unavailable" { continue }
      confirmed.push(reply.strip_prefix("OK ") else panic("an alert got {reply}"))
    }

    confirmed
  })

  ids.flat_map(each => each)
}

// A byte that isn't UTF-8 takes three in a message, so a message of 0xFF is the longest.
pub fn alert_line(index: Int, byte: u8) -> List<u8> {
  concat(["ALERT s{index % services} ", List.filled(4_000, byte)])
}

// Fills the memory of a server that has 64 MB or less.
pub fn fill_memory(edit monitor: Client) {
  for index in 0..9_990 {
    reply = monitor.ask(alert_line(index, if index < 9_500 { 'x' } else { 0xFF }))
    if reply == "ERR unavailable" { return }
    if not reply.starts_with("OK ") { panic("an alert got {reply}") }
  }

  panic("memory never filled")
}

// Gives the first page in tier 1's queue as many recipients as it remembers, with the longest
// names.
pub fn give_most_recipients(port: net.Port, id: Int) {
  for index in 0..1_000 {
    var pager = Client(port)
    pager.check("PAGER {"r{index}-".pad_end(64, 'n')} 1", "OK")
    _ = final_status(edit pager, "{id}")
    if not pager.ask("WAIT").starts_with("PAGE {id} ") { panic("page {id} wasn't delivered") }
  }
}

// Each new responder that's sent a page takes up memory for as long as the page is open.
pub fn take_pages_under_new_names(port: net.Port, crowd_size: Int) {
  for round in 0..1_000 {
    was_refused = tasks.map_index(crowd_size, index => {
      var pager = Client(port)
      pager.check("PAGER {"p{crowd_size}-{round}-{index}-".pad_end(64, 'n')} 1", "OK")
      loop {
        reply = pager.ask("WAIT\nLADDER db")  // The second line ends a WAIT that blocks.
        _ = pager.receive()
        if not reply.starts_with("PAGE ") { return reply == "ERR unavailable" }
      }
    })

    if was_refused.has(true) { return }
  }

  panic("the names never filled memory")
}

// flo holds page 1, and bo is waiting at tier 2. Whatever the other clients do, they have to stay.
pub unique type Bystanders { pub flo: Client, bo: Client }

pub fn Bystanders.new(port: net.Port) -> Bystanders {
  var flo = Client(port), bo = Client(port)
  flo.check("LADDER db 10m 1h", "OK")
  flo.check("PAGER flo 1", "OK")
  if flo.take_new_page("db") != "1" { panic("there were pages already") }
  bo.check("PAGER bo 2", "OK")
  bo.tell("WAIT\n")
  Bystanders { flo, bo }
}

pub fn Bystanders.check_heard(edit self) {
  @flo.check("ACK 1", "OK")
  @bo.check("STATUS 1", "NONE")
  if @bo.receive() != "OK acknowledged flo" { panic("the ACK was lost") }
}

pub fn check_queued(port: net.Port, ids: [Text]) {
  var monitor = Client(port)
  for id in ids {
    if not monitor.ask("STATUS {id}").starts_with("OK queued 1 ") { panic("page {id} was lost") }
  }
}
