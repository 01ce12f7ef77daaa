// What the scripts use to fill the memory of a server that has a limit.
import exec
import io
import net
import tasks
import ./real_server { Client, start_server }

pub const services = 10

// Starts a server with no data but a ladder for each service.
pub fn start_afresh(port: net.Port, memory: Literal) -> exec.Child {
  if io.exists("data") { io.remove_tree("data") }
  server = start_server(port, memory: memory)
  var operator = Client(port)
  for service in 0..services { operator.check("LADDER s{service} 1h", "OK") }
  server
}

// Sends `count` alerts, from a monitor for each service. Returns the ids that were confirmed.
pub fn send_alerts(port: net.Port, count: Int, alert: concurrent fn(Int) -> Text) -> List<Text> {
  ids = tasks.map_index(services, service => {
    var monitor = Client(port), confirmed = List<Text>()
    for index in service..count by services {
      reply = monitor.ask(alert(index))
      if reply == "ERR unavailable" { continue }
      confirmed.push(reply.strip_prefix("OK ") else panic("an alert got {reply}"))
    }

    confirmed
  })

  ids.flat_map(each => each)
}

pub fn check_queued(port: net.Port, ids: [Text]) {
  var monitor = Client(port)
  for id in ids {
    if not monitor.ask("STATUS {id}").starts_with("OK queued 1 ") { panic("page {id} was lost") }
  }
}
