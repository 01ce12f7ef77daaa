// Tries the built server with as many raised pages and quiet troubles as ten services can have,
// with the longest keys and messages, and a real kill.
import exec
import net
import settings
import tasks
import ./full_board { answer_every_page, pages_per_service, services, set_ladders }
import ./real_server { Client, max_line_size, start_server, stop_server }

const batch_size = pages_per_service

fn key(number: Int) -> Text { "key-{number}-".pad_end(64, 'k') }

fn raise_line(service: Int, number: Int) -> Text {
  "RAISE service-{service} {key(number)} ".pad_end(max_line_size, 'x')
}

// Raises 1,000 troubles in each service, and returns each service's ids.
fn raise_batch(port: net.Port, first: Int) -> List<List<Text>> {
  tasks.map_index(services, service => {
    var monitor = Client(port), ids = List<Text>()
    for number in first..first + batch_size {
      reply = monitor.ask(raise_line(service, number))
      ids.push(reply.strip_prefix("OK ") else panic("RAISE got {reply}"))
    }

    ids
  })
}

fn listing(ids: [Text], first: Int, state: Str) -> Text {
  var text = ""
  for index, id in ids { text.add(" {key(first + index)} {id} {state}") }
  text
}

fn main() {
  port = settings.port("PORT") else panic("PORT isn't set")
  first = start_server(port)
  set_ladders(port, "1h")

  quiet = raise_batch(port, 0)
  answer_every_page(port, tier: 1, start: "raised ")
  raised = raise_batch(port, batch_size)
  _ = exec.stop(first, :kill, 10s)

  // The board is full, and none of these needs a new page.
  second = start_server(port)
  if raise_batch(port, 0) != quiet or raise_batch(port, batch_size) != raised {
    panic("a repeat got another id")
  }

  tasks.each_index(services, service => {
    var monitor = Client(port)
    monitor.check(raise_line(service, 2 * batch_size), "ERR too_many_pages")
    monitor.check(
      "TROUBLES service-{service}",
      "OK" + listing(quiet[service], 0, "quiet") + listing(raised[service], batch_size, "paging"),
    )
  })

  // Each of these forgets one of the first batch.
  answer_every_page(port, tier: 1, start: "raised ")
  var monitor = Client(port)
  for service in 0..services {
    monitor.check(
      "TROUBLES service-{service}",
      "OK" + listing(raised[service], batch_size, "quiet"),
    )
  }

  stop_server(second)
}
