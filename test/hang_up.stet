// Has pagers hang up on the built server straight after an ACK. On a real socket, closing with a
// reply unread resets the connection, and the server's next write fails.
import exec
import net
import settings
import tasks
import ./real_server { Client, start_server }

const pages_per_pager = 3

// Takes some pages, and sends an ACK for each after `before`, without reading any more replies.
fn answer_and_hang_up(port: net.Port, before: Str, pause: Duration) -> List<Text> {
  var pager = Client(port)
  pager.check("PAGER ann 1", "OK")
  var ids = List<Text>()
  for _ in 0..pages_per_pager {
    opened = pager.ask("ALERT db down")
    id = opened.strip_prefix("OK ") else panic("ALERT got {opened}")
    if not pager.ask("WAIT").starts_with("PAGE {id} ") { panic("page {id} wasn't delivered") }
    ids.push(id)
  }

  pager.tell("STATUS 1\n")  // This reply is left unread.
  _ = tasks.sleep(5ms)
  for id in ids {
    pager.tell(before)
    if pause > 0s { _ = tasks.sleep(pause) }
    pager.tell("ACK {id}\n")
  }

  ids
}

fn check_acknowledged(edit monitor: Client, id: Str) {
  for _ in 0..500 {
    if monitor.ask("STATUS {id}") == "OK acknowledged ann" { return }
    _ = tasks.sleep(10ms)
  }

  panic("the ACK of page {id} was lost")
}

fn main() {
  port = settings.port("PORT") else panic("PORT isn't set")
  server = start_server(port)
  var monitor = Client(port)
  monitor.check("LADDER db 1h", "OK")

  for _ in 0..10 {
    for before in ["", "WAIT\n", "WAIT\nWAIT\n", "LADDER web 1h\nWAIT\n", "WAIT\n "] {
      for pause in [0s, 2ms] {
        for id in answer_and_hang_up(port, before, pause) { check_acknowledged(edit monitor, id) }
      }
    }
  }

  if exec.stop(server, :term, 30s) is not :exited(0) { panic("the server didn't stop cleanly") }
}
