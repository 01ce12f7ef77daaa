// Has pagers hang up on the built server straight after an ACK. On a real socket, closing with a
// reply unread resets the connection, and the server's next write fails.
import net
import settings
import tasks
import ./real_server { Client, final_status, max_line_size, start_server, stop_server }

const pages_per_pager = 3

// Takes some pages, and sends an ACK for each after `before`, without reading any more replies.
fn answer_and_hang_up(port: net.Port, before: Str, pause: Duration) -> List<Text> {
  var pager = Client(port)
  pager.check("PAGER ann 1", "OK")
  var ids = List<Text>()
  for _ in 0..pages_per_pager { ids.push(pager.take_new_page("db")) }

  pager.tell("STATUS 1\n")  // This reply is left unread.
  _ = tasks.sleep(5ms)
  for id in ids {
    pager.tell(before)
    if pause > 0s { _ = tasks.sleep(pause) }
    pager.tell("ACK {id}\n")
  }

  ids
}

// Takes a page, and sends its ACK between `before` and `after`, padded to `size` bytes.
fn answer_oddly_and_hang_up(port: net.Port, before: Str, size: Size, after: Str) -> Text {
  var pager = Client(port)
  pager.check("PAGER ann 1", "OK")
  id = pager.take_new_page("db")

  pager.tell("STATUS 1\n")
  _ = tasks.sleep(5ms)
  pager.tell("LADDER web 1h\nWAIT\n{before}{"ACK {id}".pad_end(size)}{after}")
  id
}

fn main() {
  port = settings.port("PORT") else panic("PORT isn't set")
  server = start_server(port)
  var monitor = Client(port)
  monitor.check("LADDER db 1h", "OK")

  for _ in 0..10 {
    for before in ["", "WAIT\n", "WAIT\nWAIT\n", "LADDER web 1h\nWAIT\n", "WAIT\n "] {
      for pause in [0s, 2ms] {
        for id in answer_and_hang_up(port, before, pause) {
          status = final_status(edit monitor, id)
          if status != "OK acknowledged ann" { panic("the ACK of page {id} was lost") }
        }
      }
    }
  }

  for ending in ["\n", "\r\n"] {
    id = answer_oddly_and_hang_up(port, "", max_line_size, ending)
    if final_status(edit monitor, id) != "OK acknowledged ann" { panic("a long ACK was lost") }
  }

  // These ACKs follow a bad line, are too long or never end, so they mustn't count.
  monitor.check("PAGER bo 1", "OK")
  for (before, size, after) in [
    ("HELLO\n", 0, "\n"),
    (" ".repeat(max_line_size), 0, "\n"),
    ("", max_line_size + 1, "\n"),
    ("", 0, ""),
  ] {
    id = answer_oddly_and_hang_up(port, before, size, after)
    if not final_status(edit monitor, id).starts_with("OK queued ") { panic("page {id} was lost") }
    if not monitor.ask("WAIT").starts_with("PAGE {id} ") { panic("page {id} wasn't offered again") }
  }

  stop_server(server)
}
