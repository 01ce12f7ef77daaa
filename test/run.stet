// Tries the built server with real sockets, a real clock and a real kill, and as many of the
// longest alerts as it will hold.
import exec
import net
import settings
import ./full_board { answer_every_page, fill_the_board, set_ladders }
import ./real_server { Client, start_server, stop_server }

fn escalate_one_page(port: net.Port) {
  var boss = Client(port)
  boss.check("LADDER web 1s 1h", "OK")
  boss.check("PAGER boss 2", "OK")

  began = Clock.monotonic()
  boss.check("ALERT web down", "OK 1")
  if not boss.ask("WAIT").starts_with("PAGE 1 2 ") { panic("the page didn't escalate") }
  if Clock.monotonic() - began < 1s { panic("the page escalated early") }
  boss.check("ACK 1", "OK")
}

fn main() {
  port = settings.port("PORT") else panic("PORT isn't set")
  first = start_server(port)
  escalate_one_page(port)
  set_ladders(port, "1h")
  fill_the_board(port)
  var latecomer = Client(port)
  latecomer.check("ALERT web one more", "ERR too_many_pages")
  _ = exec.stop(first, :kill, 10s)

  second = start_server(port)
  answer_every_page(port, tier: 1)
  var pager = Client(port)
  pager.check("PAGER ann 1", "OK")
  pager.check("WAIT 1s", "NONE")
  pager.check("ACK 1", "ERR already_acknowledged boss")
  stop_server(second)
}
