// Tries the built server with a full board of repeating pages, whose ladders are replaced by the
// tallest that there can be, just before a real kill.
import exec
import settings
import ./full_board { answer_every_page, fill_the_board, set_ladders }
import ./real_server { start_server, stop_server }

fn main() {
  port = settings.port("PORT") else panic("PORT isn't set")
  first = start_server(port)
  set_ladders(port, "2s")
  fill_the_board(port)
  set_ladders(port, "1h ".repeat(32))
  _ = exec.stop(first, :kill, 10s)

  second = start_server(port)
  answer_every_page(port, tier: 2)
  stop_server(second)
}
