// Has every pager that fits send long batches of WAITs at once, when the built server's memory is
// full.
import settings
import tasks
import ./filling { fill_memory, start_afresh }
import ./real_server { Client, connect_until_busy, stop_server }

// Each pager sends `waits` WAITs and then a STATUS, `rounds` times over.
fn send_together(edit pagers: [Client], waits: Int, rounds: Int) {
  batch = ("WAIT\n".repeat(waits) + "STATUS 1\n").repeat(rounds)
  tasks.each(edit pagers, (_, pager) => {
    pager.check_batch(batch, (index, reply) => {
      reply == (if index % (waits + 1) < waits { "NONE" } else { "OK acknowledged ann" })
    })
  })
}

fn main() {
  port = settings.port("PORT") else panic("PORT isn't set")
  server = start_afresh(port, "32M")
  var ann = Client(port), flo = Client(port)
  ann.check("LADDER few 1h", "OK")
  ann.check("PAGER ann 1", "OK")
  ann.check("ACK {ann.take_new_page("few")}", "OK")
  ann.check("RAISE few k1", "OK 2")
  flo.check("PAGER flo 1", "OK")
  fill_memory(edit ann)

  page = flo.ask("WAIT 1s")
  if page.words().list() is not ["PAGE", "2", "1", _, "few", "raised", "k1"] { panic("got {page}") }

  var pagers = connect_until_busy(port, tier: 9)
  if pagers.size < 30 { panic("only {pagers.size} pagers fitted") }
  send_together(edit pagers, waits: 11_000, rounds: 1)
  send_together(edit pagers, waits: 20_000, rounds: 1)
  send_together(edit pagers, waits: 1, rounds: 15_000)

  status = flo.ask("STATUS 2")
  if status.words().list() is not ["OK", "delivered", "1", _, "flo"] { panic("got {status}") }
  flo.check("ACK 2", "OK")
  stop_server(server)
}
