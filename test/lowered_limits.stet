// Starts the built server in less and less memory, until its data takes up nearly 90%. It may turn
// pagers away, but it has to keep those that it lets in, whatever batches they send.
import random
import settings
import ./batches { prepare_large_answers, repeat_each_kind, send_drawn_batch }
import ./filling { fill_memory, start_afresh }
import ./real_server { Client, connect_until_busy, start_server, stop_server }

// Each has the number of pagers that have to fit. The first is a third above what the data takes.
const limits: List<(Literal, Int)> = [("30M", 28), ("29M", 20), ("28M", 0), ("27M", 0), ("26M", 0)]

fn main() {
  port = settings.port("PORT") else panic("PORT isn't set")
  first = start_afresh(port, "32M")
  var ann = Client(port), rng = random.new(2)
  ann.check("PAGER ann 1", "OK")
  _ = ann.take_new_page("s0")
  prepare_large_answers(port, edit ann)
  fill_memory(edit ann)
  stop_server(first)

  for (memory, min_pagers) in limits {
    server = start_server(port, memory: memory)
    var pagers = connect_until_busy(port, tier: 3)
    Log.line("{pagers.size} pagers fitted in {memory}")
    if pagers.size < min_pagers { panic("too few pagers fitted") }
    repeat_each_kind(edit pagers)
    for _ in 0..3 { send_drawn_batch(edit pagers, edit rng) }
    stop_server(server)
  }
}
