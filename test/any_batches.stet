// Draws batches of every kind of request, and has every pager that fits send one at once, when the
// built server's memory is full. It has to answer them all, and keep every pager.
import net
import random
import settings
import ./batches { prepare_large_answers, repeat_each_kind, send_drawn_batch }
import ./filling { Bystanders, fill_memory, start_afresh }
import ./real_server { Client, connect_until_busy, stop_server }

const limits: List<Literal> = ["24M", "64M"]
const rounds = 8

fn try_batches(port: net.Port, memory: Literal, edit rng: random.Rng) {
  server = start_afresh(port, memory)
  var bystanders = Bystanders(port)
  prepare_large_answers(port, edit bystanders.flo)
  fill_memory(edit bystanders.flo)

  var pagers = connect_until_busy(port, tier: 1)
  if pagers.size < 20 { panic("only {pagers.size} pagers fitted") }
  repeat_each_kind(edit pagers)
  for round in 0..rounds {
    Log.line("trying round {round} in {memory}")
    send_drawn_batch(edit pagers, edit rng)
  }

  bystanders.check_heard()
  stop_server(server)
}

fn main() {
  port = settings.port("PORT") else panic("PORT isn't set")
  var rng = random.new(1)
  for memory in limits { try_batches(port, memory, edit rng) }
}
