// Draws batches of every kind of request, and has every pager that fits send one at once, when the
// built server's memory is full. Each pager has to get a reply to each line, in order, and stay.
import net
import random
import settings
import tasks
import ./filling { Bystanders, alert_line, fill_memory, start_afresh }
import ./real_server { Client, connect_pagers, max_line_size, stop_server }

const limits: List<Literal> = ["24M", "64M"]
const rounds = 8
const max_batch_lines = 1_500
const max_batch_size = 300_000

// A request, and what its reply may begin with.
data Exchange { request: List<u8>, replies: List<Text> }

fn Exchange.new(request: [u8], replies: List<Text>) -> Exchange { Exchange { request, replies } }

fn draw_exchange(edit rng: random.Rng) -> Exchange {
  refused = "ERR unavailable"
  match rng.below(14) {
    0 => Exchange(alert_line(0, 0xFF), ["OK ", refused])
    1 => Exchange("RAISE s0 key " + "x".repeat(4_000), ["OK ", refused])
    2 => Exchange("CLEAR s0 " + "k".repeat(64), ["OK"])
    3 => Exchange("LADDER tall" + " 1h1m1s".repeat(32), ["OK", refused])
    4 => Exchange("LADDER tall", ["OK" + " 1h1m1s".repeat(32)])
    5 => Exchange("QUIET s0 1h", ["OK", refused])
    6 => Exchange("QUIET s0", ["OK 1h0m0s"])
    7 => Exchange("TROUBLES tall", ["OK key-0-"])
    8 => Exchange("STATUS 2", ["OK queued 1 ", "OK delivered 1 "])
    9 => Exchange("ACK 1", ["ERR not_received"])
    10 => Exchange("PAGER ann 1", ["ERR already_a_pager"])
    else => Exchange("WAIT", ["PAGE ", "NONE"])
  }
}

// A batch repeats a few requests, so that the whole crowd does much the same. Some are padded.
fn draw_batch(edit rng: random.Rng) -> List<Exchange> {
  var kinds = List<Exchange>()
  for _ in 0..rng.between(1, 5) {
    var kind = draw_exchange(edit rng)
    size = [0, 0, rng.below(max_line_size), max_line_size][rng.below(4)]
    kind.request.grow_to(size, ' ')
    kind.request.extend(if rng.chance(0.5) { "\n" } else { "\r\n" })
    kinds.push(kind)
  }

  var batch = List<Exchange>(), batch_size = 0
  while batch.size < max_batch_lines and batch_size < max_batch_size {
    exchange = kinds[rng.below(kinds.size)]
    batch_size += exchange.request.size
    batch.push(exchange)
  }

  batch.push(Exchange("LADDER s0\n", ["OK 1h0m0s"]))  // This ends any WAIT.
  batch
}

fn send_together(edit pagers: [Client], edit rng: random.Rng) {
  batch = draw_batch(edit rng)
  text = batch.flat_map(exchange => exchange.request)
  stall_at: Size? = if rng.chance(0.5) { rng.below(text.size) } else { none }
  tasks.each(edit pagers, (_, pager) => {
    pager.check_batch(text, stall_at, (index, reply) => {
      batch[index].replies.any(start => reply.starts_with(start))
    })
  })
}

// Makes each reply as long as it can be when memory is short, starting with page 2's.
fn prepare_long_replies(edit monitor: Client) {
  for index in 0..500 {
    if monitor.ask(alert_line(index, 0xFF)) != "OK {index + 2}" { panic("an alert was refused") }
  }

  monitor.check("LADDER tall" + " 1h1m1s".repeat(32), "OK")
  for index in 0..32 {
    monitor.check("RAISE tall {"key-{index}-".pad_end(64, 'k')}", "OK {index + 502}")
  }
}

fn try_batches(port: net.Port, memory: Literal, edit rng: random.Rng) {
  server = start_afresh(port, memory)
  var bystanders = Bystanders(port)
  prepare_long_replies(edit bystanders.flo)
  fill_memory(edit bystanders.flo)

  var pagers = connect_pagers(port, 300, tier: 1)
  if pagers.size < 20 { panic("only {pagers.size} pagers fitted") }
  for round in 0..rounds {
    Log.line("trying round {round} in {memory}")
    send_together(edit pagers, edit rng)
  }

  bystanders.check_heard()
  stop_server(server)
}

fn main() {
  port = settings.port("PORT") else panic("PORT isn't set")
  var rng = random.new(1)
  for memory in limits { try_batches(port, memory, edit rng) }
}
