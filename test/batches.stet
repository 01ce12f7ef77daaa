// What the scripts use to draw batches of every kind of request, and have a crowd send them.
import random
import tasks
import ./filling { alert_line }
import ./real_server { Client, max_line_size }

const max_batch_lines = 1_500
const max_batch_size = 300_000

// A request, and what its reply may begin with.
data Exchange { request: List<u8>, replies: List<Text> }

fn Exchange.new(request: [u8], replies: List<Text>) -> Exchange { Exchange { request, replies } }

fn draw_exchange(edit rng: random.Rng) -> Exchange {
  refused = "ERR unavailable"
  match rng.below(14) {
    0 => Exchange(alert_line(0, 0xFF), ["OK ", refused])
    1 => Exchange("RAISE s0 key " + "x".repeat(4_000), ["OK ", refused])
    2 => Exchange("CLEAR s0 " + "k".repeat(64), ["OK"])
    3 => Exchange("LADDER tall" + " 1h1m1s".repeat(32), ["OK", refused])
    4 => Exchange("LADDER tall", ["OK" + " 1h1m1s".repeat(32)])
    5 => Exchange("QUIET s0 1h", ["OK", refused])
    6 => Exchange("QUIET s0", ["OK 1h0m0s"])
    7 => Exchange("TROUBLES tall", ["OK key-0-"])
    8 => Exchange("STATUS 2", ["OK queued 1 ", "OK delivered 1 "])
    9 => Exchange("ACK 1", ["ERR not_received"])
    10 => Exchange("PAGER ann 1", ["ERR already_a_pager"])
    else => Exchange("WAIT", ["PAGE ", "NONE"])
  }
}

// A batch repeats a few requests, so that the whole crowd does much the same. Some are padded.
fn draw_batch(edit rng: random.Rng) -> List<Exchange> {
  var kinds = List<Exchange>()
  for _ in 0..rng.between(1, 5) {
    var kind = draw_exchange(edit rng)
    size = [0, 0, rng.below(max_line_size), max_line_size][rng.below(4)]
    kind.request.grow_to(size, ' ')
    kind.request.extend(if rng.chance(0.5) { "\n" } else { "\r\n" })
    kinds.push(kind)
  }

  var batch = List<Exchange>(), batch_size = 0
  while batch.size < max_batch_lines and batch_size < max_batch_size {
    exchange = kinds[rng.below(kinds.size)]
    batch_size += exchange.request.size
    batch.push(exchange)
  }

  batch.push(Exchange("LADDER s0\n", ["OK 1h0m0s"]))  // This ends any WAIT.
  batch
}

// Each pager has to get a reply to each line, in order.
pub fn send_together(edit pagers: [Client], edit rng: random.Rng) {
  batch = draw_batch(edit rng)
  text = batch.flat_map(exchange => exchange.request)
  stall_at: Size? = if rng.chance(0.5) { rng.below(text.size) } else { none }
  tasks.each(edit pagers, (_, pager) => {
    pager.check_batch(text, stall_at, (index, reply) => {
      batch[index].replies.any(start => reply.starts_with(start))
    })
  })
}

pub fn repeat_together(edit pagers: [Client], request: Str, expected: Str) {
  batch = "{request}\n".repeat(1_000)
  tasks.each(edit pagers, (_, pager) => {
    pager.check_batch(batch, (_, reply) => reply.starts_with(expected))
  })
}

// Makes each reply as long as it can be when memory is short, starting with page 2's.
pub fn prepare_long_replies(edit monitor: Client) {
  for index in 0..500 {
    if monitor.ask(alert_line(index, 0xFF)) != "OK {index + 2}" { panic("an alert was refused") }
  }

  monitor.check("LADDER tall" + " 1h1m1s".repeat(32), "OK")
  for index in 0..32 {
    monitor.check("RAISE tall {"key-{index}-".pad_end(64, 'k')}", "OK {index + 502}")
  }
}
