// What the scripts use to draw batches of every kind of request, and have a crowd send them.
import net
import random
import tasks
import ./filling { alert_line, give_most_recipients }
import ./real_server { Client, max_line_size }

const max_batch_lines = 1_500
const max_batch_size = 300_000

// A request, and what its reply may begin with.
data Exchange { request: List<u8>, replies: List<Text> }

fn Exchange.new(request: [u8], replies: List<Text>) -> Exchange { Exchange { request, replies } }

fn each_kind() -> List<Exchange> {
  refused = "ERR unavailable"
  [
    Exchange(alert_line(0, 0xFF), ["OK ", refused]),
    Exchange("RAISE s0 key " + "x".repeat(4_000), ["OK ", refused]),
    Exchange("CLEAR s0 " + "k".repeat(64), ["OK"]),
    Exchange("LADDER tall" + " 1h1m1s".repeat(32), ["OK", refused]),
    Exchange("LADDER tall", ["OK" + " 1h1m1s".repeat(32)]),
    Exchange("QUIET s0 1h", ["OK", refused]),
    Exchange("QUIET s0", ["OK 1h0m0s"]),
    Exchange("TROUBLES tall", ["OK key-0-"]),
    Exchange("STATUS 2", ["OK queued 1 ", "OK delivered 1 "]),
    Exchange("ACK 1", ["ERR not_received"]),
    Exchange("PAGER ann 1", ["ERR already_a_pager"]),
    Exchange("WAIT", ["PAGE ", "NONE"]),
  ]
}

// A batch repeats a few requests, so that the whole crowd does much the same. Some are padded.
fn draw_batch(edit rng: random.Rng) -> List<Exchange> {
  var kinds = rng.sample(each_kind(), rng.between(2, 6))
  for edit kind in kinds {
    size = [0, 0, rng.below(max_line_size), max_line_size][rng.below(4)]
    kind.request.grow_to(size, ' ')
    if rng.chance(0.5) { kind.request.push('\r') }
  }

  var batch = List<Exchange>(), batch_size = 0
  while batch.size < max_batch_lines and batch_size < max_batch_size {
    exchange = kinds[rng.below(kinds.size)]
    batch_size += exchange.request.size
    batch.push(exchange)
  }

  batch
}

// Each pager has to get a reply to each line, in order.
fn send_together(edit pagers: [Client], take batch: List<Exchange>, stall_at: Size? = none) {
  batch.push(Exchange("LADDER s0", ["OK 1h0m0s"]))  // This ends any WAIT.
  text = batch.flat_map(exchange => concat([exchange.request, "\n"]))
  tasks.each(edit pagers, (_, pager) => {
    pager.check_batch(text, stall_at, (index, reply) => {
      batch[index].replies.any(start => reply.starts_with(start))
    })
  })
}

pub fn send_drawn_batch(edit pagers: [Client], edit rng: random.Rng) {
  batch = draw_batch(edit rng)
  size = batch.sum(exchange => exchange.request.size + 1)
  send_together(edit pagers, batch, if rng.chance(0.5) { rng.below(size) } else { none })
}

pub fn repeat_each_kind(edit pagers: [Client]) {
  for kind in each_kind() { send_together(edit pagers, List.filled(100, kind)) }
}

pub fn repeat_together(edit pagers: [Client], request: Str, expected: Str) {
  send_together(edit pagers, List.filled(1_000, Exchange(request, [expected])))
}

// Makes what the requests ask about as large as it can be. Someone has to be holding page 1.
pub fn prepare_large_answers(port: net.Port, edit monitor: Client) {
  for index in 0..500 {
    if monitor.ask(alert_line(index, 0xFF)) != "OK {index + 2}" { panic("an alert was refused") }
  }

  give_most_recipients(port, id: 2)
  monitor.check("LADDER tall" + " 1h1m1s".repeat(32), "OK")
  for index in 0..32 {
    monitor.check("RAISE tall {"key-{index}-".pad_end(64, 'k')}", "OK {index + 502}")
  }
}
