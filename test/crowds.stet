// Gives every connection that the built server will take to a pager, and has them all use as much
// memory as they can at once. It may refuse their requests, but it has to keep every pager.
import net
import settings
import tasks
import ./filling { Bystanders, alert_line, fill_memory, start_afresh }
import ./real_server { Client, connect_pagers, stop_server }

const limits: List<Literal> = ["24M", "64M"]

type Habit = long_alerts | long_lists | unread_replies | held_pages | endless_line

// The alerts fill memory for the rest.
const habits = [
  Habit.long_lists,
  :long_alerts,
  :long_lists,
  :unread_replies,
  :held_pages,
  :endless_line,
]

// Sends all of the requests, and only begins to read their replies a second later.
fn ask_together(edit pager: Client, requests: [List<u8>], expected: Str) {
  for request in requests { pager.tell(concat([request, "\n"])) }
  _ = tasks.sleep(1s)
  for _ in requests {
    reply = pager.receive()
    if not reply.starts_with(expected) and reply != "ERR unavailable" { panic("got {reply}") }
  }
}

fn indulge(edit pager: Client, habit: Habit) {
  match habit {
    :long_alerts => ask_together(edit pager, List.filled_by(20, i => alert_line(i, 0xFF)), "OK ")
    :long_lists => ask_together(edit pager, List.filled(5, copy "TROUBLES big".bytes), "OK key-0-")
    :unread_replies => {
      ask_together(edit pager, List.filled(1_200, copy "LADDER tall".bytes), "OK 1h1m1s ")
    }
    :held_pages => ask_together(edit pager, List.filled(2, copy "WAIT".bytes), "PAGE ")
    :endless_line => {
      pager.tell("WAIT\n" + "x".repeat(200_000))
      _ = tasks.sleep(1s)
      pager.tell("\n")
      if [pager.receive(), pager.receive()] != ["NONE", "ERR too_long"] { panic("it wasn't heard") }
    }
  }
}

// Gives a service 1,000 quiet troubles and 1,000 raised pages, with the longest keys.
fn make_longest_list(edit pager: Client) {
  pager.check("LADDER big 1h", "OK")
  for index in 0..2_000 {
    id = index + 2
    pager.check("RAISE big {"key-{index}-".pad_end(64, 'k')}", "OK {id}")
    if index >= 1_000 { continue }
    if not pager.ask("WAIT").starts_with("PAGE {id} ") { panic("page {id} wasn't delivered") }
    pager.check("ACK {id}", "OK")
  }
}

const each_request: List<Text> = [
  "LADDER db", "LADDER db 10m 1h", "ALERT db down", "RAISE db disk", "CLEAR db disk", "QUIET db",
  "QUIET db 1h", "TROUBLES db", "TROUBLES big", "STATUS 1",
]

// No request waits for memory, or costs its pager the connection.
fn try_each_request(edit pager: Client) {
  for request in each_request {
    began = Clock.monotonic()
    reply = pager.ask(request)
    if not reply.starts_with("OK") and reply != "ERR unavailable" { panic("{request} got {reply}") }
    if Clock.monotonic() - began > 10s { panic("{request} was held up") }
  }
}

fn try_crowd(port: net.Port, memory: Literal) {
  server = start_afresh(port, memory)
  var bystanders = Bystanders(port)
  bystanders.flo.check("LADDER tall" + " 1h1m1s".repeat(32), "OK")
  make_longest_list(edit bystanders.flo)
  for habit in habits {
    Log.line("trying {habit} in {memory}")
    var pagers = connect_pagers(port, 300, tier: if habit is :held_pages { 1 } else { 3 })
    tasks.each(edit pagers, (_, pager) => indulge(edit pager, habit))
    if habit is :long_alerts { fill_memory(edit bystanders.flo) }
    try_each_request(edit bystanders.flo)
  }

  bystanders.check_heard()
  stop_server(server)
}

fn main() {
  port = settings.port("PORT") else panic("PORT isn't set")
  for memory in limits { try_crowd(port, memory) }
}
