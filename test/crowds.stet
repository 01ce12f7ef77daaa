// Gives every connection that the built server will take to a pager, and has them all use as much
// memory as they can at once. It may refuse their requests, but it has to keep every pager.
import net
import settings
import tasks
import ./filling { Bystanders, alert_line, connect_pagers, fill_memory, start_afresh }
import ./real_server { Client, stop_server }

const limits: List<Literal> = ["24M", "64M"]

// They come in this order, so the first fills memory for the others.
type Habit = long_alerts | unread_replies | held_pages | endless_line

// Sends all of the requests, and only begins to read their replies a second later.
fn ask_together(edit pager: Client, requests: [List<u8>], expected: Str) {
  for request in requests { pager.tell(concat([request, "\n"])) }
  _ = tasks.sleep(1s)
  for _ in requests {
    reply = pager.receive()
    if not reply.starts_with(expected) and reply != "ERR unavailable" { panic("got {reply}") }
  }
}

fn indulge(edit pager: Client, habit: Habit) {
  match habit {
    :long_alerts => ask_together(edit pager, List.filled_by(20, i => alert_line(i, 0xFF)), "OK ")
    :unread_replies => {
      ask_together(edit pager, List.filled(1_200, copy "LADDER tall".bytes), "OK 1h1m1s ")
    }
    :held_pages => ask_together(edit pager, List.filled(2, copy "WAIT".bytes), "PAGE ")
    :endless_line => {
      pager.tell("WAIT\n" + "x".repeat(200_000))
      _ = tasks.sleep(1s)
      pager.tell("\n")
      if [pager.receive(), pager.receive()] != ["NONE", "ERR too_long"] { panic("it wasn't heard") }
    }
  }
}

// Each new responder that's sent a page takes up memory for as long as the page is open.
fn take_pages_under_new_names(port: net.Port) {
  for round in 0..1_000 {
    was_refused = tasks.map_index(20, index => {
      var pager = Client(port)
      pager.check("PAGER {"p{round}-{index}-".pad_end(64, 'n')} 1", "OK")
      loop {
        reply = pager.ask("WAIT\nLADDER db")  // The second line ends a WAIT that blocks.
        _ = pager.receive()
        if not reply.starts_with("PAGE ") { return reply == "ERR unavailable" }
      }
    })

    if was_refused.has(true) { return }
  }

  panic("the names never filled memory")
}

fn try_crowd(port: net.Port, memory: Literal) {
  server = start_afresh(port, memory)
  var bystanders = Bystanders(port)
  bystanders.flo.check("LADDER tall" + " 1h1m1s".repeat(32), "OK")
  for habit in Habit.all {
    Log.line("trying {habit} in {memory}")
    var pagers = connect_pagers(port, 300, tier: if habit is :held_pages { 1 } else { 3 })
    tasks.each(edit pagers, (_, pager) => indulge(edit pager, habit))
    if habit is :long_alerts { fill_memory(edit bystanders.flo) }
  }

  bystanders.check_heard()
  stop_server(server)
}

fn main() {
  port = settings.port("PORT") else panic("PORT isn't set")
  for memory in limits { try_crowd(port, memory) }

  server = start_afresh(port, "24M")
  var bystanders = Bystanders(port)
  fill_memory(edit bystanders.flo)
  take_pages_under_new_names(port)
  bystanders.check_heard()
  stop_server(server)
}
