// Draws batches of lines, and ways to hang up straight after them. The built server has to end up
// just as it does for a client that reads each reply, and that leaves out the WAITs.
import exec
import io
import net
import random
import settings
import tasks
import ./real_server { Client, final_status, max_line_size, send_signal, start_server, stop_server }

const trials = 45

type Ending = reset | close | half_close

// Returns a request about `service`. The client holds the page `held`.
fn draw_line(edit rng: random.Rng, service: Str, held: Str) -> Text {
  message = "{rng.next()}" + "x".repeat(rng.below(600))
  match rng.below(100) {
    0..=24 => "ALERT {service} {message}"
    25..=44 => "RAISE {service} k{rng.below(4)} {message}"
    45..=59 => "CLEAR {service} k{rng.below(4)}"
    60..=67 => "LADDER {service} {rng.between(1, 99)}h"
    68..=73 => "QUIET {service} {rng.between(1, 99)}h"
    74..=79 => "TROUBLES {service}"
    80..=83 => "STATUS {held}"
    84..=87 => "ACK {held}"
    88..=98 => "WAIT"
    else => if rng.chance(0.5) { "HELLO" } else { "x".repeat(max_line_size + 1) }
  }
}

fn send_and_read(take client: Client, lines: [Text]) {
  for line in lines {
    if line != "WAIT" and client.ask(line) is "ERR bad_request" | "ERR too_long" { return }
  }
}

// The server is paused, so that it finds the lines and the end of the connection together.
fn send_and_hang_up(take client: Client, text: Str, ending: Ending, server: exec.Child) -> Client? {
  if ending is :reset {
    client.tell("STATUS 1\n")  // This reply is left unread.
    _ = tasks.sleep(10ms)
  }

  send_signal(server, :stop)
  _ = tasks.sleep(50ms)
  client.tell(text)
  if ending is not :half_close { return none }
  client.stop_sending()
  client
}

// Settles every open page, and returns what that showed. ann is refused one that she wasn't sent.
fn look_and_settle(port: net.Port, service: Str) -> List<Text> {
  var ann = Client(port), bo = Client(port)
  ann.check("PAGER ann 1", "OK")
  bo.check("PAGER bo 1", "OK")
  var seen = ["LADDER", "QUIET", "TROUBLES"][..].map(verb => bo.ask("{verb} {service}"))
  loop {
    page = bo.ask("WAIT\nLADDER held")  // The second line ends a WAIT that blocks.
    _ = bo.receive()
    words = page.words().list()
    ["PAGE", id, ..] = words else return seen
    seen.push("page {id} of {words[4..].join(" ")}: {ann.ask("ACK {id}")}")
    _ = bo.ask("ACK {id}")
  }
}

fn run_trials(port: net.Port, hangs_up: Bool) -> List<List<Text>> {
  server = start_server(port)
  var operator = Client(port), rng = random.new(1), results = List<List<Text>>()
  operator.check("LADDER held 1h", "OK")
  for trial in 0..trials {
    service = "s{trial}"
    operator.check("LADDER {service} 1h", "OK")
    var ann = Client(port)
    ann.check("PAGER ann 1", "OK")
    held = ann.take_new_page("held")
    kept = ann.take_new_page("held")  // She gives this back once the server has finished with her.

    var lines = List<Text>()
    for _ in 0..rng.between(1, 80) { lines.push(draw_line(edit rng, service, held)) }
    if hangs_up {
      text = lines.join("\n") + "\nALERT {service} is only part of a line"
      _still_open = send_and_hang_up(ann, text, Ending.all[trial % 3], server)
      send_signal(server, :cont)
      _ = final_status(edit operator, kept)
    } else {
      send_and_read(ann, lines)
      _ = final_status(edit operator, kept)
    }

    results.push(look_and_settle(port, service))
  }

  stop_server(server)
  io.remove_tree("data")
  results
}

fn main() {
  port = settings.port("PORT") else panic("PORT isn't set")
  expected = run_trials(port, hangs_up: false)
  for trial, seen in run_trials(port, hangs_up: true) {
    if seen != expected[trial] {
      panic("trial {trial} differs after a {Ending.all[trial % 3]}")
    }
  }
}
