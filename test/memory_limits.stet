// Draws memory limits, boards and ways to stop. Whatever they are, the built server keeps its
// pager, saves a last snapshot, and starts again in the same memory with every page that it
// confirmed.
import exec
import io
import net
import random
import settings
import ./filling { check_queued, send_alerts, services, start_afresh }
import ./real_server { Client, start_server, stop_server }

const limits: List<Literal> = ["24M", "32M", "48M", "64M", "80M", "112M", "160M"]

const first_message = "the first page's message"

data Trial { memory: Literal, verb: Text, pages: Int, message_size: Int, is_killed: Bool }

fn draw_trial(edit rng: random.Rng, memory: Literal) -> Trial {
  Trial {
    memory,
    verb: if rng.chance(0.5) { "ALERT" } else { "RAISE" },
    pages: rng.between(7_000, 9_990),
    message_size: rng.between(2_000, 4_080),
    is_killed: rng.chance(0.5),
  }
}

fn run_trial(port: net.Port, trial: Trial) {
  Log.line("trying {trial}")
  var server = start_afresh(port, trial.memory)
  var ann = Client(port)
  ann.check("PAGER ann 1", "OK")
  ann.check("ALERT s0 {first_message}", "OK 1")
  if not ann.ask("WAIT").starts_with("PAGE 1 ") { panic("the page wasn't delivered") }

  message = "x".repeat(trial.message_size)
  ids = send_alerts(port, trial.pages, i => "{trial.verb} s{i % services} k{i} {message}")
  if ids.size < 3_000 { panic("only {ids.size} pages fitted") }
  ann.check("ACK 1", "OK")

  if trial.is_killed {
    _ = exec.stop(server, :kill, 10s)
    server = start_server(port, memory: trial.memory)
    check_queued(port, ids)
  }

  // Only a snapshot erases a message, and without a last one another build wouldn't start.
  stop_server(server)
  if io.list_names("data").any(name => io.read("data/{name}").contains(first_message)) {
    panic("the server stopped without a snapshot")
  }

  server = start_server(port, memory: trial.memory)
  check_queued(port, ids)
  stop_server(server)
}

fn main() {
  port = settings.port("PORT") else panic("PORT isn't set")
  var rng = random.new(1)
  for memory in limits { run_trial(port, draw_trial(edit rng, memory)) }
}
