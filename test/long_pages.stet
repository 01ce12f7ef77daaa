// Tries the built server with a board of long pages that takes up much of its memory.
import net
import settings
import ./filling { check_queued, send_alerts, services, start_afresh }
import ./real_server { start_server, stop_server }

const pages = 10_000

fn fill_and_restart(
  port: net.Port,
  memory: Literal,
  rounds: Int,
  alert: concurrent fn(Int) -> Text,
) {
  first = start_afresh(port, memory)
  var ids = Set<Text>()
  for _ in 0..rounds { ids.extend(send_alerts(port, pages, alert)) }
  if ids.size != pages { panic("only {ids.size} pages fitted in {memory}") }
  stop_server(first)

  second = start_server(port, memory: memory)
  check_queued(port, ids.keys())
  stop_server(second)
}

fn long_alert(i: Int) -> Text { "ALERT s{i % services} " + "x".repeat(4_080) }

fn main() {
  port = settings.port("PORT") else panic("PORT isn't set")
  fill_and_restart(port, "256M", 3, i => "RAISE s{i % services} k{i} " + "x".repeat(4_070))
  fill_and_restart(port, "96M", 1, long_alert)
  fill_and_restart(port, "192M", 1, long_alert)
}
