// Asks the built server for a list of troubles, once pagers and alerts have filled its memory.
import net
import settings
import ./filling { Bystanders, fill_memory, start_afresh }
import ./real_server { Client, connect_pagers, stop_server }

fn ask_when_full(port: net.Port, memory: Literal, clients: Int) {
  server = start_afresh(port, memory)
  var bystanders = Bystanders(port), monitor = Client(port)
  monitor.check("LADDER api 2s", "OK")
  pagers = connect_pagers(port, clients, tier: 3)
  for pager in pagers { pager.tell("WAIT\n") }
  fill_memory(edit monitor)

  began = Clock.monotonic()
  bystanders.flo.check("TROUBLES api", "OK")
  if Clock.monotonic() - began > 2s { panic("the list was late") }
  bystanders.check_heard()
  stop_server(server)
}

// Raises `count` troubles for a new service, and returns each one's part of a reply to TROUBLES.
fn raise_troubles(edit monitor: Client, service: Str, count: Int, first_id: Int) -> List<Text> {
  monitor.check("LADDER {service} 1h", "OK")
  var listings = List<Text>()
  for index in 0..count {
    monitor.check("RAISE {service} k{index + 1}", "OK {first_id + index}")
    listings.push(" k{index + 1} {first_id + index} paging")
  }

  listings
}

fn only_a_list_of_up_to_32_is_given(port: net.Port) {
  server = start_afresh(port, "32M")
  var monitor = Client(port)
  few = raise_troubles(edit monitor, "few", 32, first_id: 1)
  many = raise_troubles(edit monitor, "many", 33, first_id: 33)
  monitor.check("TROUBLES many", "OK" + many.join(""))
  fill_memory(edit monitor)

  monitor.check("TROUBLES few", "OK" + few.join(""))
  monitor.check("TROUBLES many", "ERR unavailable")
  monitor.check("TROUBLES nope", "ERR unknown_service")
  monitor.check("CLEAR many k33", "OK")
  monitor.check("TROUBLES many", "OK" + many[..32].join(""))
  stop_server(server)
}

fn main() {
  port = settings.port("PORT") else panic("PORT isn't set")
  ask_when_full(port, "64M", 1_500)
  ask_when_full(port, "32M", 200)
  only_a_list_of_up_to_32_is_given(port)
}
