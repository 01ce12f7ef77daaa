// Asks the built server for a list of troubles, once pagers and alerts have filled its memory.
import net
import settings
import ./filling { Bystanders, connect_pagers, fill_memory, start_afresh }
import ./real_server { Client, stop_server }

fn ask_when_full(port: net.Port, memory: Literal, clients: Int) {
  server = start_afresh(port, memory)
  var bystanders = Bystanders(port), monitor = Client(port)
  monitor.check("LADDER api 2s", "OK")
  pagers = connect_pagers(port, clients, tier: 3)
  for pager in pagers { pager.tell("WAIT\n") }
  fill_memory(edit monitor)

  began = Clock.monotonic()
  bystanders.flo.check("TROUBLES api", "OK")
  if Clock.monotonic() - began > 2s { panic("the list was late") }
  bystanders.check_heard()
  stop_server(server)
}

fn main() {
  port = settings.port("PORT") else panic("PORT isn't set")
  ask_when_full(port, "64M", 1_500)
  ask_when_full(port, "32M", 200)
}
