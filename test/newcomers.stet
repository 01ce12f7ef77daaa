// Connects more pagers than fit to the built server, once its memory is full.
import settings
import ./filling { Bystanders, fill_memory, start_afresh }
import ./real_server { Client, connect_pagers, stop_server }

fn main() {
  port = settings.port("PORT") else panic("PORT isn't set")
  server = start_afresh(port, "64M")
  var bystanders = Bystanders(port), monitor = Client(port)
  fill_memory(edit monitor)

  var pagers = connect_pagers(port, 1_500, tier: 3)
  if not (60 <= pagers.size <= 64) { panic("{pagers.size} pagers fitted") }
  bystanders.check_heard()
  for edit pager in pagers { pager.check("STATUS 1", "OK acknowledged flo") }
  stop_server(server)
}
