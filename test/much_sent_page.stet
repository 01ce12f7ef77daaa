// Has a crowd ask about a page that 1,000 responders were sent, when the built server's data takes
// up 80% of its memory.
import settings
import ./batches { repeat_together }
import ./filling { fill_memory, give_most_recipients, start_afresh }
import ./real_server { Client, connect_until_busy, start_server, stop_server }

fn main() {
  port = settings.port("PORT") else panic("PORT isn't set")
  first = start_afresh(port, "32M")
  var monitor = Client(port)
  monitor.check("ALERT s0 down", "OK 1")
  give_most_recipients(port, id: 1)
  fill_memory(edit monitor)
  stop_server(first)

  second = start_server(port, memory: "28M")
  var pagers = connect_until_busy(port, tier: 3)
  if pagers.is_empty() { panic("no pager fitted") }
  repeat_together(edit pagers, "STATUS 1", "OK queued 1 ")
  stop_server(second)
}
