// Tries particular ways for a crowd of pagers to strain the built server when its memory is full.
import net
import settings
import tasks
import ./batches { repeat_together }
import ./filling { fill_memory, start_afresh, take_pages_under_new_names }
import ./real_server { Client, connect_until_busy, max_line_size, stop_server }

fn pause_within_a_line(port: net.Port) {
  server = start_afresh(port, "24M")
  var pagers = connect_until_busy(port, tier: 3)
  fill_memory(edit pagers[0])
  tasks.each(edit pagers, (_, pager) => {
    pager.tell("LADDER s0".pad_end(max_line_size) + "\r")
    _ = tasks.sleep(3s)
    pager.check("", "OK 1h0m0s")
  })

  stop_server(server)
}

fn send_batches_once_recipients_fill_memory(port: net.Port) {
  server = start_afresh(port, "32M")
  var ann = Client(port)
  ann.check("PAGER ann 1", "OK")
  fill_memory(edit ann)

  // A crowd is quicker, but takes up some of the room itself.
  for crowd_size in [20, 3, 2, 1] {
    take_pages_under_new_names(port, crowd_size)
    _ = tasks.sleep(1s)
  }

  var pagers = connect_until_busy(port, tier: 3)
  if pagers.size < 30 { panic("only {pagers.size} pagers fitted") }
  repeat_together(edit pagers, "LADDER s0" + " 1h".repeat(32), "ERR unavailable")
  stop_server(server)
}

fn main() {
  port = settings.port("PORT") else panic("PORT isn't set")
  pause_within_a_line(port)
  send_batches_once_recipients_fill_memory(port)
}
