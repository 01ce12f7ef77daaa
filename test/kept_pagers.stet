// Tries particular ways for a crowd of pagers to strain the built server when its memory is full.
import net
import settings
import tasks
import ./filling { fill_memory, start_afresh }
import ./real_server { Client, connect_pagers, max_line_size, stop_server }

fn fill_with_pagers(port: net.Port) -> List<Client> {
  var pagers = connect_pagers(port, 300, tier: 3)
  fill_memory(edit pagers[0])
  pagers
}

fn pause_within_a_line(port: net.Port) {
  server = start_afresh(port, "24M")
  var pagers = fill_with_pagers(port)
  tasks.each(edit pagers, (_, pager) => {
    pager.tell("LADDER s0".pad_end(max_line_size) + "\r")
    _ = tasks.sleep(3s)
    pager.check("", "OK 1h0m0s")
  })

  stop_server(server)
}

fn main() {
  port = settings.port("PORT") else panic("PORT isn't set")
  pause_within_a_line(port)
}
