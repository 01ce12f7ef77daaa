// Fills the built server's memory with alerts, and then with the names that their pages remember.
import net
import settings
import tasks
import ./filling { Bystanders, fill_memory, start_afresh }
import ./real_server { Client, final_status, stop_server }

// Each new responder that's sent a page takes up memory for as long as the page is open.
fn take_pages_under_new_names(port: net.Port) {
  for round in 0..1_000 {
    was_refused = tasks.map_index(20, index => {
      var pager = Client(port)
      pager.check("PAGER {"p{round}-{index}-".pad_end(64, 'n')} 1", "OK")
      loop {
        reply = pager.ask("WAIT\nLADDER db")  // The second line ends a WAIT that blocks.
        _ = pager.receive()
        if not reply.starts_with("PAGE ") { return reply == "ERR unavailable" }
      }
    })

    if was_refused.has(true) { return }
  }

  panic("the names never filled memory")
}

fn main() {
  port = settings.port("PORT") else panic("PORT isn't set")
  server = start_afresh(port, "24M")
  var bystanders = Bystanders(port), ann = Client(port)
  ann.check("PAGER ann 1", "OK")
  _ = ann.take_new_page("db")
  fill_memory(edit bystanders.flo)
  take_pages_under_new_names(port)
  bystanders.check_heard()

  // A responder who was sent a page before is sent it again.
  ann.stop_sending()
  ann.check_closed()
  _ = final_status(edit bystanders.flo, "2")
  ann = Client(port)
  ann.check("PAGER ann 1", "OK")
  if not ann.ask("WAIT").starts_with("PAGE 2 ") { panic("the page wasn't offered again") }
  stop_server(server)
}
