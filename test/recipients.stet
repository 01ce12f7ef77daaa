// Fills the built server's memory with alerts, and then with the names that their pages remember.
import settings
import ./filling { Bystanders, fill_memory, start_afresh, take_pages_under_new_names }
import ./real_server { Client, final_status, stop_server }

fn main() {
  port = settings.port("PORT") else panic("PORT isn't set")
  server = start_afresh(port, "24M")
  var bystanders = Bystanders(port), ann = Client(port)
  ann.check("PAGER ann 1", "OK")
  _ = ann.take_new_page("db")
  fill_memory(edit bystanders.flo)
  take_pages_under_new_names(port, crowd_size: 20)
  bystanders.check_heard()

  // A responder who was sent a page before is sent it again.
  ann.stop_sending()
  ann.check_closed()
  _ = final_status(edit bystanders.flo, "2")
  ann = Client(port)
  ann.check("PAGER ann 1", "OK")
  if not ann.ask("WAIT").starts_with("PAGE 2 ") { panic("the page wasn't offered again") }
  stop_server(server)
}
