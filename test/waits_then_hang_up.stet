// Has pagers hang up on the built server straight after a WAIT, which mustn't take or keep a page.
import exec
import net
import settings
import tasks
import ./real_server { Client, final_status, send_signal, start_server, stop_server }

const crowd_size = 300

// Takes a page, and has the end of one line, part of another and a close all arrive at once.
fn hang_up_mid_line(port: net.Port, server: exec.Child) -> Text {
  var pager = Client(port)
  pager.check("PAGER ann 1", "OK")
  id = pager.take_new_page("db")
  pager.tell("WAIT\nWA")
  _ = tasks.sleep(100ms)

  send_signal(server, :stop)
  _ = tasks.sleep(50ms)
  pager.tell("IT\nAC")
  pager.stop_sending()
  send_signal(server, :cont)

  if pager.receive() != "NONE" { panic("the WAIT didn't end") }
  pager.check_closed()
  id
}

// The server finds so many new connections at once that it reads some before it has polled them.
fn wait_and_hang_up_together(port: net.Port, server: exec.Child) {
  send_signal(server, :stop)
  _ = tasks.sleep(50ms)
  var pagers = List<Client>()
  for _ in 0..crowd_size {
    pager = Client(port)
    pager.tell("PAGER cy 1\nWAIT\nWAIT\n")
    pager.stop_sending()
    pagers.push(pager)
  }

  send_signal(server, :cont)
  for edit pager in pagers {
    if pager.receive() == "ERR busy" { continue }  // It waited too long to be accepted.
    if pager.receive() != "NONE" { panic("a pager that had gone took a page") }
  }
}

// The close is behind more than the server reads ahead.
fn hang_up_behind_a_long_batch(port: net.Port, server: exec.Child, id: Str) {
  var pager = Client(port)
  pager.check("PAGER ann 1", "OK")
  send_signal(server, :stop)
  _ = tasks.sleep(50ms)
  pager.tell("WAIT\n".repeat(6_000) + "ACK {id}\n")
  pager.stop_sending()
  send_signal(server, :cont)

  for _ in 0..6_000 {
    if pager.receive() != "NONE" { panic("a pager that had gone took a page") }
  }

  if pager.receive() != "OK" { panic("the ACK was lost") }
  pager.check_closed()
}

fn main() {
  port = settings.port("PORT") else panic("PORT isn't set")
  server = start_server(port)
  var monitor = Client(port)
  monitor.check("LADDER db 1h", "OK")

  id = hang_up_mid_line(port, server)
  if not final_status(edit monitor, id).starts_with("OK queued ") { panic("page {id} was lost") }

  wait_and_hang_up_together(port, server)
  hang_up_behind_a_long_batch(port, server, id)
  stop_server(server)
}
