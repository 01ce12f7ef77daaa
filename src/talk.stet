// Handles one connection: it reads each request, carries it out, and sends the reply.
import error
import net
import tasks
import server/listener
import ./board { Refusal }
import ./engine
import ./input
import ./lobby { Lobby }
import ./memory
import ./pager { Pager }
import ./protocol { Request }
import ./steady_clock { SteadyClock }

pub const options: listener.Options = listener.Options {
  files_per_connection: 0,
  memory_per_connection: memory.share_per_connection,
  // Otherwise "ALERT web HTTP/500" is taken for a browser's request. A real one still gets no
  // further than its first bad line.
  http: true,
  request_read_timeout: input.line_timeout,
  shutdown_timeout: 4s,
  limits: tasks.Limits { cpu: :per_slice(10s), memory: memory.limit_per_connection },
}

// An error that closes the connection. No later line is run, whether or not anyone reads the reply.
type FatalError =
  | bad_request  // The client may be speaking some other protocol.
  | uncertain    // The request may or may not have been saved.

pub fn handle_connection(edit connection: listener.Connection) {
  memory.admit_connection()

  var pager: Pager? = none
  answer_requests(edit connection, edit pager) catch e {
    match e {
      FatalError(fatal) => connection.send("ERR {fatal}\n")
      listener.EndReason(reason) => {
        // There's nobody left to tell of an error.
        if reason is :aborted {
          finish_requests(edit connection, edit pager) catch _ {}
        }

        fail reason
      }
    }
  }
}

fn answer_requests(edit connection: listener.Connection, edit pager: Pager?) {
  var held_size = 0
  loop {
    connection.mark_idle()  // A shutdown doesn't wait for a connection that is between requests.
    held_size += answer_request(edit connection, edit pager)
    if held_size > memory.max_held_reply_size {
      connection.flush()
      held_size = 0
    }
  }
}

// Returns the reply's size. The request and the reply are freed here, so a connection doesn't hold
// them while a flush waits for its client.
fn answer_request(edit connection: listener.Connection, edit pager: Pager?) -> Size {
  request = parse(input.read_line(edit connection, is_pager: pager is not none))
  var reply = carry_out(edit connection, edit pager, request)
  reply.push('\n')
  connection.send(reply)
  reply.size
}

// A client that closes with a reply unread resets its connection, and the lines that it sent still
// count. A WAIT has nobody to send a page to.
fn finish_requests(edit connection: listener.Connection, edit pager: Pager?) {
  input.each_leftover_line(connection.socket, copy connection.buffered(), line => {
    request = parse(line)
    if request is not :wait(_) { _ = carry_out(edit connection, edit pager, request) }
  })
}

fn parse(line: [u8]) -> Request { protocol.parse(line) else fail FatalError.bad_request }

// Returns the reply, which may be an error that leaves the connection open.
fn carry_out(edit connection: listener.Connection, edit pager: Pager?, request: Request) -> Text {
  respond(edit connection, edit pager, request) catch e {
    match e {
      Refusal(refusal) => protocol.refusal_reply(refusal)
      listener.EndReason(reason) => fail reason
      error.Error(failure) => {
        Log.line("can't complete a request: {failure}")
        if failure.had_no_effect() { "ERR unavailable" } else { fail FatalError.uncertain }
      }
    }
  }
}

fn respond(edit connection: listener.Connection, edit pager: Pager?, request: Request) -> Text {
  // Only an ACK acknowledges, and only the page that it names. It's confirmed once that's done.
  claim before engine.acknowledge(id, _, _) { request == :acknowledge(id) }
  claim if request is :acknowledge(id) and succeeds and result == "OK" {
    engine.acknowledge(id) returned _
  }

  // An alert is passed on as it was read, and its reply has the id of the page that it opened.
  claim before engine.open_page(service, message, _) { request == :alert(service, message) }
  claim if request is :alert(_, _) and succeeds {
    any engine.open_page returned id { result == "OK {id}" }
  }

  // So are a RAISE and a CLEAR, and nothing else raises or clears a trouble.
  claim before engine.raise(service, key, message, _) { request == :raise(service, key, message) }
  claim if request is :raise(_, _, _) and succeeds {
    any engine.raise returned id { result == "OK {id}" }
  }

  claim before engine.clear(service, key) { request == :clear(service, key) }
  claim if request is :clear(service, key) and succeeds { engine.clear(service, key) returned _ }

  // Only a request to set a ladder sets one, and only a WAIT takes a page.
  claim before engine.set_ladder(service, ladder) { request == :set_ladder(service, ladder) }
  claim before engine.deliver(_, _, _) { request is :wait(_) }

  // A WAIT asks for none if its pager had hung up before it began.
  claim before engine.deliver(_, _, _) { input.has_hung_up returned false }

  match request {
    :set_ladder(service, ladder) => {
      engine.set_ladder(service, ladder)
      "OK"
    }
    :show_ladder(service) => {
      ladder = engine.ladder(service) else return "ERR unknown_service"
      protocol.timeouts_reply(ladder)
    }
    :alert(service, message) => {
      Lobby.expect_pages()
      "OK {engine.open_page(service, message, SteadyClock.now())}"
    }
    :raise(service, key, message) => {
      Lobby.expect_pages()
      "OK {engine.raise(service, key, message, SteadyClock.now())}"
    }
    :clear(service, key) => {
      engine.clear(service, key)
      "OK"
    }
    :set_quiet_time(service, time) => {
      engine.set_quiet_time(service, time)
      "OK"
    }
    :show_quiet_time(service) => {
      time = engine.quiet_time(service) else return "ERR unknown_service"
      protocol.timeouts_reply([time])
    }
    :troubles(service) => {
      listings = engine.troubles(service, SteadyClock.now()) else return "ERR unknown_service"
      protocol.troubles_reply(listings)
    }
    :status(id) => protocol.status_reply(engine.status(id), SteadyClock.now())
    :pager(responder, tier) => {
      if pager is not none { return "ERR already_a_pager" }
      pager = Pager(responder, tier)

      // A pager is silent until its responder answers. TCP keepalive drops one that's dead.
      connection.idle_timeout = forever
      "OK"
    }
    :wait(timeout) => {
      waiter = pager else return "ERR not_a_pager"
      answer_wait(edit connection, waiter, timeout)
    }
    :acknowledge(id) => {
      (pager else return "ERR not_a_pager").acknowledge(id)
      "OK"
    }
  }
}

fn answer_wait(edit connection: listener.Connection, pager: Pager, timeout: Duration) -> Text {
  connection.flush()  // The earlier replies mustn't wait with it.

  // A pager that has gone doesn't join the line, but what it sent behind the WAIT still counts.
  if input.has_hung_up(edit connection) {
    input.expect_line(edit connection)
    return "NONE"
  }

  delivery = pager.wait_for_page(edit connection, timeout) else return "NONE"
  protocol.page_reply(delivery, SteadyClock.now())
}

// The listener calls this whenever a connection ends, unless handle_connection returned normally.
pub fn send_goodbye(socket: net.Conn, reason: listener.EndReason) {
  match reason {
    :full => _ = Net.write(socket, "ERR busy\n")
    :too_long => _ = Net.write(socket, "ERR too_long\n")
    :draining | :idle | :stopped(_) | :closed | :aborted => {}
  }
}
