// The protocol, as clients see it.
import tasks
import server/scenarios {
  checkpoint, close, count_files_containing, kill, move_clock, power_loss, send_sigterm,
  set_disk_fault, start, wait, write_bytes,
}
import ./clients {
  ask, block_pager, connect_pager, receive, restart, send, wait_until, with_server, write,
}

with scenarios

// ## Ladders

test "a ladder can be replaced, and outlasts a power failure and a shutdown" {
  with_server(() => {
    expect send("a", "LADDER db") == "ERR unknown_service"
    expect send("a", "LADDER db 1m") == "OK"
    expect send("a", "LADDER db 90s 10m") == "OK"

    power_loss()
    start([])
    expect send("b", "LADDER db") == "OK 1m30s 10m0s"

    send_sigterm()
    start([])
    expect send("c", "LADDER db") == "OK 1m30s 10m0s"
  })
}

test "setting a ladder leaves a delivered page with its pager" {
  with_server(() => {
    page_ann()
    block_pager("bo", 1)
    expect ask("LADDER {each("db", "web")} 1h") == "OK"
    expect receive("bo") == ""
    expect ask("STATUS 1") == "OK delivered 1 298 ann"
  })
}

test "a ladder that can't be saved is refused" {
  with_server(() => {
    set_disk_fault(:full)
    expect send("a", "LADDER db 1m") == "ERR unavailable"
    expect send("a", "LADDER db") == "ERR unknown_service"
  })
}

// ## Alerts

test "an alert opens a page at tier 1, which outlasts a power failure" {
  with_server(() => {
    expect send("monitor", "ALERT db disk full") == "ERR unknown_service"
    expect send("monitor", "LADDER db 5m 10m") == "OK"
    expect send("monitor", "ALERT db disk full") == "OK 1"
    expect send("monitor", "STATUS 1") == "OK queued 1 300"
    expect send("monitor", "STATUS 2") == "ERR unknown_page"

    power_loss()
    wait(1m)
    start([])
    expect send("later", "STATUS 1") == "OK queued 1 240"
    expect send("later", "ALERT db still full") == "OK 2"
  })
}

test "an alert that looks like an HTTP request opens a page, even as a connection's first line" {
  with_server(() => {
    expect ask("LADDER web 5m") == "OK"
    message = each("HTTP/500", "HTTP/1.1", "HTTP/2")
    expect ask("ALERT web {message}") == "OK 1"

    connect_pager("ann", 1)
    expect send("ann", "WAIT") == "PAGE 1 1 300 web {message}"
  })
}

test "an alert whose sync fails isn't confirmed, and its connection is closed" {
  with_server(() => {
    expect ask("LADDER db 5m") == "OK"
    set_disk_fault(:error)
    reply = write_bytes("monitor", "ALERT db down\n", 1m)
    expect reply.bytes() == "ERR uncertain\n"
    expect reply.is_closed()
  })
}

test "alerts that arrive together each get their own page" {
  with_server(() => {
    expect send("monitor", "LADDER db 5m") == "OK"
    replies = simulate(only: [], () => tasks.map_index(3, i => send("monitor-{i}", "ALERT db x")))
    expect replies.sorted() == ["OK 1", "OK 2", "OK 3"]
  })
}

// ## Pagers

test "pagers get their own tier's pages, in the order that they began to wait" {
  with_server(() => {
    expect ask("LADDER db 5m 10m") == "OK"
    block_pager("boss", 2)
    for responder in ["ann", "bo", "cy"] { block_pager(responder, 1) }
    wait(1h)

    expect ask("ALERT db disk full") == "OK 1"
    expect ask("ALERT db") == "OK 2"
    expect receive("ann") == "PAGE 1 1 300 db disk full"
    expect receive("bo") == "PAGE 2 1 300 db"
    expect ask("STATUS 1") == "OK delivered 1 300 ann"
    expect receive("cy") == "" and receive("boss") == ""
  })
}

test "queued pages are delivered oldest first, and a pager can hold several" {
  with_server(() => {
    expect ask("LADDER db 5m") == "OK"
    expect ask("LADDER web 2m") == "OK"
    expect ask("ALERT db first") == "OK 1"
    expect ask("ALERT web second") == "OK 2"
    wait(1m)

    connect_pager("ann", 1)
    expect send("ann", "WAIT") == "PAGE 1 1 240 db first"
    expect send("ann", "WAIT") == "PAGE 2 1 60 web second"
    expect send("ann", "WAIT 30s") == ""
    expect receive("ann", 30s) == "NONE"
  })
}

test "when pagers race for a page, only one gets it" {
  with_server(() => {
    expect ask("LADDER db 5m") == "OK"
    responders = ["ann", "bo", "cy"]
    for responder in responders { connect_pager(responder, 1) }
    expect ask("ALERT db down") == "OK 1"

    replies = simulate(only: [], () => tasks.map(responders, responder => send(responder, "WAIT")))
    expect replies.sorted() == ["", "", "PAGE 1 1 300 db down"]
  })
}

test "when several pages come at once, the pager that has waited longest gets the oldest" {
  with_server(() => {
    page_ann()
    for id in 2..=3 {
      expect ask("ALERT db down") == "OK {id}"
      expect send("ann", "WAIT").starts_with("PAGE {id} ")
    }

    responders = ["bo", "cy", "di"]
    for responder in responders { block_pager(responder, 1) }

    pages = simulate(only: [], () => {
      close("ann")
      responders.map(responder => receive(responder))
    })

    for index, page in pages { expect page.starts_with("PAGE {index + 1} 1 ") }
  })
}

test "a pager whose wait times out loses its place in line" {
  with_server(() => {
    expect ask("LADDER db 5m") == "OK"
    connect_pager("ann", 1)
    expect send("ann", "WAIT 5s") == ""
    block_pager("bo", 1)
    expect receive("ann", 5s) == "NONE"
    expect send("ann", "WAIT") == ""

    expect ask("ALERT db down") == "OK 1"
    expect receive("bo") == "PAGE 1 1 300 db down"
    expect receive("ann") == ""
  })
}

test "only a pager can wait or acknowledge, and it keeps its name and tier" {
  with_server(() => {
    expect send("ann", "WAIT") == "ERR not_a_pager"
    expect send("ann", "ACK 1") == "ERR not_a_pager"
    connect_pager("ann", 1)
    expect send("ann", "PAGER bo 2") == "ERR already_a_pager"
  })
}

test "a shutdown doesn't wait for a blocked pager" {
  with_server(() => {
    block_pager("ann", 1)
    since = checkpoint()
    send_sigterm()
    expect since.exit_codes() == [0]
    expect checkpoint().at - since.at < 1_500
    expect receive("ann") == "NONE"
  })
}

// ## Acknowledgments

// Opens page 1 on a ladder of three tiers, and delivers it to ann.
fn page_ann() {
  expect ask("LADDER db 5m 10m 2m") == "OK"
  expect ask("ALERT db down") == "OK 1"
  connect_pager("ann", 1)
  expect send("ann", "WAIT") == "PAGE 1 1 300 db down"
}

test "a second acknowledgment is refused with the first one's name, even after a power failure" {
  with_server(() => {
    page_ann()
    wait(4m)
    expect send("ann", "ACK 1") == "OK"
    expect send("ann", "ACK 1") == "ERR already_acknowledged ann"

    power_loss()
    start([])
    connect_pager("bo", 1)
    expect send("bo", "ACK 1") == "ERR already_acknowledged ann"
    expect ask("STATUS 1") == "OK acknowledged ann"
    expect send("bo", "WAIT") == ""
  })
}

test "nobody can acknowledge a page that they weren't sent" {
  with_server(() => {
    page_ann()
    connect_pager("bo", 1)
    expect send("bo", "ACK 1") == "ERR not_received"
    expect send("bo", "ACK 2") == "ERR unknown_page"
    expect ask("STATUS 1") == "OK delivered 1 300 ann"
  })
}

test "a responder whose pager is blocked can acknowledge on a second connection" {
  with_server(() => {
    page_ann()
    expect send("ann", "WAIT") == ""
    expect send("ann's phone", "PAGER ann 1") == "OK"
    expect send("ann's phone", "ACK 1") == "OK"
  })
}

// ## Disconnects

test "a page is offered again when its pager disconnects, with the same deadline" {
  with_server(() => {
    page_ann()
    block_pager("bo", 1)
    wait(59s)
    close("ann")
    expect receive("bo") == "PAGE 1 1 240 db down"

    // ann has seen it, so she can still answer once she's back.
    connect_pager("ann", 1)
    expect send("ann", "ACK 1") == "OK"
    expect send("bo", "ACK 1") == "ERR already_acknowledged ann"
  })
}

test "a pager that disconnects while it's blocked gives back all that it holds, and no more" {
  with_server(() => {
    page_ann()
    for id in 2..=4 { expect ask("ALERT db down") == "OK {id}" }
    for id in 2..=3 { expect send("ann", "WAIT").starts_with("PAGE {id} ") }
    expect send("ann", "ACK 2") == "OK"
    connect_pager("bo", 1)
    expect send("bo", "WAIT").starts_with("PAGE 4 ")
    expect send("ann", "WAIT") == ""

    close("ann")
    wait(100ms)
    for id in [1, 3] { expect ask("STATUS {id}").starts_with("OK queued 1 ") }
    expect ask("STATUS 2") == "OK acknowledged ann"
    expect ask("STATUS 4").starts_with("OK delivered 1 ")
  })
}

test "among many pagers, just those that disconnect lose their pages" {
  with_server(() => {
    expect ask("LADDER db 1h") == "OK"
    for id in 1..=100 {
      expect ask("ALERT db down") == "OK {id}"
      expect send("pager-{id}", "PAGER ann 1") == "OK"
      expect send("pager-{id}", "WAIT").starts_with("PAGE {id} ")
    }

    for id in 1..=50 { close("pager-{id}") }
    wait(100ms)
    for id in 1..=100 {
      expect ask("STATUS {id}").starts_with(if id <= 50 { "OK queued " } else { "OK delivered " })
    }
  })
}

test "a pager that left the line isn't given a page" {
  with_server(() => {
    expect ask("LADDER db 5m") == "OK"
    for responder in ["ann", "bo"] { block_pager(responder, 1) }
    close("ann")
    expect ask("ALERT db down") == "OK 1"
    expect receive("bo") == "PAGE 1 1 300 db down"

    connect_pager("ann", 1)
    expect send("ann", "ACK 1") == "ERR not_received"
  })
}

test "a delivered page is offered again after a restart" {
  with_server(() => {
    page_ann()
    restart()
    connect_pager("bo", 1)
    expect send("bo", "WAIT") == "PAGE 1 1 300 db down"
  })
}

test "a page whose pager left while the disk was full is offered once there's room" {
  with_server(() => {
    page_ann()
    block_pager("bo", 1)
    set_disk_fault(:full)
    close("ann")
    expect receive("bo", 10s) == ""

    set_disk_fault(:ok)
    expect receive("bo", 10s).starts_with("PAGE 1 1 ")
  })
}

test "when two responders acknowledge at once, the second is told who was first" {
  with_server(() => {
    page_ann()
    close("ann")
    connect_pager("bo", 1)
    expect send("bo", "WAIT").starts_with("PAGE 1 ")
    connect_pager("ann", 1)

    replies = simulate(only: [], () => tasks.map(["ann", "bo"], name => send(name, "ACK 1")))
    expect replies == ["OK", "ERR already_acknowledged ann"]
      or replies == ["ERR already_acknowledged bo", "OK"]
  })
}

// ## Escalation

test "an unanswered page climbs the ladder, and repeats at the top until it's acknowledged" {
  with_server(() => {
    block_pager("bo", 2)
    block_pager("cy", 3)
    block_pager("nobody", 4)
    page_ann()

    expect receive("bo", 299s) == ""
    expect receive("bo", 2s) == "PAGE 1 2 600 db down"
    expect receive("cy", 599s) == ""
    expect receive("cy", 2s) == "PAGE 1 3 120 db down"
    for _ in 0..3 {
      expect send("cy", "WAIT") == ""
      expect receive("cy", 118s) == ""
      expect receive("cy", 2s) == "PAGE 1 3 120 db down"
    }

    expect send("cy", "ACK 1") == "OK"
    expect send("cy", "WAIT") == ""
    expect receive("cy", 5m) == "" and receive("nobody") == ""
  })
}

test "a page escalates within moments of its deadline, and not before" {
  with_server(() => {
    expect ask("LADDER db 10s 1h") == "OK"
    block_pager("bo", 2)
    _ = write("monitor", "ALERT db down\n", 0s)
    expect receive("bo", 9_990ms) == ""
    expect receive("bo", 50ms) == "PAGE 1 2 3600 db down"
  })
}

test "a page escalates past a tier that has no pager" {
  with_server(() => {
    expect ask("LADDER db 10s 10s") == "OK"
    block_pager("bo", 2)
    expect ask("ALERT db down") == "OK 1"
    expect receive("bo", 9s) == ""
    expect receive("bo", 2s) == "PAGE 1 2 10 db down"
  })
}

test "a late acknowledgment counts, and a late disconnect leaves the page with its new pager" {
  with_server(() => {
    page_ann()
    block_pager("bo", 2)
    expect receive("bo", 5m) == "PAGE 1 2 600 db down"
    close("ann")
    connect_pager("ann", 1)
    expect ask("STATUS 1") == "OK delivered 2 600 bo"

    expect send("ann", "ACK 1") == "OK"
    expect send("bo", "ACK 1") == "ERR already_acknowledged ann"
  })
}

test "a page keeps its deadline when its ladder is replaced, and then goes by the new one" {
  with_server(() => {
    page_ann()
    expect ask("LADDER db {each("1s", "1h")} 20m") == "OK"
    block_pager("bo", 2)
    expect receive("bo", 298s) == ""
    expect receive("bo", 2s) == "PAGE 1 2 1200 db down"
  })
}

test "a page above a shortened ladder repeats at its own tier, until the ladder grows past it" {
  with_server(() => {
    page_ann()
    block_pager("bo", 2)
    expect receive("bo", 5m) == "PAGE 1 2 600 db down"
    expect ask("LADDER db 1m") == "OK"
    expect send("bo", "WAIT") == ""
    expect receive("bo", 10m) == "PAGE 1 2 60 db down"

    restart()
    expect ask("STATUS 1") == "OK queued 2 60"
    expect ask("LADDER db 1m 2m 3m") == "OK"
    block_pager("di", 3)
    expect receive("di", 1m) == "PAGE 1 3 180 db down"
  })
}

test "after a long outage a page climbs one tier, which gets its whole timeout" {
  with_server(() => {
    page_ann()
    kill()
    wait(48h)
    start([])
    connect_pager("bo", 2)
    expect send("bo", "WAIT") == "PAGE 1 2 600 db down"
  })
}

test "an escalation that a full disk held up happens once there's room" {
  with_server(() => {
    page_ann()
    block_pager("bo", 2)
    set_disk_fault(:full)
    expect receive("bo", 310s) == ""
    expect ask("STATUS 1") == "OK delivered 1 0 ann"

    set_disk_fault(:ok)
    expect receive("bo", 10s) == "PAGE 1 2 600 db down"
  })
}

test "a tier's timeout runs while syncs fail, and the page carries on once they work" {
  with_server(() => {
    expect ask("LADDER db 10s 20s 1h") == "OK"
    block_pager("bo", 2)
    block_pager("cy", 3)
    expect ask("ALERT db down") == "OK 1"
    set_disk_fault(:error)
    expect receive("cy", 1m) == ""

    set_disk_fault(:ok)
    expect receive("cy", 1m) == "PAGE 1 3 3600 db down"
    expect receive("bo") == ""
  })
}

test "setting the machine's clock doesn't change when a page escalates" {
  with_server(() => {
    block_pager("bo", 2)
    page_ann()
    move_clock(each(-24h, 24h))
    expect receive("bo", 299s) == ""
    expect receive("bo", 2s) == "PAGE 1 2 600 db down"
  })
}

test "a restart keeps a page's deadline, even if the machine's clock was set earlier in the run" {
  with_server(() => {
    move_clock(each(-1h, 1h))
    wait(24h)
    page_ann()
    wait(1m)

    restart(downtime: 1m)
    expect ask("STATUS 1") == "OK queued 1 180"
  })
}

test "a page isn't stuck if the server restarts with its clock set back" {
  with_server(() => {
    page_ann()
    kill()
    move_clock(-24h)
    start([])
    block_pager("bo", 2)
    expect receive("bo", 5m) == "PAGE 1 2 600 db down"
  })
}

test "setting the machine's clock just before a shutdown changes no deadline" {
  with_server(() => {
    page_ann()
    move_clock(each(-1h, 1h))
    send_sigterm()
    wait(1m)
    start([])
    expect ask("STATUS 1") == "OK queued 1 240"
  })
}

test "once it has started with its clock set back, a restart doesn't put off a page again" {
  with_server(() => {
    page_ann()
    kill()
    move_clock(-24h)
    for seconds_left in [300, 240, 180] {
      start([])
      expect ask("STATUS 1") == "OK queued 1 {seconds_left}"
      wait(1m)
      kill()
    }
  })
}

test "a setting of the clock that a full disk couldn't record is saved once there's room" {
  with_server(() => {
    page_ann()
    set_disk_fault(:full)
    move_clock(1h)
    wait(30s)
    set_disk_fault(:ok)
    wait(30s)

    power_loss()
    start([])
    expect ask("STATUS 1") == "OK queued 1 240"
  })
}

// ## Repeats

// Opens a page on a 2 s ladder, which di is sent, and another half a second later. Returns when the
// first was opened.
fn page_di_then_alert() -> MonotonicTime {
  expect ask("LADDER api 2s") == "OK"
  connect_pager("di", 1)
  began = Clock.monotonic()
  expect ask("ALERT api old") == "OK 1"
  expect send("di", "WAIT") == "PAGE 1 1 2 api old"
  wait_until(began + 500ms)
  expect ask("ALERT api new") == "OK 2"
  began
}

test "a page that nobody has seen goes before a repeat" {
  with_server(() => {
    began = page_di_then_alert()
    wait_until(began + 3s)
    expect send("di", "WAIT") == "PAGE 2 1 2 api new"
    expect send("di", "WAIT") == "PAGE 1 1 1 api old"
    for id in 1..=2 { expect send("di", "ACK {id}") == "OK" }
  })
}

test "a pager that asks less than once per timeout gets each unanswered page in turn" {
  with_server(() => {
    began = page_di_then_alert()
    for turn, id in [2, 1, 2, 1, 2, 1] {
      wait_until(began + 3s + turn * 4s)
      expect send("di", "WAIT").starts_with("PAGE {id} ")
    }
  })
}

test "a disconnect or a restart doesn't forget that a page was sent" {
  with_server(() => {
    began = page_di_then_alert()
    if each(true, false) { close("di") }
    wait_until(began + 1s)
    if each(true, false) { kill() } else { send_sigterm() }
    if each(true, false) { wait_until(began + 2.7s) }  // Both pages then repeat at the same moment.
    start([])

    wait_until(began + 3s)
    connect_pager("ed", 1)
    for id in [2, 1] { expect send("ed", "WAIT").starts_with("PAGE {id} ") }
    for id in 1..=2 { expect send("ed", "ACK {id}") == "OK" }
  })
}

test "a page keeps its place when its pager disconnects" {
  with_server(() => {
    page_ann()
    expect ask("ALERT db slow") == "OK 2"
    close("ann")
    connect_pager("flo", 1)
    for id in 1..=2 { expect send("flo", "WAIT").starts_with("PAGE {id} ") }
  })
}

// ## The disk

test "while the disk is full, no page is opened, delivered or acknowledged, and none is lost" {
  with_server(() => {
    page_ann()
    expect ask("ALERT db slow") == "OK 2"
    connect_pager("bo", 1)

    set_disk_fault(:full)
    expect ask("ALERT db refused") == "ERR unavailable"
    expect send("ann", "ACK 1") == "ERR unavailable"
    expect send("bo", "WAIT") == "ERR unavailable"

    set_disk_fault(:ok)
    wait(10s)
    expect ask("STATUS 3") == "ERR unknown_page"
    expect send("bo", "ACK 2") == "ERR not_received"
    expect send("bo", "WAIT").starts_with("PAGE 2 1 ")
    expect send("ann", "ACK 1") == "OK"
  })
}

test "a shutdown leaves nothing of an acknowledged page on the disk but who acknowledged it" {
  with_server(() => {
    expect ask("LADDER db 5m") == "OK"
    expect ask("ALERT db replica is behind") == "OK 1"
    expect count_files_containing("replica is behind") > 0
    connect_pager("ann", 1)
    expect send("ann", "WAIT").starts_with("PAGE 1 ")
    expect send("ann", "ACK 1") == "OK"

    send_sigterm()
    expect count_files_containing("replica is behind") == 0
    start([])
    expect ask("STATUS 1") == "OK acknowledged ann"
  })
}

test "each --data folder has its own ladders" {
  with_server(() => {
    expect ask("LADDER db 5m") == "OK"
    send_sigterm()
    start(["--listen", "127.0.0.1:8090", "--data", "other"])
    expect ask("LADDER db") == "ERR unknown_service"
  })
}

// ## Bad input

test "names that differ in case are different names" {
  with_server(() => {
    page_ann()
    expect ask("ALERT DB down") == "ERR unknown_service"
    expect ask("LADDER DB") == "ERR unknown_service"
    connect_pager("Ann", 1)
    expect send("Ann", "ACK 1") == "ERR not_received"
  })
}

test "a bad line closes the connection, and the lines after it aren't run" {
  with_server(() => {
    (line, error) = each(("HELLO", "bad_request"), ("x".repeat(4_097), "too_long"))
    reply = write_bytes("stranger", "{line}\nLADDER db 1m\n", 1s)
    expect reply.bytes() == "ERR {error}\n"
    expect reply.is_closed()
    expect send("a", "LADDER db") == "ERR unknown_service"
  })
}

test "a web page can't have a browser send commands" {
  with_server(() => {
    (head, replies) = each(
      ("POST / HTTP/1.1\r\nHost: x\r\n\r", "ERR bad_request\n"),
      ("LADDER /db HTTP/1.1\r\nHost: x\r\n\r", "ERR bad_request\n"),
      ("ALERT /db HTTP/1.1\r\nHost: x\r\n\r", "ERR unknown_service\nERR bad_request\n"),
      ("\u{16}\u{3}\u{1}\u{2}\u{0}\u{1}", "ERR bad_request\n"),  // TLS
      ("\u{0}\u{1}\u{0}", "ERR bad_request\n"),                  // STUN
    )
    reply = write_bytes("browser", "{head}\nLADDER db 1m\n", 1s)
    expect reply.bytes() == replies
    expect reply.is_closed()
    expect ask("LADDER db") == "ERR unknown_service"
  })
}

test "a silent or slow client is dropped after a minute, unless it's a pager between requests" {
  with_server(() => {
    expect send("monitor", "STATUS 1") == "ERR unknown_page"
    for responder in ["ann", "slow"] { connect_pager(responder, 1) }
    _ = write("slow", "WAI", 0s)

    wait(65s)
    for connection in ["monitor", "slow"] { expect write_bytes(connection, "", 1s).is_closed() }
    expect send("ann", "ACK 1") == "ERR unknown_page"
  })
}

test "a line has a minute in all to arrive, and holds back no earlier reply" {
  with_server(() => {
    if each(true, false) { connect_pager("slow", 1) }
    expect write("slow", "STATUS 1\nSTA") == "ERR unknown_page\n"
    wait(55s)
    expect write("slow", "TUS 1\nS") == "ERR unknown_page\n"
    wait(25s)
    expect not write_bytes("slow", "T", 30s).is_closed()
    expect write_bytes("slow", "A", 10s).is_closed()
  })
}

test "a pager that has been silent for a month still gets a page" {
  with_server(() => {
    expect ask("LADDER db 5m") == "OK"
    block_pager("ann", 1)
    connect_pager("bo", 1)
    wait(24h * 30)

    for id in 1..=2 { expect ask("ALERT db down") == "OK {id}" }
    expect receive("ann") == "PAGE 1 1 300 db down"
    expect send("bo", "WAIT") == "PAGE 2 1 300 db down"
  })
}
