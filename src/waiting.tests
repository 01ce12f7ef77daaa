// What happens to the lines that a pager sends behind a WAIT.
import tasks
import server/scenarios { close, send_sigterm, set_disk_fault, wait, write_bytes }
import ./clients { ask, block_pager, connect_pager, receive, send, with_server, write }

with scenarios

// Opens page 1, delivers it to ann, and leaves her blocked for another.
fn page_ann_and_block() {
  expect ask("LADDER db 5m 1h") == "OK"
  expect ask("ALERT db down") == "OK 1"
  connect_pager("ann", 1)
  expect send("ann", "WAIT") == "PAGE 1 1 300 db down"
  expect send("ann", "WAIT") == ""
}

test "a waiting pager is heard" {
  with_server(() => {
    for responder in ["ann", "cy", "di"] { connect_pager(responder, 1) }
    block_pager("bo", 2)

    // An ACK that's sent in time stops the page from escalating.
    expect ask("LADDER db 2s 1h") == "OK"
    expect ask("ALERT db disk full") == "OK 1"
    expect send("ann", "WAIT") == "PAGE 1 1 2 db disk full"
    expect write("ann", "WAIT\n", 500ms) == ""
    expect write("ann", "ACK 1\n") == "NONE\nOK\n"
    expect receive("bo", 3s) == ""

    // Part of a line ends nothing.
    expect write("bo", "STAT", 1s) == ""
    expect write("bo", "US 1\n", 100ms) == "NONE\nOK acknowledged ann\n"

    // A WAIT that needn't block gets its page.
    expect ask("LADDER web 1h") == "OK"
    expect ask("ALERT web down") == "OK 2"
    expect write("ann", "WAIT\nACK 2\n") == "PAGE 2 1 3600 web down\nOK\n"

    // An ACK counts even if the pager then closes its connection.
    expect ask("ALERT web slow") == "OK 3"
    expect send("ann", "WAIT") == "PAGE 3 1 3600 web slow"
    expect send("ann", "WAIT") == ""
    _ = write("ann", "ACK 3\n", 0s)
    close("ann")
    wait(100ms)
    expect ask("STATUS 3") == "OK acknowledged ann"

    // A pager that ends its WAIT loses its place in line.
    for responder in ["cy", "di"] { expect send(responder, "WAIT") == "" }
    expect write("cy", "STATUS 3\n") == "NONE\nOK acknowledged ann\n"
    expect send("cy", "WAIT") == ""
    expect ask("ALERT web errors") == "OK 4"
    expect receive("di") == "PAGE 4 1 3600 web errors"
    expect send("di", "ACK 4") == "OK"

    reply = write_bytes("cy", "HELLO\n", 1s)
    expect reply.bytes() == "NONE\nERR bad_request\n" and reply.is_closed()
  })
}

test "a line of any kind ends a blocked WAIT, and the pager keeps its page" {
  with_server(() => {
    page_ann_and_block()
    (line, reply) = each(
      ("LADDER db", "OK 5m0s 1h0m0s\n"),
      ("LADDER web 1m", "OK\n"),
      ("ALERT db slow", "OK 2\n"),
      ("PAGER bo 1", "ERR already_a_pager\n"),
      ("ACK 2\r", "ERR unknown_page\n"),
      ("WAIT", ""),
    )
    expect write("ann", "{line}\n") == "NONE\n{reply}"
    expect ask("STATUS 1").ends_with(" ann")
  })
}

test "a bad line ends a blocked WAIT once it's whole, and the ACK after it isn't run" {
  with_server(() => {
    page_ann_and_block()
    (size, error) = each((0, "bad_request"), (4_096, "bad_request"), (4_097, "too_long"))
    expect write("ann", "x".repeat(size), 1s) == ""
    reply = write_bytes("ann", "\nACK 1\n", 1s)
    expect reply.bytes() == "NONE\nERR {error}\n" and reply.is_closed()
    expect ask("STATUS 1").starts_with("OK queued 1 ")
  })
}

test "a line that's more than a connection could hold ends a blocked WAIT only once it's whole" {
  with_server(() => {
    page_ann_and_block()
    for _ in 0..40 { expect write("ann", "x".repeat(50_000), 200ms) == "" }
    reply = write_bytes("ann", "\n", 1s)
    expect reply.bytes() == "NONE\nERR too_long\n" and reply.is_closed()
  })
}

test "part of a line doesn't end a WAIT, however long ago either began" {
  with_server(() => {
    page_ann_and_block()
    wait(2m)
    expect write("ann", "AC", 2m) == ""
    expect ask("ALERT db slow") == "OK 2"
    expect receive("ann") == "PAGE 2 1 300 db slow"
    expect send("ann", "K 1") == "OK"
  })
}

test "a line that takes minutes to arrive still ends a blocked WAIT, and is handled" {
  with_server(() => {
    page_ann_and_block()
    for part in ["AC", "K 1"] { expect write("ann", part, 2m) == "" }
    expect write("ann", "\n") == "NONE\nOK\n"
  })
}

test "a WAIT with part of a line behind it holds back no reply, and still times out" {
  with_server(() => {
    connect_pager("ann", 1)
    expect write("ann", "ACK 1\nWAIT 5s\nAC") == "ERR unknown_page\n"
    expect receive("ann", 4.5s) == ""
    expect receive("ann") == "NONE"
  })
}

test "a shutdown ends a WAIT that has parts of a line behind it" {
  with_server(() => {
    page_ann_and_block()
    for part in ["AC", "K 1"] { expect write("ann", part, 2s) == "" }
    send_sigterm()
    expect receive("ann") == "NONE"
  })
}

test "a pager that disconnects partway through a line leaves the line, and gives back its page" {
  with_server(() => {
    page_ann_and_block()
    block_pager("bo", 1)
    expect write("ann", "WA") == ""
    _ = write("ann", each("", "IT\nAC"), 0s)
    close("ann")
    expect receive("bo").starts_with("PAGE 1 1 ")
  })
}

test "a WAIT gets a page that was opened the moment before, even with lines behind it" {
  with_server(() => {
    expect ask("LADDER db 5m") == "OK"
    connect_pager("ann", 1)
    replies = simulate(only: [], () => write("ann", "ALERT db x\nWAIT\nWAIT\nACK 1\n", 1s))
    expect replies == "OK 1\nPAGE 1 1 300 db x\nNONE\nOK\n"
  })
}

test "while the disk is full, a WAIT with no page still blocks, and a line still ends it" {
  with_server(() => {
    page_ann_and_block()
    set_disk_fault(:full)
    expect write("ann", "ACK 1\n", 1s) == "NONE\nERR unavailable\n"
    expect send("ann", "WAIT") == ""
    expect write("ann", "ACK 1\n", 1s) == "NONE\nERR unavailable\n"
  })
}

test "while syncs stall or fail, a WAIT with no page still times out, and a line still ends it" {
  with_server(() => {
    page_ann_and_block()
    connect_pager("bo", 2)
    set_disk_fault(each(:slow(20s), :error))
    _ = write("monitor", "LADDER web 1m\n")

    expect write("bo", "WAIT 2s\n", 1.9s) == ""
    expect receive("bo", 200ms) == "NONE"
    expect write("ann", "HELLO\n") == "NONE\nERR bad_request\n"
  })
}

test "when a page and a line arrive together, the page goes to one pager, and the ACK counts" {
  with_server(() => {
    page_ann_and_block()
    block_pager("bo", 1)

    pause = each(0ms, 1ms, 5ms)
    (_, replies) = simulate(
      only: [],
      () => tasks.all(
        () => ask("ALERT db slow"),
        () => {
          wait(pause)
          write("ann", "ACK 1\n", 1s)
        },
      ),
    )

    expect ask("STATUS 1") == "OK acknowledged ann"
    if replies == "NONE\nOK\n" {
      expect receive("bo") == "PAGE 2 1 300 db slow"
      expect send("ann", "ACK 2") == "ERR not_received"
    } else {
      expect replies == "PAGE 2 1 300 db slow\nOK\n" and receive("bo") == ""
    }
  })
}

test "pagers that leave the line as pages arrive don't hold up those behind them" {
  with_server(() => {
    expect ask("LADDER db 1h") == "OK"
    for responder in ["ann", "bo", "cy", "di", "ed"] { block_pager(responder, 1) }

    simulate(only: [], () => {
      _ = tasks.all(
        () => write("monitor", "ALERT db a\nALERT db b\nALERT db c\n", 1s),
        () => write("ann", "HELLO\n", 1s),
        () => close("bo"),
      )
    })

    pages = ["cy", "di", "ed"].map(responder => receive(responder))
    for id in 1..=3 {
      expect pages.count(page => page.starts_with("PAGE {id} ")) == 1
    }
  })
}

test "pagers that ask together each get a queued page, even with lines behind their WAITs" {
  with_server(() => {
    expect ask("LADDER db 1h") == "OK"
    responders = ["ann", "bo", "cy"]
    for responder in responders {
      connect_pager(responder, 1)
      expect ask("ALERT db down").starts_with("OK ")
    }

    set_disk_fault(:slow(200ms))
    for responder in responders { expect write(responder, "WAIT\nSTATUS 9\n", 10ms) == "" }
    wait(2s)
    for index, responder in responders {
      expect receive(responder) == "PAGE {index + 1} 1 3600 db down\nERR unknown_page"
    }
  })
}

test "while a slow disk holds up a pager's first try, a newcomer doesn't overtake it" {
  with_server(() => {
    expect ask("LADDER db 1h") == "OK"
    expect ask("ALERT db down") == "OK 1"
    for responder in ["ann", "bo", "cy"] { connect_pager(responder, 1) }

    // ann takes the only page, so bo asks in vain. Page 2 opens before either has been told.
    set_disk_fault(:slow(2s))
    for responder in ["ann", "bo"] { expect write(responder, "WAIT\n") == "" }
    expect write("monitor", "ALERT db slow\n") == ""
    expect write("cy", "WAIT\n") == ""

    expect receive("ann", 20s).starts_with("PAGE 1 ")
    expect receive("bo", 20s).starts_with("PAGE 2 ")
    expect receive("cy") == ""
  })
}

test "an ACK that's sent in time stops the escalation, even while a slow disk holds up the WAIT" {
  with_server(() => {
    expect ask("LADDER db 10s 1h") == "OK"
    expect ask("LADDER web 1h") == "OK"
    connect_pager("ann", 1)
    block_pager("bo", 2)
    deadline = Clock.monotonic() + 10s
    expect ask("ALERT db down") == "OK 1"
    expect send("ann", "WAIT").starts_with("PAGE 1 ")

    // Her WAIT is behind this write, or is being given its page, when the deadline comes.
    set_disk_fault(:slow(4s))
    wait(deadline - Clock.monotonic() - each(1s, 3s, 6s))
    _ = write("monitor", each("ALERT web down\n", "LADDER api 1h\n"))
    _ = write("ann", "WAIT\n")
    wait(deadline - Clock.monotonic() - 500ms)
    _ = write("ann", "ACK 1\n")

    expect receive("bo", 1m) == ""
    expect ask("STATUS 1") == "OK acknowledged ann"
  })
}

test "a thousand WAITs in one write don't take a millisecond each" {
  with_server(() => {
    connect_pager("ann", 1)
    began = Clock.monotonic()
    expect write("ann", each("WAIT\n", "WAIT 1h30m\r\n").repeat(1_000) + "ACK 1\n", 5s)
      == "NONE\n".repeat(1_000) + "ERR unknown_page\n"
    expect Clock.monotonic() - began < 300ms
  })
}

test "a shutdown waits for a WAIT that's being given its page, and for the many lines behind it" {
  with_server(() => {
    expect ask("LADDER db 1h") == "OK"
    expect ask("ALERT db down") == "OK 1"
    connect_pager("ann", 1)
    set_disk_fault(:slow(1s))
    expect write("ann", "WAIT\n" + "PAGER ann 1\n".repeat(500)) == ""
    send_sigterm()
    expect write("ann", "", 1s) == "PAGE 1 1 3599 db down\n" + "ERR already_a_pager\n".repeat(500)
  })
}
