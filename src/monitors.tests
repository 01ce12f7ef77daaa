// Troubles, as monitors and pagers see them.
import tasks
import server/scenarios {
  count_files_containing, move_clock, power_loss, send_sigterm, set_disk_fault, start, wait,
}
import ./clients {
  ask, block_pager, connect_pager, receive, restart, send, wait_until, with_server, write,
}

with scenarios

// Raises a trouble on a ladder of three tiers, and delivers its page to ann.
fn raise_to_ann() {
  expect ask("LADDER db 5m 10m 2m") == "OK"
  expect ask("RAISE db disk full") == "OK 1"
  connect_pager("ann", 1)
  expect send("ann", "WAIT") == "PAGE 1 1 300 db raised disk full"
}

// ## Raising

test "each service and key has one page, which keeps its place and has the latest message" {
  with_server(() => {
    expect ask("RAISE db disk") == "ERR unknown_service"
    for service in ["db", "web"] { expect ask("LADDER {service} 5m") == "OK" }
    expect ask("RAISE db disk 80% full") == "OK 1"
    expect ask("RAISE db Disk slow") == "OK 2"
    expect ask("RAISE web disk") == "OK 3"
    expect ask("ALERT db disk") == "OK 4"
    wait(1m)
    expect ask("RAISE db Disk") == "OK 2"
    expect ask("RAISE db disk 95% full") == "OK 1"

    restart()
    expect ask("RAISE web disk") == "OK 3"
    connect_pager("ann", 1)
    expect send("ann", "WAIT") == "PAGE 1 1 240 db raised disk 95% full"
    expect send("ann", "WAIT") == "PAGE 2 1 240 db raised Disk"
    expect send("ann", "WAIT") == "PAGE 3 1 240 web raised disk"
    expect send("ann", "WAIT") == "PAGE 4 1 240 db disk"
  })
}

test "a repeated RAISE leaves the page with its pager, and doesn't move its deadline" {
  with_server(() => {
    block_pager("bo", 2)
    raise_to_ann()
    expect send("ann", "WAIT") == ""
    expect receive("ann", 4m) == ""
    expect ask("RAISE db disk fuller") == "OK 1"
    expect ask("STATUS 1") == "OK delivered 1 59 ann"

    expect receive("bo", 58s) == ""
    expect receive("bo", 2s) == "PAGE 1 2 600 db raised disk fuller"
    expect receive("ann") == ""
  })
}

test "monitors that raise one trouble together open one page" {
  with_server(() => {
    expect ask("LADDER db 5m") == "OK"
    replies = simulate(only: [], () => tasks.map_index(3, i => send("monitor-{i}", "RAISE db k")))
    expect replies == ["OK 1", "OK 1", "OK 1"]
    expect ask("STATUS 2") == "ERR unknown_page"
  })
}

// ## Clearing

test "a CLEAR touches no other trouble's page, nor an ALERT's" {
  with_server(() => {
    expect ask("CLEAR db disk") == "ERR unknown_service"
    raise_to_ann()
    expect ask("LADDER web 5m") == "OK"
    expect ask("ALERT db disk") == "OK 2"
    expect ask("RAISE db cpu") == "OK 3"
    expect ask("RAISE web disk") == "OK 4"
    for key in ["disk", "disk", "nothing"] { expect ask("CLEAR db {key}") == "OK" }

    expect ask("STATUS 1") == "OK delivered 1 299 ann"
    expect send("ann", "WAIT") == "PAGE 2 1 300 db disk"
    expect send("ann", "WAIT") == "PAGE 3 1 300 db raised cpu"
    expect send("ann", "WAIT") == "PAGE 4 1 300 web raised disk"
    expect send("ann", "WAIT") == ""
  })
}

test "a cleared page repeats at its tier until it's acknowledged" {
  with_server(() => {
    block_pager("bo", 2)
    raise_to_ann()
    expect ask("RAISE db disk fuller") == "OK 1"  // It wasn't cleared, so it hasn't come back.
    expect ask("CLEAR db disk") == "OK"
    for _ in 0..3 {
      expect send("ann", "WAIT") == ""
      expect receive("ann", 298s) == ""
      expect receive("ann", 2s) == "PAGE 1 1 300 db cleared disk fuller"
    }

    expect send("ann", "ACK 1") == "OK"
    expect receive("bo") == ""
  })
}

test "a page that came back climbs once, even if it's cleared again and a pager is told so" {
  with_server(() => {
    raise_to_ann()
    expect ask("CLEAR db disk") == "OK"
    expect ask("RAISE db disk again") == "OK 1"
    expect ask("CLEAR db disk") == "OK"
    restart()
    if each(true, false) {
      connect_pager("cy", 1)
      expect send("cy", "WAIT") == "PAGE 1 1 300 db cleared disk again"
    }

    block_pager("bo", 2)
    expect receive("bo", 5m) == "PAGE 1 2 600 db cleared disk again"
    expect send("bo", "WAIT") == ""
    expect receive("bo", 10m) == "PAGE 1 2 600 db cleared disk again"
  })
}

test "once a page has been sent as cleared, a RAISE opens another, which the old one leaves alone" {
  with_server(() => {
    expect ask("LADDER db 5m 10m") == "OK"
    expect ask("RAISE db disk full") == "OK 1"
    expect ask("CLEAR db disk") == "OK"
    connect_pager("ann", 1)
    expect send("ann", "WAIT") == "PAGE 1 1 300 db cleared disk full"
    expect ask("RAISE db disk again") == "OK 2"

    restart()
    connect_pager("bo", 1)
    expect send("bo", "WAIT") == "PAGE 1 1 300 db cleared disk full"
    expect send("bo", "ACK 1") == "OK"
    expect ask("RAISE db disk still") == "OK 2"
    expect send("bo", "WAIT") == "PAGE 2 1 300 db raised disk still"
  })
}

test "a trouble that keeps coming back reaches tier 2, though each page is sent as cleared" {
  with_server(() => {
    expect ask("LADDER db 10s 1h") == "OK"
    block_pager("bo", 2)
    connect_pager("ann", 1)
    began = Clock.monotonic()
    for round in 0..2 {
      wait_until(began + round * 12s)
      expect ask("RAISE db link down {round}") == "OK {round + 1}"
      expect send("ann", "WAIT") == "PAGE {round + 1} 1 10 db raised link down {round}"
      expect send("ann", "WAIT") == ""
      expect ask("CLEAR db link") == "OK"
      if round == 1 {
        expect receive("bo", 10s) == "PAGE 1 2 3600 db cleared link down 0"
      }

      expect receive("ann", 10s) == "PAGE {round + 1} 1 10 db cleared link down {round}"
    }
  })
}

test "a trouble's oldest page keeps its deadline, and climbs once, even after a restart" {
  with_server(() => {
    expect ask("LADDER db 5m") == "OK"
    connect_pager("ann", 1)
    for index, key in ["cpu", "disk", "disk"] {
      expect ask("RAISE db {key} {index + 1}") == "OK {index + 1}"
      expect ask("CLEAR db {key}") == "OK"
      expect send("ann", "WAIT") == "PAGE {index + 1} 1 300 db cleared {key} {index + 1}"
    }

    wait(1m)
    expect ask("STATUS 2") == "OK delivered 1 240 ann"
    expect ask("LADDER db 5m 10m 2m") == "OK"
    restart()
    block_pager("bo", 2)
    expect receive("bo", 237s) == ""
    for timeout in [2s, 10m] {
      expect receive("bo", timeout) == "PAGE 2 2 600 db cleared disk 2"
      expect send("bo", "WAIT") == ""
    }

    for id in [1, 3] { expect ask("STATUS {id}").starts_with("OK queued 1 ") }
  })
}

// ## Quiet times

test "a quiet time starts as an hour, and outlasts a new ladder and a restart" {
  with_server(() => {
    for request in ["QUIET db", "QUIET db 1m"] { expect ask(request) == "ERR unknown_service" }
    for service in ["db", "web"] { expect ask("LADDER {service} 5m") == "OK" }
    expect ask("QUIET db") == "OK 1h0m0s"
    expect ask("QUIET db 90s") == "OK"
    expect ask("LADDER db 1m") == "OK"

    restart()
    expect ask("QUIET db") == "OK 1m30s"
    expect ask("QUIET web") == "OK 1h0m0s"
  })
}

test "a quiet time runs from the ACK, whatever is set or raised later, even while it's down" {
  with_server(() => {
    raise_to_ann()
    expect ask("QUIET db 2m") == "OK"
    wait(1m)
    expect send("ann", "ACK 1") == "OK"
    expect ask("QUIET db {each("1s", "1h")}") == "OK"
    restart(downtime: 1m)

    block_pager("bo", 1)
    expect receive("bo", 57s) == ""
    expect ask("RAISE db disk") == "OK 1"
    expect receive("bo", 2s) == ""
    expect ask("RAISE db disk") == "OK 2"
    expect receive("bo") == "PAGE 2 1 300 db raised disk"
  })
}

test "a trouble isn't quiet if it's cleared before its ACK, or after" {
  with_server(() => {
    raise_to_ann()
    for request in each(["CLEAR db disk", "ACK 1"], ["ACK 1", "CLEAR db disk"]) {
      expect send("ann", request) == "OK"
    }

    restart()
    expect ask("RAISE db disk") == "OK 2"
  })
}

test "a trouble that came back before anyone was told it had cleared is made quiet by an ACK" {
  with_server(() => {
    raise_to_ann()
    expect ask("CLEAR db disk") == "OK"
    expect ask("RAISE db disk") == "OK 1"
    expect send("ann", "ACK 1") == "OK"
    expect ask("RAISE db disk") == "OK 1"
    expect ask("STATUS 1") == "OK acknowledged ann"
  })
}

// Makes db's disk quiet for a minute.
fn make_quiet() {
  raise_to_ann()
  expect ask("QUIET db 1m") == "OK"
  expect send("ann", "ACK 1") == "OK"
}

test "setting the machine's clock doesn't change when a quiet time is up" {
  with_server(() => {
    make_quiet()
    move_clock(each(-24h, 24h))
    wait(58s)
    restart()
    expect ask("RAISE db disk") == "OK 1"
    wait(2s)
    expect ask("RAISE db disk") == "OK 2"
  })
}

test "a clock that's set back while the server is down adds at most one more quiet time" {
  with_server(() => {
    make_quiet()
    power_loss()
    move_clock(-24h)
    start([])
    expect ask("RAISE db disk") == "OK 1"
    wait(1m)
    expect ask("RAISE db disk") == "OK 2"
  })
}

test "a forgotten trouble stays forgotten, even if the server restarts with its clock set back" {
  with_server(() => {
    make_quiet()
    wait(1m)
    power_loss()
    move_clock(-24h)
    start([])
    expect ask("RAISE db disk") == "OK 2"
  })
}

test "a trouble's key leaves the disk once its quiet time is up" {
  with_server(() => {
    expect ask("LADDER db 5m") == "OK"
    connect_pager("ann", 1)
    for index, (key, time) in [("slow-replica", "1h"), ("lost-backup", "1m")] {
      expect ask("QUIET db {time}") == "OK"
      expect ask("RAISE db {key}") == "OK {index + 1}"
      expect send("ann", "WAIT").starts_with("PAGE ")
      expect send("ann", "ACK {index + 1}") == "OK"
    }

    wait(1m)
    send_sigterm()
    expect count_files_containing("slow-replica") > 0
    expect count_files_containing("lost-backup") == 0
  })
}

test "while the disk is full, no trouble changes, but a quiet time still ends" {
  with_server(() => {
    make_quiet()
    expect ask("RAISE db cpu hot") == "OK 2"
    set_disk_fault(:full)
    for request in ["RAISE db cpu hotter", "RAISE db link", "CLEAR db cpu", "QUIET db 1h"] {
      expect ask(request) == "ERR unavailable"
    }

    expect ask("TROUBLES db") == "OK disk 1 quiet cpu 2 paging"
    wait(1m)
    expect ask("TROUBLES db") == "OK cpu 2 paging"

    set_disk_fault(:ok)
    wait(10s)
    expect ask("QUIET db") == "OK 1m0s"
    expect send("ann", "WAIT").ends_with(" db raised cpu hot")
    expect ask("RAISE db disk") == "OK 3"
  })
}

// ## Listing

test "TROUBLES lists just that service's raised pages and quiet troubles, lowest id first" {
  with_server(() => {
    expect ask("TROUBLES db") == "ERR unknown_service"
    for service in ["db", "web"] { expect ask("LADDER {service} 5m") == "OK" }
    expect ask("TROUBLES db") == "OK"

    connect_pager("ann", 1)
    for index, trouble in ["db e", "db d", "db c", "db b", "db a", "web x", "web y"] {
      expect ask("RAISE {trouble}") == "OK {index + 1}"
      expect send("ann", "WAIT").starts_with("PAGE {index + 1} ")
    }

    expect ask("ALERT db z") == "OK 8"
    expect ask("CLEAR db b") == "OK"
    for id in [3, 1, 6] { expect send("ann", "ACK {id}") == "OK" }

    restart()
    expect ask("TROUBLES db") == "OK e 1 quiet d 2 paging c 3 quiet a 5 paging"
    expect ask("TROUBLES web") == "OK x 6 quiet y 7 paging"
  })
}

// ## Unread replies

// Sends so many requests that their replies back up, and then `lines`. It never reads.
fn send_behind_unread_replies(lines: Str) {
  expect ask("LADDER db" + " 1h".repeat(32)) == "OK"
  _ = write("monitor", "LADDER db\n".repeat(1_000) + lines, 0s)
}

test "a monitor that stays connected and never reads loses no alert" {
  with_server(() => {
    send_behind_unread_replies("RAISE db disk\nRAISE db cpu\nCLEAR db disk\n")
    wait(70s)
    expect ask("TROUBLES db") == "OK cpu 2 paging"
  })
}

test "nothing runs after a request that may not have been saved, even if nobody reads the error" {
  with_server(() => {
    send_behind_unread_replies("RAISE db disk\nRAISE db cpu\n")
    wait(50s)
    set_disk_fault(:error)
    wait(20s)
    set_disk_fault(:ok)
    wait(1m)
    expect ask("TROUBLES db") == "OK disk 1 paging"
  })
}
