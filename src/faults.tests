// The rules in NOTES.md, tried on the whole server while its tasks race, it crashes, the power
// fails and its disk breaks.
import tasks
import server/scenarios { checkpoint, close, kill, send_sigterm, start, wait }
import ./clients { ask, block_pager, connect_pager, receive, send, wait_until, with_server }

// The clients report what they see here, so that a test can ask about the order of those calls.
port Seen {
  alert_sent(at_ms: Int)
  page(tier: Int, at_ms: Int)
}

type Witness {}

Witness is Seen {
  fn alert_sent(self, _at_ms: Int) {}
  fn page(self, _tier: Int, _at_ms: Int) {}
}

with scenarios, Seen = Witness {}

// Waits at a tier until page 1 comes, and then ignores it.
fn sleep_through_page(tier: Int) {
  expect receive("tier-{tier}", 20s).starts_with("PAGE 1 {tier} ")
  Seen.page(tier, checkpoint().at)
}

test "a page reaches a tier only after the tier below has had it, and has timed out" {
  with_server(() => {
    timeouts_ms = [3_000, 5_000, 60_000]
    expect ask("LADDER db 3s 5s 1m") == "OK"
    for tier in 1..=3 { block_pager("tier-{tier}", tier) }

    simulate(only: [], () => {
      Seen.alert_sent(checkpoint().at)
      _ = tasks.all(() => ask("ALERT db down"), () => tasks.map([1, 2, 3], sleep_through_page))
    })

    expect Seen.page.calls.size == 3
    expect before Seen.page(tier, _) { tier == 1 or Seen.page(tier: tier - 1) called }
    expect before Seen.page(tier, at_ms) {
      any Seen.alert_sent(sent_ms) returned _ { at_ms - sent_ms >= timeouts_ms[..tier - 1].sum() }
    }
  })
}

test "whatever fails, a confirmed alert reaches a pager" {
  with_server(() => {
    expect ask("LADDER db 1h") == "OK"
    block_pager("ann", 1)

    messages = ["disk full", "too slow"]
    replies = simulate(() => {
      confirmed = tasks.map(messages, message => send(message, "ALERT db {message}"))
      _ = receive("ann")
      close("ann")
      wait(100ms)
      confirmed
    })

    connect_pager("bo", 1)
    pages = messages.map(_ => wait_for_page("bo"))
    for index, reply in replies {
      id = reply.strip_prefix("OK ") else continue
      expect pages.count(
        page => page.starts_with("PAGE {id} 1 ") and page.ends_with(messages[index])
      ) == 1
    }
  })
}

// Returns "NONE" if there's no page within a few seconds.
fn wait_for_page(responder: Str) -> Text {
  reply = send(responder, "WAIT 5s")
  if reply.is_empty() { receive(responder, 10s) } else { reply }
}

test "whatever fails, a page is acknowledged at most once, and a confirmed acknowledgment stands" {
  with_server(() => {
    expect ask("LADDER db 2s 1h") == "OK"
    expect ask("ALERT db down") == "OK 1"
    responders = ["ann", "bo"]
    for index, responder in responders {
      connect_pager(responder, index + 1)
      expect wait_for_page(responder).starts_with("PAGE 1 ")
    }

    replies = simulate(() => tasks.map(responders, responder => send(responder, "ACK 1")))

    status = ask("STATUS 1")
    for index, reply in replies {
      if reply == "OK" { expect status == "OK acknowledged {responders[index]}" }
      if reply.strip_prefix("ERR already_acknowledged ") is some(first) {
        expect status == "OK acknowledged {first}" and first != responders[index]
      }
    }

    expect status.starts_with("OK acknowledged ") or tier_of_page() == 2
  })
}

// Returns the tier of page 1, which has to be open.
fn tier_of_page() -> Int {
  status = ask("STATUS 1")
  ["OK", "queued" | "delivered", tier, ..] = status.words().list() else panic("it's {status}")
  tier.to_int() else panic("it's {status}")
}

test "whatever fails, a page escalates, and its tier doesn't go back" {
  with_server(() => {
    expect ask("LADDER db 2s 1h") == "OK"
    block_pager("bo", 2)
    expect ask("ALERT db down") == "OK 1"

    page = simulate(() => receive("bo", 3s))
    if page.starts_with("PAGE") { expect tier_of_page() == 2 }

    close("bo")
    connect_pager("cy", 2)
    expect wait_for_page("cy").starts_with("PAGE 1 2 ")
  })
}

test "whatever fails, an open page reaches a tier whose addition was confirmed" {
  with_server(() => {
    expect ask("LADDER db 2s") == "OK"
    deadline = Clock.monotonic() + 2s
    expect ask("ALERT db down") == "OK 1"

    // The new ladder comes just as the page times out.
    wait_until(deadline)
    reply = simulate(() => send("operator", "LADDER db 2s 1h"))

    is_added = ask("LADDER db") == "OK 2s 1h0m0s"
    if reply == "OK" { expect is_added }
    connect_pager("bo", 2)
    page = wait_for_page("bo")
    expect if is_added { page.starts_with("PAGE 1 2 ") } else { page == "NONE" }
  })
}

test "when new ladders race with a timeout, a page's tier and timeout come from the same one" {
  with_server(() => {
    expect ask("LADDER db 2s 1m") == "OK"
    deadline = Clock.monotonic() + 2s
    expect ask("ALERT db down") == "OK 1"
    wait_until(deadline - each(0ms, 1ms))

    ladders = ["5m", "1h 10m"]
    replies = simulate(only: [], () => tasks.map(ladders, new => send(new, "LADDER db {new}")))
    expect replies == ["OK", "OK"]
    wait(500ms)
    expect ask("STATUS 1") is "OK queued 2 60" | "OK queued 1 300" | "OK queued 2 600"
  })
}

test "whatever fails, a confirmed RAISE leaves one page, and a confirmed ACK a quiet trouble" {
  with_server(() => {
    expect ask("LADDER db 1h") == "OK"
    expect ask("RAISE db cpu") == "OK 1"
    connect_pager("ann", 1)
    expect send("ann", "WAIT").starts_with("PAGE 1 ")

    requests = [("ann", "ACK 1"), ("first", "RAISE db disk"), ("second", "RAISE db disk")]
    replies = simulate(() => tasks.map(requests, ((client, request)) => send(client, request)))

    troubles = ask("TROUBLES db")
    is_acknowledged = ask("STATUS 1") == "OK acknowledged ann"
    if replies[0] == "OK" { expect is_acknowledged }
    expect troubles.trim_suffix(" disk 2 paging")
      == if is_acknowledged { "OK cpu 1 quiet" } else { "OK cpu 1 paging" }
    for reply in replies[1..] {
      if reply.starts_with("OK") {
        expect reply == "OK 2" and troubles.ends_with(" disk 2 paging")
      }
    }
  })
}

test "whatever fails, acknowledging a page that said it had cleared makes nothing quiet" {
  with_server(() => {
    expect ask("LADDER db 1h") == "OK"
    expect ask("RAISE db disk") == "OK 1"
    expect ask("CLEAR db disk") == "OK"
    connect_pager("ann", 1)

    // The trouble comes back just as ann asks for its page.
    requests = [("ann", "WAIT"), ("monitor", "RAISE db disk")]
    replies = simulate(() => tasks.map(requests, ((client, request)) => send(client, request)))
    if not replies[0].ends_with(" db cleared disk") { return }
    if replies[1].starts_with("OK") { expect replies[1] == "OK 2" }

    expect ask("RAISE db disk") == "OK 2"
    expect send("phone", "PAGER ann 1") == "OK"
    expect send("phone", "ACK 1") == "OK"
    expect ask("TROUBLES db") == "OK disk 2 paging"
  })
}

test "when a CLEAR races with an ACK, the trouble isn't left quiet" {
  with_server(() => {
    expect ask("LADDER db 1h") == "OK"
    expect ask("RAISE db disk") == "OK 1"
    connect_pager("ann", 1)
    expect send("ann", "WAIT").starts_with("PAGE 1 ")

    requests = [("ann", "ACK 1"), ("monitor", "CLEAR db disk")]
    replies =
      simulate(only: [], () => tasks.map(requests, ((client, request)) => send(client, request)))
    expect replies == ["OK", "OK"]
    expect ask("RAISE db disk") == "OK 2"
  })
}
