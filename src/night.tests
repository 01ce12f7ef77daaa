// One night's troubles and changes of ladder, in order, on one server.
import server/scenarios { close, kill, start, write_bytes, write_bytes_until }
import ./clients { ask, connect_pager, receive, send, wait_until, with_server, write }

test "monitors raise and clear troubles, and replace ladders, through a night" with scenarios {
  with_server(() => {
    open_ten_pages()
    repeats_share_a_page()
    acknowledged_troubles_are_quiet()
    troubles_outlast_a_kill()
    repeats_do_not_put_off_a_climb()
    a_cleared_page_does_not_climb()
    a_page_that_came_back_climbs()
    a_service_fills_up()
    odd_requests_are_answered()

    close("monitor")  // It has been silent for too long, and connects again.
    a_repeating_page_reaches_a_new_tier()
    a_delivered_page_keeps_its_pager_and_deadline()
    a_quicker_ladder_does_not_hurry_a_page()
    a_page_does_not_climb_to_a_removed_tier()
    only_the_latest_ladder_counts()
    a_new_ladder_outlasts_a_kill()

    for connection in ["monitor", "flo"] { close(connection) }
    connect_pager("flo", 1)
    began = a_trouble_that_keeps_coming_back_climbs()
    only_its_oldest_page_climbs(began)

    close("bo")
    a_batch_of_alerts_is_carried_out()
    an_alert_reads_like_a_cleared_trouble()
    an_acknowledgment_quiets_a_newer_message()
    the_oldest_page_climbs_a_tier_at_a_time()
    a_batch_of_waits_gets_every_page()
    a_refused_raise_makes_no_page_climb()
  })
}

fn take_and_acknowledge(id: Int) {
  expect send("flo", "WAIT").starts_with("PAGE {id} ")
  expect send("flo", "ACK {id}") == "OK"
}

// Leaves flo holding pages 9 and 10.
fn open_ten_pages() {
  for ladder in ["db 2s 1h", "web 1h", "api 2s"] { expect ask("LADDER {ladder}") == "OK" }
  connect_pager("flo", 1)
  for id in 1..=10 { expect ask("ALERT web down") == "OK {id}" }
  for id in 1..=8 { take_and_acknowledge(id) }
  for id in 9..=10 { expect send("flo", "WAIT").starts_with("PAGE {id} ") }
}

fn repeats_share_a_page() {
  for id in 9..=10 { expect send("flo", "ACK {id}") == "OK" }
  expect ask("RAISE web disk 80% full") == "OK 11"
  expect ask("RAISE web cpu") == "OK 12"
  expect ask("RAISE web disk 95% full") == "OK 11"
  expect ask("ALERT web disk") == "OK 13"
  expect send("flo", "WAIT") == "PAGE 11 1 3600 web raised disk 95% full"
  expect send("flo", "WAIT") == "PAGE 12 1 3600 web raised cpu"
  expect send("flo", "WAIT") == "PAGE 13 1 3600 web disk"
  expect ask("TROUBLES web") == "OK disk 11 paging cpu 12 paging"
}

fn acknowledged_troubles_are_quiet() {
  expect ask("QUIET web") == "OK 1h0m0s"
  for id in 12..=13 { expect send("flo", "ACK {id}") == "OK" }
  expect ask("QUIET web 2s") == "OK"

  began = Clock.monotonic()
  expect send("flo", "ACK 11") == "OK"
  wait_until(began + 1s)
  expect ask("RAISE web disk") == "OK 11"
  expect ask("TROUBLES web") == "OK disk 11 quiet cpu 12 quiet"
  wait_until(began + 2.5s)
  expect ask("TROUBLES web") == "OK cpu 12 quiet"
  expect ask("RAISE web disk 99% full") == "OK 14"
}

fn troubles_outlast_a_kill() {
  kill()
  close("flo")
  start([])
  expect ask("QUIET web") == "OK 2s"
  expect ask("RAISE web cpu") == "OK 12"
  expect ask("RAISE web disk") == "OK 14"
  for _ in 0..2 { expect ask("CLEAR web cpu") == "OK" }
  expect ask("RAISE web cpu") == "OK 15"

  connect_pager("flo", 1)
  page = send("flo", "WAIT")
  expect page.starts_with("PAGE 14 ") and page.ends_with(" web raised disk")
  expect send("flo", "WAIT").starts_with("PAGE 15 ")
  expect ask("CLEAR web disk") == "OK"
  expect send("flo", "ACK 14") == "OK"
  expect ask("RAISE web disk") == "OK 16"
  expect send("flo", "WAIT").starts_with("PAGE 16 ")
  for id in 15..=16 { expect send("flo", "ACK {id}") == "OK" }
}

fn repeats_do_not_put_off_a_climb() {
  connect_pager("bo", 2)
  expect send("bo", "WAIT") == ""
  began = Clock.monotonic()
  for time in [0s, 1s, 1.5s] {
    wait_until(began + time)
    expect ask("RAISE db disk full") == "OK 17"
  }

  expect receive_at("bo", began + 2s) == "PAGE 17 2 3600 db raised disk full"
  expect send("bo", "ACK 17") == "OK"
}

// Returns a line that arrives within moments of `time`, and not before.
fn receive_at(responder: Str, time: MonotonicTime) -> Text {
  expect receive(responder, time - 10ms - Clock.monotonic()) == ""
  receive(responder, 100ms)
}

fn a_cleared_page_does_not_climb() {
  expect send("bo", "WAIT") == ""
  began = Clock.monotonic()
  expect ask("RAISE db lag high") == "OK 18"
  expect send("flo", "WAIT").starts_with("PAGE 18 ")
  wait_again("flo")
  wait_until(began + 500ms)
  expect ask("CLEAR db lag") == "OK"
  expect receive_at("flo", began + 2s) == "PAGE 18 1 2 db cleared lag high"

  wait_until(began + 2.5s)
  expect ask("RAISE db lag higher") == "OK 19"
  expect send("flo", "ACK 18") == "OK"
  expect ask("TROUBLES db") == "OK disk 17 quiet lag 19 paging"
  expect receive_at("bo", began + 4.5s) == "PAGE 19 2 3600 db raised lag higher"
  expect send("bo", "ACK 19") == "OK"
}

fn a_page_that_came_back_climbs() {
  expect send("bo", "WAIT") == ""
  began = Clock.monotonic()
  for _ in 0..2 {
    expect ask("RAISE db link") == "OK 20"
    expect ask("CLEAR db link") == "OK"
  }

  expect receive_at("bo", began + 2s) == "PAGE 20 2 3600 db cleared link"
  expect send("bo", "ACK 20") == "OK"
}

fn a_service_fills_up() {
  expect ask("LADDER big 1h") == "OK"
  for i in 1..=1_000 { expect send("monitor", "RAISE big k{i}") == "OK {20 + i}" }
  expect ask("RAISE big k1001") == "ERR too_many_pages"
  expect ask("RAISE big k1") == "OK 21"
  for id in 21..=1_020 { take_and_acknowledge(id) }

  expect ask("RAISE big k1001") == "OK 1021"
  take_and_acknowledge(1_021)
  expect ask("RAISE big k2") == "OK 22"
  expect ask("RAISE big k1") == "OK 1022"
  take_and_acknowledge(1_022)
}

fn odd_requests_are_answered() {
  for request in ["RAISE nope k", "CLEAR nope k", "QUIET nope", "TROUBLES nope"] {
    expect ask(request) == "ERR unknown_service"
  }

  for request in ["CLEAR api k", "TROUBLES api"] { expect ask(request) == "OK" }
  reply = write_bytes("careless", "RAISE api\n", 1s)
  expect reply.bytes() == "ERR bad_request\n" and reply.is_closed()
}

// ## Replaced ladders

fn a_repeating_page_reaches_a_new_tier() {
  expect send("bo", "WAIT") == ""
  began = Clock.monotonic()
  expect send("monitor", "ALERT api down") == "OK 1023"
  wait_until(began + 2.5s)
  expect send("monitor", "LADDER api 2s 1h") == "OK"
  expect receive_at("bo", began + 4s) == "PAGE 1023 2 3600 api down"
  expect send("bo", "ACK 1023") == "OK"
}

fn a_delivered_page_keeps_its_pager_and_deadline() {
  expect send("bo", "WAIT") == ""
  began = Clock.monotonic()
  expect send("monitor", "RAISE db cpu hot") == "OK 1024"
  expect send("flo", "WAIT") == "PAGE 1024 1 2 db raised cpu hot"
  wait_until(began + 500ms)
  expect send("monitor", "LADDER db 1h 10m") == "OK"
  expect send("monitor", "STATUS 1024") == "OK delivered 1 2 flo"
  expect receive_at("bo", began + 2s) == "PAGE 1024 2 600 db raised cpu hot"
  expect send("bo", "ACK 1024") == "OK"
}

fn a_quicker_ladder_does_not_hurry_a_page() {
  began = Clock.monotonic()
  expect send("monitor", "ALERT web slow") == "OK 1025"
  expect send("monitor", "LADDER web 1s 1h") == "OK"
  wait_until(began + 2.5s)
  expect send("monitor", "STATUS 1025") == "OK queued 1 3598"
  take_and_acknowledge(1_025)
}

// Leaves bo waiting.
fn a_page_does_not_climb_to_a_removed_tier() {
  expect send("bo", "WAIT") == ""
  began = Clock.monotonic()
  expect send("monitor", "ALERT api slow") == "OK 1026"
  wait_until(began + 500ms)
  expect send("monitor", "LADDER api 5m") == "OK"
  expect receive("bo", began + 2.5s - Clock.monotonic()) == ""
  expect send("flo", "WAIT") == "PAGE 1026 1 300 api slow"
  expect send("flo", "ACK 1026") == "OK"
}

fn only_the_latest_ladder_counts() {
  expect send("monitor", "LADDER api 2s") == "OK"
  began = Clock.monotonic()

  // These go together, since each exchange takes 100 ms here.
  replies = write("monitor", "RAISE api disk\nALERT api errors\n", 100ms)
  expect replies == "OK 1027\nOK 1028\n"
  for request in ["CLEAR api disk", "LADDER api 1m", "LADDER api 30s 20m"] {
    expect send("monitor", request) == "OK"
  }

  expect receive_at("bo", began + 2s) == "PAGE 1028 2 1200 api errors"
  wait_until(began + 2.5s)
  expect send("flo", "WAIT") == "PAGE 1027 1 30 api cleared disk"
  expect send("bo", "ACK 1028") == "OK"
  expect send("flo", "ACK 1027") == "OK"
}

fn a_new_ladder_outlasts_a_kill() {
  expect send("monitor", "LADDER api 3s") == "OK"
  began = Clock.monotonic()
  expect send("monitor", "ALERT api late") == "OK 1029"
  expect send("monitor", "LADDER api 1h 15m") == "OK"
  wait_until(began + 500ms)
  kill()
  close("bo")
  start([])

  connect_pager("bo", 2)
  expect send("bo", "WAIT") == ""
  expect receive_at("bo", began + 3s) == "PAGE 1029 2 900 api late"
  expect send("bo", "ACK 1029") == "OK"
}

// ## Troubles that keep coming back

fn wait_again(responder: Str) { _ = write(responder, "WAIT\n", 0s) }

fn raise_link(request: Str, id: Int) {
  expect send("monitor", request) == "OK {id}"
  expect receive("flo").starts_with("PAGE {id} 1 2 db raised link")
  wait_again("flo")
}

fn expect_page_at(responder: Str, time: MonotonicTime, page: Str) {
  expect receive_at(responder, time) == page
  wait_again(responder)
}

// Leaves flo and bo waiting, and returns when it began.
fn a_trouble_that_keeps_coming_back_climbs() -> MonotonicTime {
  expect send("monitor", "LADDER db 2s 1h") == "OK"
  for responder in ["flo", "bo"] { expect send(responder, "WAIT") == "" }
  began = Clock.monotonic()
  raise_link("RAISE db link down", 1_030)
  wait_until(began + 1s)
  expect send("monitor", "CLEAR db link") == "OK"
  expect_page_at("flo", began + 2s, "PAGE 1030 1 2 db cleared link down")

  wait_until(began + 2.5s)
  raise_link("RAISE db link again", 1_031)
  wait_until(began + 3s)
  expect send("monitor", "CLEAR db link") == "OK"
  expect_page_at("bo", began + 4s, "PAGE 1030 2 3600 db cleared link down")
  expect_page_at("flo", began + 4.5s, "PAGE 1031 1 2 db cleared link again")
  began
}

fn only_its_oldest_page_climbs(began: MonotonicTime) {
  wait_until(began + 5s)
  raise_link("RAISE db link", 1_032)
  expect send("monitor", "CLEAR db link") == "OK"
  expect_page_at("flo", began + 6.5s, "PAGE 1031 1 2 db cleared link again")
  expect_page_at("flo", began + 7s, "PAGE 1032 1 2 db cleared link")
  expect receive("bo", began + 7.5s - Clock.monotonic()) == ""

  expect send("bo", "ACK 1030") == "NONE\nOK"
  wait_again("bo")
  raise_link("RAISE db link", 1_033)
  expect send("monitor", "CLEAR db link") == "OK"
  expect receive_at("bo", began + 8.5s) == "PAGE 1031 2 3600 db cleared link again"
  expect send("bo", "ACK 1031") == "OK"
  expect send("flo", "ACK 1032\nACK 1033") == "NONE\nOK\nOK"
  expect not send("monitor", "TROUBLES db").contains("link")
}

// ## Look-alike pages, batches and a full service

// test/ has a monitor that sends these lines and hangs up, which a scene can't show.
fn a_batch_of_alerts_is_carried_out() {
  alerts = "ALERT big {"x".repeat(100)}\n".repeat(200)
  _ = send_batch("monitor", alerts + "LADDER new 1h\nRAISE new a\nRAISE new b\nCLEAR new a\n")
  expect send("monitor", "TROUBLES new") == "OK b 1235 paging"
  for id in 1_034..=1_235 { take_and_acknowledge(id) }
}

fn an_alert_reads_like_a_cleared_trouble() {
  expect send("monitor", "ALERT api cleared cache failed") == "OK 1236"
  expect send("monitor", "RAISE api cache failed") == "OK 1237"
  expect send("monitor", "CLEAR api cache") == "OK"
  for id in 1_236..=1_237 {
    expect send("flo", "WAIT") == "PAGE {id} 1 3600 api cleared cache failed"
  }

  for id in 1_236..=1_237 { expect send("flo", "ACK {id}") == "OK" }
  expect send("monitor", "TROUBLES api") == "OK"
}

fn an_acknowledgment_quiets_a_newer_message() {
  expect send("monitor", "RAISE api disk 80%") == "OK 1238"
  expect send("flo", "WAIT") == "PAGE 1238 1 3600 api raised disk 80%"
  expect send("monitor", "RAISE api disk 100%") == "OK 1238"
  expect send("flo", "ACK 1238") == "OK"
  expect send("monitor", "RAISE api disk 100%") == "OK 1238"
  expect send_batch("flo", "WAIT 1s\n") == ["NONE"]
  expect send("monitor", "TROUBLES api") == "OK disk 1238 quiet"
}

fn the_oldest_page_climbs_a_tier_at_a_time() {
  expect send("monitor", "LADDER top 2s 2s 1h") == "OK"
  began = Clock.monotonic()
  for (time, id) in [(0s, 1_239), (1s, 1_240), (2.5s, 1_241)] {
    wait_until(began + time)
    expect send_batch("monitor", "RAISE top link\nCLEAR top link\n") == ["OK {id}", "OK"]
    expect send("flo", "WAIT") == "PAGE {id} 1 2 top cleared link"
  }

  expect send("monitor", "STATUS 1239") == "OK queued 2 2"
  wait_until(began + 4.25s)
  expect send("monitor", "STATUS 1239") == "OK queued 3 3600"
  expect send("monitor", "STATUS 1240") == "OK queued 1 1"
  for id in 1_239..=1_241 { expect send("flo", "ACK {id}") == "OK" }
}

fn a_batch_of_waits_gets_every_page() {
  ids = List.filled_by(1_000, index => 1_242 + index)
  expect send_batch("monitor", "ALERT big\n".repeat(1_000)) == ids.map(id => "OK {id}")
  pages = send_batch("flo", "WAIT\n".repeat(1_000))
  for index, id in ids { expect pages[index].starts_with("PAGE {id} 1 ") }
  acks = ids.map(id => "ACK {id}\n").join("")
  expect send_batch("flo", acks) == List<Text>.filled(1_000, "OK")
}

fn a_refused_raise_makes_no_page_climb() {
  expect send("monitor", "LADDER full 5s 1h") == "OK"
  began = Clock.monotonic()
  expect send_batch("monitor", "RAISE full k\nCLEAR full k\n") == ["OK 2242", "OK"]
  expect send("flo", "WAIT") == "PAGE 2242 1 5 full cleared k"
  expect send_batch("monitor", "ALERT full\n".repeat(999))
    == List.filled_by(999, index => "OK {2_243 + index}")
  expect send("monitor", "RAISE full k") == "ERR too_many_pages"
  expect Clock.monotonic() < began + 5s

  wait_until(began + 5.5s)
  expect send("monitor", "STATUS 2242") == "OK queued 1 5"
}

// Sends whole lines in one write, and returns a reply for each.
fn send_batch(connection: Str, lines: Str) -> List<Text> {
  count = lines.count("\n")
  replies =
    write_bytes_until(connection, lines, 10s, sofar => sofar.bytes().count(b => b == '\n') == count)
  replies.bytes().utf8_lossy().lines().map(line => "{line}")
}
