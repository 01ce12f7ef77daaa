test "once there are too many services, the existing ones can still be changed" {
  var board = Board.new()
  for i in 0..10_000 { board.set_ladder("service-{i}", [5m]) }

  expect board.set_ladder("another", [5m]) fails :too_many_services
  expect board.set_ladder("service-0", [1m]) succeeds
}

const start = Moment.epoch()

test "a noisy service leaves room for the others, until the board is full" {
  var board = Board.new()
  for i in 0..=10 { board.set_ladder("service-{i}", [5m]) }

  for i in 0..10 {
    for _ in 0..1_000 { _ = board.open_page("service-{i}", "down", start) }
    expect board.open_page("service-{i}", "down", start) fails :too_many_pages
  }

  expect board.open_page("service-10", "down", start) fails :too_many_pages
}

test "a page remembers its latest 1,000 recipients, each once" {
  var page = Page("db", "down", [5m], start)
  for i in 0..1_000 {
    page.deliver(Holder { responder: "responder-{i}", session: i })
  }

  page.deliver(Holder { responder: "responder-0", session: 0 })
  page.deliver(Holder { responder: "ann", session: 0 })

  expect page.recipients.size == 1_000
  expect page.recipients.has("responder-0") and not page.recipients.has("responder-1")
}

test "a page that repeats goes behind the others at its tier" {
  var board = Board.new()
  board.set_ladder("db", [5m])
  _ = board.open_page("db", "old", start)
  _ = board.open_page("db", "new", start + 1m)
  expect board.next_on_offer(1, start + 5m - 1us) == 1
  expect board.next_on_offer(1, start + 5m) == 2

  board.escalate(start + 5m)
  expect board.next_on_offer(1, start + 5m) == 2
}

test "a timeout that runs past the end of time doesn't wrap around" {
  var board = Board.new()
  board.set_ladder("db", [Duration.from_ms(Int.max_value()), 1s])
  _ = board.open_page("db", "down", start + 1h)
  board.escalate(start + 24h * 365_000)
  expect board.open[1].tier == 1
}
