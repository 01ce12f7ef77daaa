test "once there are too many services, the existing ones can still be changed" {
  var board = Board.new()
  for i in 0..10_000 { board.set_ladder("service-{i}", [5m]) }

  expect board.set_ladder("another", [5m]) fails :too_many_services
  expect board.set_ladder("service-0", [1m]) succeeds
}

const start = Moment.epoch()

test "a noisy service leaves room for the others, until the board is full" {
  var board = Board.new()
  for i in 0..=10 { board.set_ladder("service-{i}", [5m]) }

  for i in 0..10 {
    for _ in 0..1_000 { _ = board.open_page("service-{i}", "down", start) }
    expect board.open_page("service-{i}", "down", start) fails :too_many_pages
  }

  expect board.open_page("service-10", "down", start) fails :too_many_pages
}

test "a page remembers its latest 1,000 recipients, each once" {
  var page = Page("db", "down", [5m], start)
  for i in 0..1_000 {
    page.deliver(Holder { responder: "responder-{i}", session: i })
  }

  page.deliver(Holder { responder: "responder-0", session: 0 })
  page.deliver(Holder { responder: "ann", session: 0 })

  expect page.recipients.size == 1_000
  expect page.recipients.has("responder-0") and not page.recipients.has("responder-1")
}
