test "once there are too many services, the existing ones can still be changed" {
  var board = Board.new()
  for i in 0..10_000 { board.set_ladder("service-{i}", [5m]) }

  expect board.set_ladder("another", [5m]) fails :too_many_services
  expect board.set_ladder("service-0", [1m]) succeeds
}

const start = Moment.epoch()

test "a noisy service leaves room for the others, until the board is full" {
  var board = Board.new()
  for i in 0..=10 { board.set_ladder("service-{i}", [5m]) }

  for i in 0..10 {
    for _ in 0..1_000 { _ = board.open_page("service-{i}", "down", start) }
    expect board.open_page("service-{i}", "down", start) fails :too_many_pages
  }

  expect board.open_page("service-10", "down", start) fails :too_many_pages
}
