import ./saving { save_and_load }

test "once there are too many services, the existing ones can still be changed" {
  var board = Board.new()
  for i in 0..10_000 { board.set_ladder("service-{i}", [5m]) }

  expect board.set_ladder("another", [5m]) fails :too_many_services
  expect board.set_ladder("service-0", [1m]) succeeds
}

const start = Moment.epoch()

test "a noisy service leaves room for the others, until the board is full" {
  var board = Board.new()
  for i in 0..=10 { board.set_ladder("service-{i}", [5m]) }

  for i in 0..10 {
    for _ in 0..1_000 { _ = board.open_page("service-{i}", "down", start) }
    expect board.open_page("service-{i}", "down", start) fails :too_many_pages
  }

  expect board.open_page("service-10", "down", start) fails :too_many_pages
}

test "on a full board, a RAISE is refused only if it would open a page, and then changes nothing" {
  var board = Board.new()
  for i in 0..=10 { board.set_ladder("service-{i}", [5m]) }
  for i in 0..10_000 {
    _ = board.raise("service-{i % 10}", "key-{i}", "down", start)
  }

  before = board
  expect board.raise(each("service-0", "service-10"), "new", "down", start) fails :too_many_pages
  expect board == before
  expect board.raise("service-0", "key-0", "still down", start) == 1
}

test "a page remembers its latest 1,000 recipients, each once" {
  var page = Page("db", "down", [5m], start)
  for i in 0..1_000 {
    page.deliver(Holder { responder: "responder-{i}", session: i })
  }

  page.deliver(Holder { responder: "responder-0", session: 0 })
  page.deliver(Holder { responder: "ann", session: 0 })

  expect page.recipients.size == 1_000
  expect page.recipients.has("responder-0") and not page.recipients.has("responder-1")
}

const ann = Holder { responder: "ann", session: 1 }

test "a page's first recipient isn't an extra one, and nor is one that it was sent to before" {
  var board = Board.new()
  board.set_ladder("db", [5m])
  _ = board.open_page("db", "down", start)
  expect not board.is_extra_recipient(1, "bo", start)

  _ = board.deliver(1, ann, start)
  expect not board.is_extra_recipient(1, "bo", start)  // There's nothing to send him.
  board.release(Set.of([ann.session]))
  expect board.is_extra_recipient(1, "bo", start) and not board.is_extra_recipient(1, "ann", start)
}

test "cleared pages take up room until they're acknowledged" {
  var board = Board.new()
  board.set_ladder("db", [5m])
  for i in 0..1_000 {
    _ = board.raise("db", "key-{i}", "", start)
    board.clear("db", "key-{i}")
  }

  id = board.deliver(1, ann, start).id
  expect board.open_page("db", "down", start) fails :too_many_pages
  board.acknowledge(id, "ann", start)
  expect board.open_page("db", "down", start) == 1_001
}

test "a page that repeats goes behind the others at its tier only if it was sent" {
  var board = Board.new()
  board.set_ladder("db", [5m])
  _ = board.open_page("db", "old", start)
  _ = board.open_page("db", "new", start + 1m)
  was_sent = each(true, false)
  if was_sent { _ = board.deliver(1, ann, start + 2m) }
  board.release(Set.of([ann.session]))
  expect board.next_on_offer(1, start + 5m - 1us) == 1
  expect board.next_on_offer(1, start + 5m) == 2

  board.escalate(start + 5m)
  expect board.next_on_offer(1, start + 5m) == if was_sent { 2 } else { 1 }
}

test "a cleared page that repeats below the top goes behind the others only if it was sent" {
  var board = Board.new()
  board.set_ladder("db", [5m, 5m])
  _ = board.raise("db", "disk", "old", start)
  _ = board.open_page("db", "new", start + 1m)
  was_sent = each(true, false)
  if was_sent { _ = board.deliver(1, ann, start + 2m) }
  board.clear("db", "disk")

  board.escalate(start + 5m)
  expect board.next_on_offer(1, start + 5m) == if was_sent { 2 } else { 1 }
}

test "a timeout that runs past the end of time doesn't wrap around" {
  var board = Board.new()
  board.set_ladder("db", [Duration.from_ms(Int.max_value()), 1s])
  _ = board.open_page("db", "down", start + 1h)
  board.escalate(start + 24h * 365_000)
  expect board.open[1].tier == 1
}

// Raises one of db's troubles, and has ann acknowledge its page.
fn Board.make_quiet(edit self, key: Name, now: Moment) {
  id = @raise("db", key, "", now)
  expect @deliver(1, ann, now).id == id
  @acknowledge(id, "ann", now)
}

test "a trouble is quiet until the very moment that its time is up" {
  var board = Board.new()
  board.set_ladder("db", [5m])
  board.make_quiet("disk", start)

  before = board
  expect board.raise("db", "disk", "fuller", start + 1h - 1us) == 1 and board == before
  expect board.troubles("db", start + 1h - 1us) == [Listing { key: "disk", id: 1, is_quiet: true }]
  expect board.troubles("db", start + 1h) == []
  expect board.raise("db", "disk", "fuller", start + 1h) == 2
}

test "one quiet trouble too many forgets the one that was acknowledged earliest" {
  var board = Board.new()
  board.set_ladder("db", [5m])

  // The first to be acknowledged has neither the lowest id nor the earliest end.
  for key in ["late", "early"] {
    _ = board.raise("db", key, "", start)
    _ = board.deliver(1, ann, start)
  }

  board.acknowledge(2, "ann", start)
  board.set_quiet_time("db", 1m)
  board.acknowledge(1, "ann", start)

  // One that has ended or been cleared takes up no room.
  board.set_quiet_time("db", 1s)
  board.make_quiet("brief", start)
  board.set_quiet_time("db", 1h)
  for i in 0..997 { board.make_quiet("key-{i}", start) }
  now = start + 1s
  board.clear("db", "key-0")
  for key in ["a", "b"] { board.make_quiet(key, now) }
  expect board.raise("db", "early", "", now) == 2

  board.make_quiet("c", now)
  expect board.raise("db", "late", "", now) == 1
  expect board.raise("db", "early", "", now) == 1_004
}

test "a quiet time that runs past the end of time doesn't wrap around, and can be saved" {
  var board = Board.new()
  board.set_ladder("db", [5m])
  board.set_quiet_time("db", Duration.from_ms(Int.max_value()))
  board.make_quiet("disk", start + 1h)
  board = save_and_load(board)
  expect board.raise("db", "disk", "", start + 24h * 365_000) == 1
}

// What happens in one second of a trouble that nobody answers. Each pager takes all that it can.
data Second { is_raised: Bool, is_cleared: Bool, takes_before_clear: Bool, takes_after_clear: Bool }

type Seconds = List<Second> where it.size <= 6
type ShortTimeout = Int where 1 <= it <= 4  // in seconds
type ShortLadder = List<ShortTimeout> where 1 <= it.size <= 4

fn Board.deliver_all(edit self, now: Moment) {
  for tier in 1..=4 {
    while @next_on_offer(tier, now) is not none { _ = @deliver(tier, ann, now) }
  }
}

test "if nobody answers, a trouble that keeps coming back reaches the top of its ladder" (
  timeouts: ShortLadder,
  first: Second,
  others: Seconds,
) {
  var board = Board.new(), now = start
  board.set_ladder("db", timeouts.map(seconds => seconds * 1s))

  // The same few seconds go round and round, and the trouble is raised in at least one.
  for _ in 0..50 {
    for second in [Second { ..first, is_raised: true }] + others {
      if second.is_raised { _ = board.raise("db", "link", "down", now) }
      if second.takes_before_clear { board.deliver_all(now) }
      if second.is_cleared { board.clear("db", "link") }
      if second.takes_after_clear { board.deliver_all(now) }
      now += 1s
      board.escalate(now)
    }
  }

  expect board.open.any((_, page) => page.tier == timeouts.size)
}
