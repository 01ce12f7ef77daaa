import ./saving { from_hex, load_whole, save_and_load }

test "once there are too many services, the existing ones can still be changed" {
  var board = Board.new()
  for i in 0..10_000 { board.set_ladder("service-{i}", [5m]) }

  expect board.set_ladder("another", [5m]) fails :too_many_services
  expect board.set_ladder("service-0", [1m]) succeeds
}

const start = Moment.epoch()

test "a noisy service leaves room for the others, until the board is full" {
  var board = Board.new()
  for i in 0..=10 { board.set_ladder("service-{i}", [5m]) }

  for i in 0..10 {
    for _ in 0..1_000 { _ = board.open_page("service-{i}", "down", start) }
    expect board.open_page("service-{i}", "down", start) fails :too_many_pages
  }

  expect board.open_page("service-10", "down", start) fails :too_many_pages
}

test "on a full board, a RAISE is refused only if it would open a page, and then changes nothing" {
  var board = Board.new()
  for i in 0..=10 { board.set_ladder("service-{i}", [5m]) }
  for i in 0..10_000 {
    _ = board.raise("service-{i % 10}", "key-{i}", "down", start)
  }

  before = board
  expect board.raise(each("service-0", "service-10"), "new", "down", start) fails :too_many_pages
  expect board == before
  expect board.raise("service-0", "key-0", "still down", start) == 1
}

test "a page remembers its latest 1,000 recipients, each once" {
  var page = Page("db", "down", [5m], start)
  for i in 0..1_000 {
    page.deliver(Holder { responder: "responder-{i}", session: i })
  }

  page.deliver(Holder { responder: "responder-0", session: 0 })
  page.deliver(Holder { responder: "ann", session: 0 })

  expect page.recipients.size == 1_000
  expect page.recipients.has("responder-0") and not page.recipients.has("responder-1")
}

const ann = Holder { responder: "ann", session: 1 }

test "a page's first recipient isn't an extra one, and nor is one that it was sent to before" {
  var board = Board.new()
  board.set_ladder("db", [5m])
  _ = board.open_page("db", "down", start)
  expect not board.is_extra_recipient(1, "bo", start)

  _ = board.deliver(1, ann, start)
  expect not board.is_extra_recipient(1, "bo", start)  // There's nothing to send him.
  board.release(Set.of([ann.session]))
  expect board.is_extra_recipient(1, "bo", start) and not board.is_extra_recipient(1, "ann", start)
}

test "cleared pages take up room until they're acknowledged" {
  var board = Board.new()
  board.set_ladder("db", [5m])
  for i in 0..1_000 {
    _ = board.raise("db", "key-{i}", "", start)
    board.clear("db", "key-{i}")
  }

  id = board.deliver(1, ann, start).id
  expect board.open_page("db", "down", start) fails :too_many_pages
  board.acknowledge(id, "ann", start)
  expect board.open_page("db", "down", start) == 1_001
}

test "a page that repeats goes behind the others at its tier only if it was sent" {
  var board = Board.new()
  board.set_ladder("db", [5m])
  _ = board.open_page("db", "old", start)
  _ = board.open_page("db", "new", start + 1m)
  was_sent = each(true, false)
  if was_sent { _ = board.deliver(1, ann, start + 2m) }
  board.release(Set.of([ann.session]))
  expect board.next_on_offer(1, start + 5m - 1us) == 1
  expect board.next_on_offer(1, start + 5m) == 2

  board.escalate(start + 5m)
  expect board.next_on_offer(1, start + 5m) == if was_sent { 2 } else { 1 }
}

test "a cleared page that repeats below the top goes behind the others only if it was sent" {
  var board = Board.new()
  board.set_ladder("db", [5m, 5m])
  _ = board.raise("db", "disk", "old", start)
  _ = board.open_page("db", "new", start + 1m)
  was_sent = each(true, false)
  if was_sent { _ = board.deliver(1, ann, start + 2m) }
  board.clear("db", "disk")

  board.escalate(start + 5m)
  expect board.next_on_offer(1, start + 5m) == if was_sent { 2 } else { 1 }
}

// A Board with three of version 1's pages, on a ladder of 5m, opened a minute apart. Page 1 was
// sent to ann and has repeated at 5m, and then page 2 was sent to bo's session 8.
const version_1_board = """
  8597170b3cb9b069caeed4660187ab1c0021162cbb88c9bbcec958e91b00a3e1116143616e6e4161426462ea0100a3e1
  11e0010287ab1c0021162cbb88c9bbcec958e91b008793036142626f4162426462ea0100a3e11182a88f8fb10842626f
  010387ab1c0021162cbb88c9bbcec958e91b000e2707604163426462ea0100a3e111e001040062426462ea0100a3e111
  60
  """

test "pages that version 1 saved keep their order, and one that had a pager was sent" {
  var board = load_whole(version_1_board)
  expect board.open[1].recipients == ["ann"] and board.open[1].deadline() == start + 10m
  expect board.open[2].holder == Holder { responder: "bo", session: 8 }
  board.release(Set.of([8]))

  (now, order) = each((start + 5m, [2, 3, 1]), (start + 10m, [3, 1, 2]))
  board.escalate(now)
  for id in order { expect board.deliver(1, ann, now).id == id }
}

// A Board with three of version 2's pages, all opened at the start, when the ladders were db 5m 10m
// and web 4m. At 5m, db's page 1 climbed, and web's page 2 and db's cleared page 3 repeated. Then
// ann was sent pages 1 and 2, and the ladders became db 1m 2m 3m and web 1h 20m.
const version_2_board = """
  8997170b3c364d10769ca9b9b069caeed422d866018b00004d19ab1c0021162c0747bb88c9bbcec958e991ef021b00a3
  e1111b00a3e1116143616e6e4161e0426462ea0200a3e1110046c32382a88f8fb10143616e6e0201028b00004d19ab1c
  0021162c0747bb88c9bbcec958e991ef02001b00a3e1116143616e6e4162e043776562ea01001c4e0e82a88f8fb10143
  616e6e0101038b00004d19ab1c0021162c0747bb88c9bbcec958e991ef02001b00a3e11160416383c74a79a03ae5c01a
  f4446469736b00426462ea0200a3e1110046c323e0010004e0606262426462446469736b030064426462ea0300879303
  000e27070095ba0a43776562ea0200a493d6008c86476060
  """

test "pages that version 2 saved keep their deadlines, and then follow their services' ladders" {
  var board = load_whole(version_2_board)
  expect board.open.map((_, page) => (page.tier, page.joined - start, page.deadline() - start))
    == [(2, 5m, 15m), (1, 0s, 9m), (1, 0s, 10m)]
  expect board.open[2].holder == ann and board.open[2].recipients == ["ann"]
  expect board.open[2].was_sent and not board.open[3].was_sent
  expect board.open[3].message == "c"
  expect board.open[3].trouble == Trouble { key: "disk", state: :cleared }

  now = start + 15m
  board.escalate(now)
  expect board.open.map((_, page) => (page.tier, page.deadline() - now))
    == [(3, 3m), (2, 20m), (1, 1m)]
}

// The last Board that was saved whole. ann has acknowledged page 1, and been sent page 2 as
// cleared.
const whole_board = """
  8997170b3c364d10769ca9b9b069caeed422d864028b00007e144d19ab1c0021162c0747bb88cec958e991ef031b00a3
  e11100006143616e6e416183c74a79a03ae5c0899f446c696e6b0042646282a88f8fb10143616e6e0101038b00007e14
  4d19ab1c0021162c0747bb88cec958e991ef031b00a3e111000060416283c74a79a03ae5c0b54c4363707500426462e0
  0100041b008c8647624264621b008c8647626242646243637075031ac0c62d62426462ea0200a3e1110046c323620143
  616e6e6242646282939bafd81b008c864762446469736b83ab1cd85dfa9b00011b008c8647
  """

test "a Board that was saved whole keeps all that it had, and its troubles climb when they're back" {
  var board = save_and_load(load_whole(whole_board))
  expect board.ladders["db"] == [5m, 10m] and board.quiet_time("db") == 20m
  expect board.clock_offset == 3s and board.outlook(start).next_quiet_end == start + 20m
  expect board.status(1) == :acknowledged("ann") and board.open[2].holder == ann
  expect ["disk", "cpu", "link"].map(key => board.raise("db", key, "", start)) == [1, 3, 4]

  board.escalate(start + 5m)
  expect board.open[2].tier == 2 and board.open[2].message == "a"
}

test "a Board that was saved whole is refused if one of its pages has no ladder" {
  var board = Board.new()
  damaged = whole_board.replace("\n", "").replace("6e6b00426462", "6e6b00426463")  // db becomes dc.
  expect not board.restore_whole(from_hex(damaged))
}

type Key = disk | link
type Change = alert | raise(Key) | clear(Key) | deliver | acknowledge | set_quiet_time | minute
type Changes = List<Change> where it.size <= 40

test "a Board that's saved and loaded is the same" (changes: Changes) {
  var board = Board.new(), now = start
  board.set_ladder("db", [1m, 2m])
  board.set_clock_offset(3s)
  for change in changes {
    match change {
      :alert => _ = board.open_page("db", "down", now)
      :raise(key) => _ = board.raise("db", key.name, "down", now)
      :clear(key) => board.clear("db", key.name)
      :deliver => board.deliver_all(now)
      :acknowledge => {
        for id in board.open.filter((_, page) => page.was_sent).keys() {
          board.acknowledge(id, "ann", now)
        }
      }
      :set_quiet_time => board.set_quiet_time("db", 2m)
      :minute => now += 1m
    }

    board.escalate(now)
    board.end_quiet_times(now)
    expect save_and_load(board) == board
  }
}

test "a timeout that runs past the end of time doesn't wrap around" {
  var board = Board.new()
  board.set_ladder("db", [Duration.from_ms(Int.max_value()), 1s])
  _ = board.open_page("db", "down", start + 1h)
  board.escalate(start + 24h * 365_000)
  expect board.open[1].tier == 1
}

// Raises one of db's troubles, and has ann acknowledge its page.
fn Board.make_quiet(edit self, key: Name, now: Moment) {
  id = @raise("db", key, "", now)
  expect @deliver(1, ann, now).id == id
  @acknowledge(id, "ann", now)
}

test "a trouble is quiet until the very moment that its time is up" {
  var board = Board.new()
  board.set_ladder("db", [5m])
  board.make_quiet("disk", start)

  before = board
  expect board.raise("db", "disk", "fuller", start + 1h - 1us) == 1 and board == before
  expect board.troubles("db", start + 1h - 1us) == [Listing { key: "disk", id: 1, is_quiet: true }]
  expect board.troubles("db", start + 1h) == []
  expect board.raise("db", "disk", "fuller", start + 1h) == 2
}

test "one quiet trouble too many forgets the one that was acknowledged earliest" {
  var board = Board.new()
  board.set_ladder("db", [5m])

  // The first to be acknowledged has neither the lowest id nor the earliest end.
  for key in ["late", "early"] {
    _ = board.raise("db", key, "", start)
    _ = board.deliver(1, ann, start)
  }

  board.acknowledge(2, "ann", start)
  board.set_quiet_time("db", 1m)
  board.acknowledge(1, "ann", start)

  // One that has ended or been cleared takes up no room.
  board.set_quiet_time("db", 1s)
  board.make_quiet("brief", start)
  board.set_quiet_time("db", 1h)
  for i in 0..997 { board.make_quiet("key-{i}", start) }
  now = start + 1s
  board.clear("db", "key-0")
  for key in ["a", "b"] { board.make_quiet(key, now) }
  expect board.raise("db", "early", "", now) == 2

  board.make_quiet("c", now)
  expect board.raise("db", "late", "", now) == 1
  expect board.raise("db", "early", "", now) == 1_004
}

test "a quiet time that runs past the end of time doesn't wrap around, and can be saved" {
  var board = Board.new()
  board.set_ladder("db", [5m])
  board.set_quiet_time("db", Duration.from_ms(Int.max_value()))
  board.make_quiet("disk", start + 1h)
  board = save_and_load(board)
  expect board.raise("db", "disk", "", start + 24h * 365_000) == 1
}

// What happens in one second of a trouble that nobody answers. Each pager takes all that it can.
data Second { is_raised: Bool, is_cleared: Bool, takes_before_clear: Bool, takes_after_clear: Bool }

type Seconds = List<Second> where it.size <= 6
type ShortTimeout = Int where 1 <= it <= 4  // in seconds
type ShortLadder = List<ShortTimeout> where 1 <= it.size <= 4

fn Board.deliver_all(edit self, now: Moment) {
  for tier in 1..=4 {
    while @next_on_offer(tier, now) is not none { _ = @deliver(tier, ann, now) }
  }
}

test "if nobody answers, a trouble that keeps coming back reaches the top of its ladder" (
  timeouts: ShortLadder,
  first: Second,
  others: Seconds,
) {
  var board = Board.new(), now = start
  board.set_ladder("db", timeouts.map(seconds => seconds * 1s))

  // The same few seconds go round and round, and the trouble is raised in at least one.
  for _ in 0..50 {
    for second in [Second { ..first, is_raised: true }] + others {
      if second.is_raised { _ = board.raise("db", "link", "down", now) }
      if second.takes_before_clear { board.deliver_all(now) }
      if second.is_cleared { board.clear("db", "link") }
      if second.takes_after_clear { board.deliver_all(now) }
      now += 1s
      board.escalate(now)
    }
  }

  expect board.open.any((_, page) => page.tier == timeouts.size)
}
