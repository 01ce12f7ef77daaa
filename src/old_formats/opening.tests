// What earlier builds saved at a clean stop still opens.
import bytes
import codec
import server/state_machine { InRows }
import ../board { Board, Row }
import ../page { Holder, Trouble }
import ../saving { save_and_load }

const start = Moment.epoch()
const ann = Holder { responder: "ann", session: 1 }

fn from_hex(text: Str) -> List<u8> {
  codec.from_hex(text.replace("\n", "")) else panic("it's hex")
}

// Loads what an earlier build saved in one piece.
fn load_whole(hex: Str) -> Board {
  var board = Board.new()
  if not board.restore_whole(from_hex(hex)) { panic("it doesn't open") }
  board
}

// A Board with three of version 1's pages, on a ladder of 5m, opened a minute apart. Page 1 was
// sent to ann and has repeated at 5m, and then page 2 was sent to bo's session 8.
const version_1_board = """
  8597170b3cb9b069caeed4660187ab1c0021162cbb88c9bbcec958e91b00a3e1116143616e6e4161426462ea0100a3e1
  11e0010287ab1c0021162cbb88c9bbcec958e91b008793036142626f4162426462ea0100a3e11182a88f8fb10842626f
  010387ab1c0021162cbb88c9bbcec958e91b000e2707604163426462ea0100a3e111e001040062426462ea0100a3e111
  60
  """

test "pages that version 1 saved keep their order, and one that had a pager was sent" {
  var board = load_whole(version_1_board)
  expect board.open[1].recipients == ["ann"] and board.open[1].deadline() == start + 10m
  expect board.open[2].holder == Holder { responder: "bo", session: 8 }
  board.release(Set.of([8]))

  (now, order) = each((start + 5m, [2, 3, 1]), (start + 10m, [3, 1, 2]))
  board.escalate(now)
  for id in order { expect board.deliver(1, ann, now).id == id }
}

// What the last build without troubles saved: a Board with two alerts on a ladder of two tiers, the
// first of them sent to ann.
const earlier_board = """
  8597170b3cb9b069caeed464018a00004d19ab1c0021162cbb88c9bbcec958e991ef0200006143616e6e4161426462ea
  0200a3e11100a3e11182a88f8fb10143616e6e0101028a00004d19ab1c0021162cbb88c9bbcec958e991ef0200006041
  62426462ea0200a3e11100a3e111e00100030062426462ea0200a3e11100a3e11160
  """

test "a snapshot from before troubles still opens, and its pages are alerts" {
  var board = load_whole(earlier_board)
  now = Moment.epoch()
  board.acknowledge(1, "ann", now)
  expect board.status(1) == :acknowledged("ann")

  expect board.quiet_time("db") == 1h and board.troubles("db", now) == []
  board.clear("db", "b")
  expect board.raise("db", "b", "", now) == 3
  board.escalate(now + 5m)
  expect board.open[2].tier == 2
}

// A Board with three of version 2's pages, all opened at the start, when the ladders were db 5m 10m
// and web 4m. At 5m, db's page 1 climbed, and web's page 2 and db's cleared page 3 repeated. Then
// ann was sent pages 1 and 2, and the ladders became db 1m 2m 3m and web 1h 20m.
const version_2_board = """
  8997170b3c364d10769ca9b9b069caeed422d866018b00004d19ab1c0021162c0747bb88c9bbcec958e991ef021b00a3
  e1111b00a3e1116143616e6e4161e0426462ea0200a3e1110046c32382a88f8fb10143616e6e0201028b00004d19ab1c
  0021162c0747bb88c9bbcec958e991ef02001b00a3e1116143616e6e4162e043776562ea01001c4e0e82a88f8fb10143
  616e6e0101038b00004d19ab1c0021162c0747bb88c9bbcec958e991ef02001b00a3e11160416383c74a79a03ae5c01a
  f4446469736b00426462ea0200a3e1110046c323e0010004e0606262426462446469736b030064426462ea0300879303
  000e27070095ba0a43776562ea0200a493d6008c86476060
  """

test "pages that version 2 saved keep their deadlines, and then follow their services' ladders" {
  var board = load_whole(version_2_board)
  expect board.open.map((_, page) => (page.tier, page.joined - start, page.deadline() - start))
    == [(2, 5m, 15m), (1, 0s, 9m), (1, 0s, 10m)]
  expect board.open[2].holder == ann and board.open[2].recipients == ["ann"]
  expect board.open[2].was_sent and not board.open[3].was_sent
  expect board.open[3].message == "c"
  expect board.open[3].trouble == Trouble { key: "disk", state: :cleared }

  now = start + 15m
  board.escalate(now)
  expect board.open.map((_, page) => (page.tier, page.deadline() - now))
    == [(3, 3m), (2, 20m), (1, 1m)]
}

// The last Board that was saved whole. ann has acknowledged page 1, and been sent page 2 as
// cleared.
const whole_board = """
  8997170b3c364d10769ca9b9b069caeed422d864028b00007e144d19ab1c0021162c0747bb88cec958e991ef031b00a3
  e11100006143616e6e416183c74a79a03ae5c0899f446c696e6b0042646282a88f8fb10143616e6e0101038b00007e14
  4d19ab1c0021162c0747bb88cec958e991ef031b00a3e111000060416283c74a79a03ae5c0b54c4363707500426462e0
  0100041b008c8647624264621b008c8647626242646243637075031ac0c62d62426462ea0200a3e1110046c323620143
  616e6e6242646282939bafd81b008c864762446469736b83ab1cd85dfa9b00011b008c8647
  """

test "a Board that was saved whole keeps all that it had, and its troubles climb when they're back" {
  var board = save_and_load(load_whole(whole_board))
  expect board.ladders["db"] == [5m, 10m] and board.quiet_time("db") == 20m
  expect board.clock_offset == 3s and board.outlook(start).next_quiet_end == start + 20m
  expect board.status(1) == :acknowledged("ann") and board.open[2].holder == ann
  expect ["disk", "cpu", "link"].map(key => board.raise("db", key, "", start)) == [1, 3, 4]

  board.escalate(start + 5m)
  expect board.open[2].tier == 2 and board.open[2].message == "a"
}

test "a Board that was saved whole is refused if one of its pages has no ladder" {
  var board = Board.new()
  damaged = whole_board.replace("\n", "").replace("6e6b00426462", "6e6b00426463")  // db becomes dc.
  expect not board.restore_whole(from_hex(damaged))
}

// A cleared page's row, from when its mark was called `came_back`.
const came_back_row = """
  c29717018b00007e144d19ab1c0021162c0747bb88cec958e991ef031b00a3e111000060416183c74a79a03ae5c01af4
  446c696e6b01426462e00100
  """

test "a page that was saved as having come back is bound to climb, and is saved as it was" {
  row = bytes.try_decode<Row>(from_hex(came_back_row)) else panic("it doesn't open")
  expect row is :open(1, page)
    and page.trouble == Trouble { key: "link", state: :cleared, is_bound_to_climb: true }
  expect bytes.encode(row) == from_hex(came_back_row)
}
