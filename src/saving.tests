// Saving and loading a Board, as the engine does.
import bytes
import server/state_machine { InRows }
import ./board { Board, Row }
import ./page { Holder }

pub fn save_and_load(board: Board) -> Board {
  var loaded = Board.new()
  board.each_row(row => {
    loaded.restore(bytes.try_decode<Row>(bytes.encode(row)) else panic("it doesn't open"))
  })

  loaded
}

const ann = Holder { responder: "ann", session: 1 }

type Key = disk | link
type Change = alert | raise(Key) | clear(Key) | deliver | acknowledge | set_quiet_time | minute
type Changes = List<Change> where it.size <= 40

test "a Board that's saved and loaded is the same" (changes: Changes) {
  var board = Board.new(), now = Moment.epoch()
  board.set_ladder("db", [1m, 2m])
  board.set_clock_offset(3s)
  for change in changes {
    match change {
      :alert => _ = board.open_page("db", "down", now)
      :raise(key) => _ = board.raise("db", key.name, "down", now)
      :clear(key) => board.clear("db", key.name)
      :deliver => {
        for tier in 1..=2 {
          while board.next_on_offer(tier, now) is not none { _ = board.deliver(tier, ann, now) }
        }
      }
      :acknowledge => {
        for id in board.open.filter((_, page) => page.was_sent).keys() {
          board.acknowledge(id, "ann", now)
        }
      }
      :set_quiet_time => board.set_quiet_time("db", 2m)
      :minute => now += 1m
    }

    board.escalate(now)
    board.end_quiet_times(now)
    expect save_and_load(board) == board
  }
}
