// Runs generated steps on a Board and on a plain list for each tier, and compares their order.
import bytes
import ./board { Board }
import ./page { Holder }
import ./terms { Ladder, PageId, Tier }

type LowTier = Int where 1 <= it <= 2

// The timeouts are so short that pages often repeat, and often join a queue at the same moment.
type Shape = quick | slow | tall

fn Shape.ladder(self) -> Ladder {
  match self {
    :quick => [1s]
    :slow => [3s]
    :tall => [1s, 2s]
  }
}

type Step = alert(Shape) | deliver(LowTier) | disconnect | restart | second | outage
type Steps = List<Step> where it.size <= 30

data Entry { id: PageId, ladder: Ladder, joined: Moment, deadline: Moment, was_sent: Bool = false }

type Queues { tiers: List<List<Entry>> = [[], []] }

// Puts a page at the back, but ahead of those with higher ids that joined at the same moment.
fn Queues.join(edit self, tier: Int, id: PageId, ladder: Ladder, now: Moment) {
  edit queue = @tiers[tier - 1]
  place = queue.find_where(other => other.joined == now and other.id > id) else queue.size
  queue.insert(place, Entry { id, ladder, joined: now, deadline: now + ladder[tier - 1] })
}

fn Queues.run_timers(edit self, now: Moment) {
  var movers = List<(Int, Entry)>()
  for tier in 1..=2 {
    var stayers = List<Entry>()
    for entry in @tiers[tier - 1] {
      if now < entry.deadline {
        stayers.push(entry)
      } else if tier < entry.ladder.size {
        movers.push((tier + 1, entry))
      } else if entry.was_sent {
        movers.push((tier, entry))
      } else {
        stayers.push(Entry { ..entry, deadline: now + entry.ladder[tier - 1] })
      }
    }

    @tiers[tier - 1] = stayers
  }

  for (tier, entry) in movers { @join(tier, entry.id, entry.ladder, now) }
}

const ann = Holder { responder: "ann", session: 1 }

// Returns the order in which a tier's pages would be sent, if no pager held any.
fn order_on(take board: Board, tier: Tier, now: Moment) -> List<PageId> {
  board.release(Set.of([ann.session]))
  var ids = List<PageId>()
  loop {
    delivery = board.deliver(tier, ann, now) catch :nothing_queued { return ids }
    ids.push(delivery.id)
  }
}

test "a page only moves back in its tier's queue after it has been sent" (steps: Steps) {
  var board = Board.new(), queues = Queues {}, now = Moment.epoch()
  for step in steps {
    match step {
      :alert(shape) => {
        board.set_ladder("db", shape.ladder())
        queues.join(1, board.open_page("db", "down", now), shape.ladder(), now)
      }
      :deliver(tier) => {
        delivery = board.deliver(tier, ann, now) catch :nothing_queued { continue }
        for edit entry in queues.tiers[tier - 1] {
          if entry.id == delivery.id { entry.was_sent = true }
        }
      }
      :disconnect => board.release(Set.of([ann.session]))
      :restart => board = bytes.try_decode<Board>(bytes.encode(board)) else panic("it was saved")
      :second => now += 1s
      :outage => now += 1m
    }

    board.escalate(now)
    queues.run_timers(now)
    for tier in 1..=2 {
      expect order_on(board, tier, now) == queues.tiers[tier - 1].map(entry => entry.id)
    }
  }
}
