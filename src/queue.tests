// Runs generated steps on a Board and on a plain list for each tier, and compares their order.
import ./board { Board }
import ./page { Holder }
import ./saving { save_and_load }
import ./terms { Ladder, PageId, Tier }

type LowTier = Int where 1 <= it <= 2

// The timeouts are so short that pages often repeat, and often join a queue at the same moment.
type Shape = quick | slow | tall

fn Shape.ladder(self) -> Ladder {
  match self {
    :quick => [1s]
    :slow => [3s]
    :tall => [1s, 2s]
  }
}

// Each service starts with the ladder that it's named after.
type Step =
  | alert(service: Shape)
  | set_ladder(service: Shape, to: Shape)
  | deliver(LowTier)
  | disconnect
  | restart
  | second
  | outage

type Steps = List<Step> where it.size <= 30

data Entry { id: PageId, service: Shape, joined: Moment, deadline: Moment, was_sent: Bool = false }

type Queues { ladders: Map<Shape, Ladder> = Map(), tiers: List<List<Entry>> = [[], []] }

fn Queues.timeout(self, service: Shape, tier: Int) -> Duration {
  @ladders[service].first_items(tier).last() else panic("tiers start at 1")
}

// Puts a page at the back, but ahead of those with higher ids that joined at the same moment.
fn Queues.join(edit self, tier: Int, id: PageId, service: Shape, now: Moment) {
  deadline = now + @timeout(service, tier)
  edit queue = @tiers[tier - 1]
  place = queue.find_where(other => other.joined == now and other.id > id) else queue.size
  queue.insert(place, Entry { id, service, joined: now, deadline })
}

fn Queues.run_timers(edit self, now: Moment) {
  var movers = List<(Int, Entry)>()
  for tier in 1..=2 {
    var stayers = List<Entry>()
    for entry in @tiers[tier - 1] {
      if now < entry.deadline {
        stayers.push(entry)
      } else if tier < @ladders[entry.service].size {
        movers.push((tier + 1, entry))
      } else if entry.was_sent {
        movers.push((tier, entry))
      } else {
        stayers.push(Entry { ..entry, deadline: now + @timeout(entry.service, tier) })
      }
    }

    @tiers[tier - 1] = stayers
  }

  for (tier, entry) in movers { @join(tier, entry.id, entry.service, now) }
}

const ann = Holder { responder: "ann", session: 1 }

// Returns the order in which a tier's pages would be sent, if no pager held any.
fn order_on(take board: Board, tier: Tier, now: Moment) -> List<PageId> {
  board.release(Set.of([ann.session]))
  var ids = List<PageId>()
  loop {
    delivery = board.deliver(tier, ann, now) catch :nothing_queued { return ids }
    ids.push(delivery.id)
  }
}

test "a page only moves back in its tier's queue after it has been sent" (steps: Steps) {
  var board = Board.new(), queues = Queues {}, now = Moment.epoch()
  for step in Shape.all.map(shape => Step.set_ladder(shape, shape)) + steps {
    match step {
      :alert(service) => queues.join(1, board.open_page(service.name, "down", now), service, now)
      :set_ladder(service, shape) => {
        board.set_ladder(service.name, shape.ladder())
        queues.ladders[service] = shape.ladder()
      }
      :deliver(tier) => {
        delivery = board.deliver(tier, ann, now) catch :nothing_queued { continue }
        for edit entry in queues.tiers[tier - 1] {
          if entry.id == delivery.id { entry.was_sent = true }
        }
      }
      :disconnect => board.release(Set.of([ann.session]))
      :restart => board = save_and_load(board)
      :second => now += 1s
      :outage => now += 1m
    }

    board.escalate(now)
    queues.run_timers(now)
    for tier in 1..=2 {
      expect order_on(board, tier, now) == queues.tiers[tier - 1].map(entry => entry.id)
    }
  }
}
