// A connection that has said which responder it's for, and at which tier.
import tasks
import server/listener
import ./board { Delivery, Refusal }
import ./engine
import ./input
import ./lobby { Lobby }
import ./page { Holder }
import ./steady_clock { SteadyClock }
import ./terms { Name, PageId, SessionId, Tier }

// How soon a waiting pager notices that the server is stopping.
const shutdown_check_interval = 1s

// However the connection ends, even in a panic, its Pager is dropped, and that runs the cleanup.
pub unique type Pager { holder: Holder, tier: Tier } cleanup Lobby.leave(holder.session)

pub fn Pager.new(responder: Name, tier: Tier) -> Pager {
  // The id is saved with each delivery, so a counter would give out the same ones after a restart.
  pager = Pager { holder: Holder { responder, session: Random.below(Int.max_value()) }, tier }
  Lobby.join(pager.holder.session)
  pager
}

// Waits in its tier's line for a page. Returns none if the pager has sent another line, `timeout`
// passes or the server is stopping. This can't use server/waiters, whose waits a line doesn't end.
pub fn Pager.wait_for_page(
  self,
  edit connection: listener.Connection,
  timeout: Duration,
) -> Delivery? {
  // A pager only asks for its own tier's pages, in its own name.
  claim before engine.deliver(tier, holder, _) { tier == @tier and holder == @holder }

  // It only asks when it's first in that tier's line, or once as it joins if the Lobby lets it.
  claim before engine.deliver(_, _, _) {
    last Lobby.is_first(@tier, @holder.session) returned true
      or (Lobby.start_waiting(@tier, @holder.session) returned true
        and engine.deliver never returned _
        and engine.deliver never failed _)
  }

  // A wait that ends with no page has taken none.
  claim if succeeds and result is none { engine.deliver never returned _ }

  deadline = Clock.monotonic() + timeout
  place = Place.join(@tier, @holder.session)
  var stage = Stage.just_joined, has_line = input.has_line(connection)
  loop {
    if place.should_ask(stage, deadline) and @take_turn() is some(delivery) { return delivery }
    if stage is :just_joined {
      stage = :about_to_block
      continue
    }

    time_left = deadline - Clock.monotonic()
    if has_line or time_left <= 0s or listener.is_draining() { return none }

    has_line = input.wait_for_line_or(
      edit connection,
      lobby.on_turn(@holder.session),
      min(time_left, shutdown_check_interval),
      () => place.has_turn(),
    )
    stage = :woken
  }
}

// A pager's place in its tier's line, which it gives up however its wait ends.
unique type Place { tier: Tier, session: SessionId, may_ask_at_once: Bool }
  cleanup Lobby.stop_waiting(tier, session)

fn Place.join(tier: Tier, session: SessionId) -> Place {
  Place { tier, session, may_ask_at_once: Lobby.start_waiting(tier, session) }
}

// How far a WAIT has got. It has a chance to ask for a page at each of these, and may wake often.
type Stage = just_joined | about_to_block | woken

fn Place.should_ask(self, stage: Stage, deadline: MonotonicTime) -> Bool {
  match stage {
    :just_joined => @may_ask_at_once
    // The dispatcher may not have seen the latest page yet, and a line mustn't end the wait first.
    :about_to_block => @is_first() and has_page_on_offer(@tier, deadline)
    :woken => @has_turn()
  }
}

fn Place.is_first(self) -> Bool { Lobby.is_first(@tier, @session) }

fn Place.has_turn(self) -> Bool { @is_first() and Lobby.is_ready(@tier) }

// If the engine can't say, the pager blocks, and the dispatcher wakes it once the disk works.
fn has_page_on_offer(tier: Tier, deadline: MonotonicTime) -> Bool {
  outlook = tasks.limit_waits(
    deadline - Clock.monotonic(),
    () => engine.outlook(SteadyClock.now()),
  ) catch _ {
    return false
  }

  outlook.ready_tiers.has(tier)
}

fn Pager.take_turn(self) -> Delivery? {
  engine.deliver(@tier, @holder, SteadyClock.now()) catch Refusal(_) {
    Lobby.recheck(@tier)  // The page has gone since the dispatcher saw it.
    return none
  }
}

pub fn Pager.acknowledge(self, id: PageId) {
  // A pager only acknowledges in its own responder's name.
  claim before engine.acknowledge(_, responder, _) { responder == @holder.responder }

  engine.acknowledge(id, @holder.responder, SteadyClock.now())
}
