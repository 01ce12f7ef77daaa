// A connection that has said which responder it's for, and at which tier.
import error
import server/listener
import server/waiters
import ./board { Delivery, Refusal }
import ./engine
import ./lobby { Lobby }
import ./page { Holder }
import ./steady_clock { SteadyClock }
import ./terms { Name, PageId, Tier }

// However the connection ends, even in a panic, its Pager is dropped, and that runs the cleanup.
pub unique type Pager { holder: Holder, tier: Tier } cleanup Lobby.leave(holder.session)

pub fn Pager.new(responder: Name, tier: Tier) -> Pager {
  // The id is saved with each delivery, so a counter would give out the same ones after a restart.
  pager = Pager { holder: Holder { responder, session: Random.below(Int.max_value()) }, tier }
  Lobby.join(pager.holder.session)
  pager
}

// What a pager's turn came to. A failure is a value, so that it ends the wait.
type Turn = delivered(Delivery) | failed(error.Error)

// Waits in its tier's line for a page. Returns none if `timeout` passes or the server is stopping.
pub fn Pager.wait_for_page(
  self,
  edit connection: listener.Connection,
  timeout: Duration,
) -> Delivery? {
  // A pager only asks for its own tier's pages, in its own name.
  claim before engine.deliver(tier, holder, _) { tier == @tier and holder == @holder }

  turn = try waiters.wait_in_queue(
    edit connection,
    [lobby.key(@tier)],
    timeout,
    waiters.WaitOptions {},
    query => Lobby.answer_waiter(query),
    _ => @take_turn(),
  )
  match turn {
    :delivered(delivery) => delivery
    :failed(failure) => fail failure
  }
}

fn Pager.take_turn(self) -> Turn? {
  delivery = engine.deliver(@tier, @holder, SteadyClock.now()) catch e {
    match e {
      Refusal(_) => return none  // The page has gone since the dispatcher saw it.
      error.Error(failure) => return :failed(failure)
    }
  }

  :delivered(delivery)
}

pub fn Pager.acknowledge(self, id: PageId) {
  // A pager only acknowledges in its own responder's name.
  claim before engine.acknowledge(_, responder) { responder == @holder.responder }

  engine.acknowledge(id, @holder.responder)
}
