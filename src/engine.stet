// Keeps the Board on disk, as a log of commands. A call here returns only once all that it changed
// or saw has been saved, and fails with an `error.Error` if the disk or memory won't allow that.
import bytes { Bytes }
import error
import server/state_machine
import ./board {
  Board, Delivery, Listing, Outlook, Refusal, Status, describes, is_queued_in_time, is_quiet,
  is_raised, quiet_in, tier_after_timeout, timeout_at, timeout_ends,
}
import ./memory
import ./page { Holder }
import ./terms { Ladder, Name, PageId, SessionId, Tier, Timeout }

pub type Command =
  | set_ladder(service: Name, ladder: Ladder)
  | open_page(service: Name, message: Text, now: Moment)
  | deliver(tier: Tier, holder: Holder, now: Moment)
  | acknowledge(id: PageId, responder: Name, now: Moment)
  | release(sessions: Set<SessionId>)
  | escalate(now: Moment)
  | set_clock_offset(offset: Duration)
  | raise(service: Name, key: Name, message: Text, now: Moment)
  | clear(service: Name, key: Name)
  | set_quiet_time(service: Name, time: Timeout)
  | end_quiet_times(now: Moment)

// The plain name is taken on disk, by an earlier build's command that had no time.
pub Command is Bytes {
  acknowledge as "acknowledge_at"
  removed = ["acknowledge"]
}

pub type Answer = done | opened(PageId) | raised(PageId) | delivered(Delivery)

pub type Query =
  | ladder(service: Name)
  | status(PageId)
  | outlook(now: Moment)
  | is_extra_recipient(tier: Tier, responder: Name, now: Moment)
  | latest_time
  | clock_offset
  | quiet_time(service: Name)
  | first_troubles(service: Name, now: Moment, count: Size)

pub type Finding =
  | ladder(Ladder?)
  | status(Status)
  | outlook(Outlook)
  | is_extra_recipient(Bool)
  | latest_time(Moment?)
  | clock_offset(Duration)
  | quiet_time(Timeout?)
  | troubles(List<Listing>?)

pub shared port Engine = state_machine.Machine<Board, Command, Query, Answer, Refusal, Finding>

// Loads the Board from `folder`, and answers the calls below for as long as `serve` runs.
pub fn run(folder: Path, serve: concurrent fn() fails error.Error) {
  config = state_machine.Config<Command> { may_grow: memory.may_grow }
  state_machine.run(Engine, folder, Board.new, config, execute, look_up, serve, precheck)
}

// A waiting pager may ask in vain many times, and that needn't be written to the log.
fn precheck(board: Board, command: Command) {
  // It only refuses what the Board would.
  claim fails
    == (command is :deliver(tier, _, now)
      and every _, page in board.open { page.tier != tier or not is_queued_in_time(page, now) })

  if command is :deliver(tier, _, now) and board.next_on_offer(tier, now) is none {
    fail Refusal.nothing_queued
  }
}

// Every change to what's saved is made here. The Board's own claims are about one method at a time,
// and these also hold if a command calls the wrong one, or several, or replaces the Board.
fn execute(edit board: Board, command: Command) -> Answer {
  // A page stays open until there's an acknowledgment of that very page, by someone it was sent to.
  claim every id, was in old board.open {
    if command is :acknowledge(acknowledged, responder, _)
        and acknowledged == id
        and was.recipients.has(responder) {
      succeeds and not board.open.has(id) and board.acknowledged.get(id) == responder
    } else {
      board.open.get(id) is some(page)
        and page.service == was.service
        and page.trouble?.key == was.trouble?.key
    }
  }

  // Its message only changes when its own trouble is raised.
  claim every id, was in old board.open {
    if board.open.get(id) is some(page) and page.message != was.message {
      command is :raise(service, key, message, _)
        and (was.service, was.trouble?.key, page.message) == (service, key, message)
    }
  }

  // The first acknowledgment stands, and whoever tries again is told whose it was.
  claim every id, first in old board.acknowledged { board.acknowledged.get(id) == first }
  claim if command is :acknowledge(id, _, _) and (old board.acknowledged).get(id) is some(first) {
    fails :already_acknowledged(name) and name == first
  }

  // A page's tier and deadline change when the timers find that its time is up, and only then.
  // It then goes by the ladder that its service has.
  claim every id, was in old board.open {
    if board.open.get(id) is some(page) {
      if command is :escalate(now) and now >= timeout_ends(was) {
        (old board.ladders).get(was.service) is some(ladder)
          and page.tier == tier_after_timeout(was, ladder)
          and page.since == now
          and page.timeout == timeout_at(page.tier, ladder)
      } else {
        page.tier == was.tier and page.since == was.since and page.timeout == was.timeout
      }
    }
  }

  // A service keeps its ladder until a command sets that very one.
  claim every service: Name {
    board.ladders.get(service) == (old board.ladders).get(service)
      or (command is :set_ladder(named, _) and named == service)
  }

  // A page goes to the back of a queue when it times out and climbs, or had been sent, and only
  // then. It counts as sent from a delivery until that timeout.
  claim every id, was in old board.open {
    if board.open.get(id) is some(page) {
      if command is :escalate(now) and now >= timeout_ends(was) {
        not page.was_sent
          and page.joined == (if page.tier > was.tier or was.was_sent { now } else { was.joined })
      } else {
        is_delivered = succeeds and result is :delivered(delivery) and delivery.id == id
        page.joined == was.joined and page.was_sent == (was.was_sent or is_delivered)
      }
    }
  }

  // A page leaves its pager when that one is released or its time is up, and only then.
  claim every id, was in old board.open {
    if board.open.get(id) is some(page) and was.holder is some(holder) {
      is_taken_back = match command {
        :release(sessions) => sessions.has(holder.session)
        :escalate(now) => now >= timeout_ends(was)
        else => false
      }

      if is_taken_back { page.holder is none } else { page.holder == holder }
    }
  }

  // Who may acknowledge a page only changes when it's handed to a pager at its tier.
  claim every id, was in old board.open {
    if board.open.get(id) is some(page) and page.recipients != was.recipients {
      command is :deliver(tier, holder, _)
        and tier == was.tier
        and page.holder == holder
        and succeeds
        and result is :delivered(delivery)
        and delivery.id == id
    }
  }

  // A trouble only becomes quiet when its raised page is acknowledged, and a page that goes out as
  // cleared is never raised again.
  claim every service: Name, key: Name {
    if quiet_in(board, service, key) is some(quiet) and quiet_in(old board, service, key) != quiet {
      command is :acknowledge(id, _, _)
        and (old board.open).get(id) is some(was)
        and is_raised(was, service, key)
    }
  }

  claim if succeeds and result is :delivered(delivery) { delivery.trouble?.state != :cleared }
  claim every id, was in old board.open {
    if board.open.get(id) is some(page) and was.trouble?.state == :cleared_for_good {
      page.trouble?.state == :cleared_for_good
    }
  }

  // A raised page is only cleared by a CLEAR of its own trouble.
  claim every id, was in old board.open {
    if board.open.get(id) is some(page)
        and was.trouble?.state == :raised
        and page.trouble?.state != :raised {
      command is :clear(service, key) and is_raised(was, service, key)
    }
  }

  // A command that isn't refused has done what it was asked, and its answer is true.
  claim if succeeds {
    match command {
      :set_ladder(service, ladder) => board.ladders.get(service) == ladder
      :open_page(service, message, now) => result is :opened(id)
        and not (old board.open).has(id)
        and board.open.get(id) is some(page)
        and (page.service, page.message, page.tier, page.since) == (service, message, 1, now)
      :deliver(tier, holder, _) => result is :delivered(delivery)
        and board.open.get(delivery.id) is some(page)
        and describes(delivery, page)
        and page.tier == tier
        and page.holder == holder
      :acknowledge(id, responder, _) => board.acknowledged.get(id) == responder
      :set_clock_offset(offset) => board.clock_offset == offset
      :raise(service, key, message, now) => result is :raised(id)
        and if is_quiet(board, service, key, now) {
          quiet_in(board, service, key)?.id == id
        } else {
          board.open.get(id) is some(page)
            and is_raised(page, service, key)
            and page.message == message
        }
      :clear(service, key) => quiet_in(board, service, key) is none
        and every _, page in board.open { not is_raised(page, service, key) }
      :set_quiet_time(service, time) => board.quiet_times.get(service) == time
      :release(_) | :escalate(_) | :end_quiet_times(_) => true
    }
  }

  // A command is refused only if its own rule refuses it.
  claim if fails {
    match command {
      :set_ladder(service, ladder) => Board.set_ladder(_, service, ladder) failed _
      :open_page(service, message, now) => Board.open_page(_, service, message, now) failed _
      :deliver(tier, holder, now) => Board.deliver(_, tier, holder, now) failed _
      :acknowledge(id, responder, _) => Board.acknowledge(_, id, responder, _) failed _
      :raise(service, key, message, now) => Board.raise(_, service, key, message, now) failed _
      :clear(service, key) => Board.clear(_, service, key) failed _
      :set_quiet_time(service, time) => Board.set_quiet_time(_, service, time) failed _
      :release(_) | :escalate(_) | :set_clock_offset(_) | :end_quiet_times(_) => false
    }
  }

  // The engine undoes nothing after a refusal, so there mustn't be anything to undo.
  claim if fails { identical(board, old board) }

  match command {
    :set_ladder(service, ladder) => board.set_ladder(service, ladder)
    :open_page(service, message, now) => return :opened(board.open_page(service, message, now))
    :deliver(tier, holder, now) => return :delivered(board.deliver(tier, holder, now))
    :acknowledge(id, responder, now) => board.acknowledge(id, responder, now)
    :release(sessions) => board.release(sessions)
    :escalate(now) => board.escalate(now)
    :set_clock_offset(offset) => board.set_clock_offset(offset)
    :raise(service, key, message, now) => return :raised(board.raise(service, key, message, now))
    :clear(service, key) => board.clear(service, key)
    :set_quiet_time(service, time) => board.set_quiet_time(service, time)
    :end_quiet_times(now) => board.end_quiet_times(now)
  }

  :done
}

fn look_up(board: Board, query: Query) -> Finding {
  match query {
    :ladder(service) => :ladder(board.ladders.get(service))
    :status(id) => :status(board.status(id))
    :outlook(now) => :outlook(board.outlook(now))
    :is_extra_recipient(tier, responder, now) =>
      :is_extra_recipient(board.is_extra_recipient(tier, responder, now))
    :latest_time => :latest_time(board.latest_time())
    :clock_offset => :clock_offset(board.clock_offset)
    :quiet_time(service) => :quiet_time(board.quiet_time(service))
    :first_troubles(service, now, count) => {
      var listings = board.troubles(service, now) else return :troubles(none)
      if listings.size > count { listings = copy listings[..count] }  // This frees the rest.
      :troubles(listings)
    }
  }
}

fn wrong_answer() -> never { panic("each command and query has one kind of answer") }

// ## Commands

pub fn set_ladder(service: Name, ladder: Ladder) {
  _ = state_machine.execute(Engine, :set_ladder(service, ladder))
}

pub fn open_page(service: Name, message: Text, now: Moment) -> PageId {
  _room = memory.reserve_for_message(message)
  :opened(id) = state_machine.execute(Engine, :open_page(service, message, now)) else wrong_answer()
  id
}

pub fn deliver(tier: Tier, holder: Holder, now: Moment) -> Delivery {
  memory.admit_delivery(() => is_extra_recipient(tier, holder.responder, now))
  :delivered(delivery) =
    state_machine.execute(Engine, :deliver(tier, holder, now)) else wrong_answer()
  delivery
}

pub fn acknowledge(id: PageId, responder: Name, now: Moment) {
  _ = state_machine.execute(Engine, :acknowledge(id, responder, now))
}

pub fn release(sessions: Set<SessionId>) { _ = state_machine.execute(Engine, :release(sessions)) }

pub fn escalate(now: Moment) { _ = state_machine.execute(Engine, :escalate(now)) }

pub fn set_clock_offset(offset: Duration) {
  _ = state_machine.execute(Engine, :set_clock_offset(offset))
}

pub fn raise(service: Name, key: Name, message: Text, now: Moment) -> PageId {
  _room = memory.reserve_for_message(message)
  :raised(id) =
    state_machine.execute(Engine, :raise(service, key, message, now)) else wrong_answer()
  id
}

pub fn clear(service: Name, key: Name) { _ = state_machine.execute(Engine, :clear(service, key)) }

pub fn set_quiet_time(service: Name, time: Timeout) {
  _ = state_machine.execute(Engine, :set_quiet_time(service, time))
}

pub fn end_quiet_times(now: Moment) { _ = state_machine.execute(Engine, :end_quiet_times(now)) }

// ## Queries

pub fn ladder(service: Name) -> Ladder? {
  :ladder(found) = state_machine.look_up(Engine, :ladder(service)) else wrong_answer()
  found
}

pub fn status(id: PageId) -> Status {
  :status(found) = state_machine.look_up(Engine, :status(id)) else wrong_answer()
  found
}

pub fn outlook(now: Moment) -> Outlook {
  :outlook(found) = state_machine.look_up(Engine, :outlook(now)) else wrong_answer()
  found
}

fn is_extra_recipient(tier: Tier, responder: Name, now: Moment) -> Bool {
  :is_extra_recipient(found) =
    state_machine.look_up(Engine, :is_extra_recipient(tier, responder, now)) else wrong_answer()
  found
}

pub fn latest_time() -> Moment? {
  :latest_time(found) = state_machine.look_up(Engine, :latest_time) else wrong_answer()
  found
}

pub fn clock_offset() -> Duration {
  :clock_offset(found) = state_machine.look_up(Engine, :clock_offset) else wrong_answer()
  found
}

pub fn quiet_time(service: Name) -> Timeout? {
  :quiet_time(found) = state_machine.look_up(Engine, :quiet_time(service)) else wrong_answer()
  found
}

pub fn troubles(service: Name, now: Moment) -> List<Listing>? {
  memory.fetch_list(count => {
    :troubles(found) =
      state_machine.look_up(Engine, :first_troubles(service, now, count)) else wrong_answer()
    found
  })
}
