// Keeps the Board on disk, as a log of commands. A call here returns only once all that it changed
// or saw has been saved, and fails with an `error.Error` if the disk or memory won't allow that.
import bytes { Bytes }
import error
import server/state_machine
import ./board { Board, Delivery, Outlook, Refusal, Status }
import ./page { Holder }
import ./terms { Ladder, Name, PageId, SessionId, Tier }

pub type Command =
  | set_ladder(service: Name, ladder: Ladder)
  | open_page(service: Name, message: Text, now: Moment)
  | deliver(tier: Tier, holder: Holder, now: Moment)
  | acknowledge(id: PageId, responder: Name)
  | release(sessions: Set<SessionId>)
  | escalate(now: Moment)

pub Command is Bytes

pub type Answer = done | opened(PageId) | delivered(Delivery)
pub type Query = ladder(service: Name) | status(PageId) | outlook(now: Moment) | latest_time
pub type Finding = ladder(Ladder?) | status(Status) | outlook(Outlook) | latest_time(Moment?)

pub shared port Engine = state_machine.Machine<Board, Command, Query, Answer, Refusal, Finding>

// Loads the Board from `folder`, and answers the calls below for as long as `serve` runs.
pub fn run(folder: Path, serve: concurrent fn() fails error.Error) {
  config = state_machine.Config<Command> { may_grow: may_grow }
  state_machine.run(Engine, folder, Board.new, config, execute, look_up, serve, precheck)
}

// When memory is short, new work is refused, and the pages that are already open carry on.
fn may_grow(command: Command) -> Bool { command is :set_ladder(_, _) | :open_page(_, _, _) }

// A waiting pager may ask in vain many times, and that needn't be written to the log.
fn precheck(board: Board, command: Command) {
  if command is :deliver(tier, _, now) and board.next_on_offer(tier, now) is none {
    fail Refusal.nothing_queued
  }
}

fn execute(edit board: Board, command: Command) -> Answer {
  match command {
    :set_ladder(service, ladder) => board.set_ladder(service, ladder)
    :open_page(service, message, now) => return :opened(board.open_page(service, message, now))
    :deliver(tier, holder, now) => return :delivered(board.deliver(tier, holder, now))
    :acknowledge(id, responder) => board.acknowledge(id, responder)
    :release(sessions) => board.release(sessions)
    :escalate(now) => board.escalate(now)
  }

  :done
}

fn look_up(board: Board, query: Query) -> Finding {
  match query {
    :ladder(service) => :ladder(board.ladders.get(service))
    :status(id) => :status(board.status(id))
    :outlook(now) => :outlook(board.outlook(now))
    :latest_time => :latest_time(board.latest_time())
  }
}

fn wrong_answer() -> never { panic("each command and query has one kind of answer") }

// ## Commands

pub fn set_ladder(service: Name, ladder: Ladder) {
  _ = state_machine.execute(Engine, :set_ladder(service, ladder))
}

pub fn open_page(service: Name, message: Text, now: Moment) -> PageId {
  :opened(id) = state_machine.execute(Engine, :open_page(service, message, now)) else wrong_answer()
  id
}

pub fn deliver(tier: Tier, holder: Holder, now: Moment) -> Delivery {
  :delivered(delivery) =
    state_machine.execute(Engine, :deliver(tier, holder, now)) else wrong_answer()
  delivery
}

pub fn acknowledge(id: PageId, responder: Name) {
  _ = state_machine.execute(Engine, :acknowledge(id, responder))
}

pub fn release(sessions: Set<SessionId>) { _ = state_machine.execute(Engine, :release(sessions)) }

pub fn escalate(now: Moment) { _ = state_machine.execute(Engine, :escalate(now)) }

// ## Queries

pub fn ladder(service: Name) -> Ladder? {
  :ladder(found) = state_machine.look_up(Engine, :ladder(service)) else wrong_answer()
  found
}

pub fn status(id: PageId) -> Status {
  :status(found) = state_machine.look_up(Engine, :status(id)) else wrong_answer()
  found
}

pub fn outlook(now: Moment) -> Outlook {
  :outlook(found) = state_machine.look_up(Engine, :outlook(now)) else wrong_answer()
  found
}

pub fn latest_time() -> Moment? {
  :latest_time(found) = state_machine.look_up(Engine, :latest_time) else wrong_answer()
  found
}
