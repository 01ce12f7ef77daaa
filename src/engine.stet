// Keeps the Board on disk, as a log of commands. A call here returns only once all that it changed
// or saw has been saved, and fails with an `error.Error` if the disk or memory won't allow that.
import bytes { Bytes }
import error
import server/state_machine
import ./board { Board, Refusal, Status }
import ./terms { Ladder, Name, PageId }

pub type Command =
  | set_ladder(service: Name, ladder: Ladder)
  | open_page(service: Name, message: Text, now: Moment)

pub Command is Bytes

pub type Answer = done | opened(PageId)
pub type Query = ladder(service: Name) | status(PageId)
pub type Finding = ladder(Ladder?) | status(Status)

pub shared port Engine = state_machine.Machine<Board, Command, Query, Answer, Refusal, Finding>

// Loads the Board from `folder`, and answers the calls below for as long as `serve` runs.
pub fn run(folder: Path, serve: concurrent fn() fails error.Error) {
  state_machine.run(Engine, folder, Board.new, execute: execute, look_up: look_up, serve: serve)
}

fn execute(edit board: Board, command: Command) -> Answer {
  match command {
    :set_ladder(service, ladder) => board.set_ladder(service, ladder)
    :open_page(service, message, now) => return :opened(board.open_page(service, message, now))
  }

  :done
}

fn look_up(board: Board, query: Query) -> Finding {
  match query {
    :ladder(service) => :ladder(board.ladders.get(service))
    :status(id) => :status(board.status(id))
  }
}

fn wrong_answer() -> never { panic("each command and query has one kind of answer") }

// ## Commands

pub fn set_ladder(service: Name, ladder: Ladder) {
  _ = state_machine.execute(Engine, :set_ladder(service, ladder))
}

pub fn open_page(service: Name, message: Text, now: Moment) -> PageId {
  :opened(id) = state_machine.execute(Engine, :open_page(service, message, now)) else wrong_answer()
  id
}

// ## Queries

pub fn ladder(service: Name) -> Ladder? {
  :ladder(found) = state_machine.look_up(Engine, :ladder(service)) else wrong_answer()
  found
}

pub fn status(id: PageId) -> Status {
  :status(found) = state_machine.look_up(Engine, :status(id)) else wrong_answer()
  found
}
