// Keeps the Board on disk, as a log of commands. A call here returns only once all that it changed
// or saw has been saved, and fails with an `error.Error` if the disk or memory won't allow that.
import bytes { Bytes }
import error
import server/state_machine
import ./board { Board, Refusal }
import ./terms { Ladder, Name }

pub type Command = set_ladder(service: Name, ladder: Ladder)
pub Command is Bytes

pub type Answer = done
pub type Query = ladder(service: Name)
pub type Finding = ladder(Ladder?)

pub shared port Engine = state_machine.Machine<Board, Command, Query, Answer, Refusal, Finding>

// Loads the Board from `folder`, and answers the calls below for as long as `serve` runs.
pub fn run(folder: Path, serve: concurrent fn() fails error.Error) {
  state_machine.run(Engine, folder, Board.new, execute: execute, look_up: look_up, serve: serve)
}

fn execute(edit board: Board, command: Command) -> Answer {
  match command {
    :set_ladder(service, ladder) => board.set_ladder(service, ladder)
  }

  :done
}

fn look_up(board: Board, query: Query) -> Finding {
  match query {
    :ladder(service) => :ladder(board.ladders.get(service))
  }
}

pub fn set_ladder(service: Name, ladder: Ladder) {
  _ = state_machine.execute(Engine, :set_ladder(service, ladder))
}

pub fn ladder(service: Name) -> Ladder? {
  :ladder(found) = state_machine.look_up(Engine, :ladder(service))
  found
}
