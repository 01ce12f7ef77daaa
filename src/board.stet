// All that the server saves, and the rules for changing it. Nothing here waits or reads a clock.
import bytes { Bytes }
import ./terms { Ladder, Name }

const max_services = 10_000

// Why a request was turned down. It changed nothing.
pub type Refusal = too_many_services

pub type Board { pub readonly ladders: Map<Name, Ladder> = Map() }

pub Board is Bytes

pub fn Board.new() -> Board { Board {} }

pub fn Board.set_ladder(edit self, service: Name, ladder: Ladder) {
  if @ladders.size >= max_services and not @ladders.has(service) { fail Refusal.too_many_services }
  @ladders[service] = ladder
}
