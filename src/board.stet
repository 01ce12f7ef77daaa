// All that the server saves, and the rules for changing it. Nothing here waits or reads a clock.
import bytes { Bytes }
import ./page { Page }
import ./terms { Ladder, Name, PageId }

const max_services = 10_000

// Most commands look at every open page, which is quick for this many.
const max_open_pages = 10_000

// This keeps one noisy service from using up the room for the others' pages.
const max_open_pages_per_service = 1_000

// Why a request was turned down. It changed nothing.
pub type Refusal = too_many_services | unknown_service | too_many_pages

pub type Board {
  pub readonly ladders: Map<Name, Ladder> = Map(),
  pub readonly open: Map<PageId, Page> = Map(),
  pub readonly next_id: PageId = 1,
}
  claim every id, _ in @open { id < @next_id }

pub Board is Bytes

pub fn Board.new() -> Board { Board {} }

pub fn Board.set_ladder(edit self, service: Name, ladder: Ladder) {
  if @ladders.size >= max_services and not @ladders.has(service) { fail Refusal.too_many_services }
  @ladders[service] = ladder
}

pub fn Board.open_page(edit self, service: Name, message: Text, now: Moment) -> PageId {
  // An alert opens a new page at the foot of its service's ladder, if there's room.
  claim succeeds == (old @ladders.has(service) and old @has_room_for(service))
  claim if succeeds {
    not (old @open).has(result)
      and @open.get(result) is some(page)
      and page.service == service
      and page.message == message
      and page.ladder == @ladders[service]
      and page.tier == 1
      and page.since == now
  }

  ladder = @ladders.get(service) else fail Refusal.unknown_service
  if not @has_room_for(service) { fail Refusal.too_many_pages }

  id = @next_id
  @open[id] = Page(service, message, ladder, now)
  @next_id += 1
  id
}

fn Board.has_room_for(self, service: Name) -> Bool {
  @open.size < max_open_pages
    and @open.count((_, page) => page.service == service) < max_open_pages_per_service
}

pub type Status = open(Page) | unknown

pub fn Board.status(self, id: PageId) -> Status { :open(@open.get(id) else return :unknown) }
