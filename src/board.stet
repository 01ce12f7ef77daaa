// All that the server saves, and the rules for changing it. Nothing here waits or reads a clock.
import bytes { Bytes }
import ./page { Holder, Page }
import ./terms { Ladder, Name, PageId, Tier }

const max_services = 10_000

// Most commands look at every open page, which is quick for this many.
const max_open_pages = 10_000

// This keeps one noisy service from using up the room for the others' pages.
const max_open_pages_per_service = 1_000

// Why a request was turned down. It changed nothing.
pub type Refusal = too_many_services | unknown_service | too_many_pages | nothing_queued

pub type Board {
  pub readonly ladders: Map<Name, Ladder> = Map(),
  pub readonly open: Map<PageId, Page> = Map(),
  pub readonly next_id: PageId = 1,
}
  claim every id, _ in @open { id < @next_id }

pub Board is Bytes

pub fn Board.new() -> Board { Board {} }

pub fn Board.set_ladder(edit self, service: Name, ladder: Ladder) {
  if @ladders.size >= max_services and not @ladders.has(service) { fail Refusal.too_many_services }
  @ladders[service] = ladder
}

pub fn Board.open_page(edit self, service: Name, message: Text, now: Moment) -> PageId {
  // An alert opens a new page at the foot of its service's ladder, if there's room.
  claim succeeds == (old @ladders.has(service) and old @has_room_for(service))
  claim if succeeds {
    not (old @open).has(result)
      and @open.get(result) is some(page)
      and page.service == service
      and page.message == message
      and page.ladder == @ladders[service]
      and page.tier == 1
      and page.since == now
      and page.holder is none
  }

  ladder = @ladders.get(service) else fail Refusal.unknown_service
  if not @has_room_for(service) { fail Refusal.too_many_pages }

  id = @next_id
  @open[id] = Page(service, message, ladder, now)
  @next_id += 1
  id
}

fn Board.has_room_for(self, service: Name) -> Bool {
  @open.size < max_open_pages
    and @open.count((_, page) => page.service == service) < max_open_pages_per_service
}

pub data Delivery { id: PageId, page: Page }

pub fn Board.deliver(edit self, tier: Tier, holder: Holder, now: Moment) -> Delivery {
  // A pager gets a page exactly when its tier has one that's queued and still has time.
  claim succeeds == any _, page in old @open {
    page.tier == tier and page.holder is none and now < page.deadline()
  }

  // It's one of those pages, and the pager then holds it, with the same deadline.
  claim if succeeds {
    (old @open).get(result.id) is some(was)
      and was.tier == tier
      and was.holder is none
      and @open.get(result.id) == result.page
      and result.page.holder == holder
      and now < result.page.deadline() == was.deadline()
  }

  id = @next_on_offer(tier, now) else fail Refusal.nothing_queued
  @open[id].deliver(holder)
  Delivery { id, page: @open[id] }
}

// Returns the page that has been at the tier longest. A repeat starts afresh, so that an old page
// can't keep a newer one from being delivered.
pub fn Board.next_on_offer(self, tier: Tier, now: Moment) -> PageId? {
  var first: (Moment, PageId)? = none
  for id, page in @open {
    if page.tier != tier or not page.is_on_offer(now) { continue }
    if first is some(earlier) and earlier < (page.since, id) { continue }
    first = (page.since, id)
  }

  (try first).1
}

pub type Status = open(Page) | unknown

pub fn Board.status(self, id: PageId) -> Status { :open(@open.get(id) else return :unknown) }

// What the dispatcher needs to know about the open pages.
pub data Outlook { ready_tiers: Set<Tier> = Set() }

pub fn Board.outlook(self, now: Moment) -> Outlook {
  var outlook = Outlook {}
  for _, page in @open {
    if page.is_on_offer(now) { _ = outlook.ready_tiers.add(page.tier) }
  }

  outlook
}
