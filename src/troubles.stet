// The Board's rules for troubles. A trouble is a service and a key, and a monitor may raise it many
// times.
part of board

const default_quiet_time = 1h

// This may be one whose time is up, but that hasn't been removed yet.
pub spec fn quiet_in(board: Board, service: Name, key: Name) -> Quiet? {
  if board.quiet.get(service) is some(troubles) { troubles.by_key.get(key) } else { none }
}

pub spec fn is_quiet(board: Board, service: Name, key: Name, now: Moment) -> Bool {
  quiet_in(board, service, key) is some(quiet) and now < quiet.until
}

pub spec fn is_raised(page: Page, service: Name, key: Name) -> Bool {
  page.service == service
    and page.trouble is some(trouble)
    and trouble.key == key
    and trouble.state is :raised
}

spec fn is_about(page: Page, service: Name, key: Name) -> Bool {
  page.service == service and page.trouble is some(trouble) and trouble.key == key
}

// Whether this is the trouble's page, and no pager has been sent it as cleared.
spec fn is_current(page: Page, service: Name, key: Name) -> Bool {
  page.service == service
    and page.trouble is some(trouble)
    and trouble.key == key
    and trouble.state is not :cleared_for_good
}

// Whether this is the first of the trouble's unacknowledged pages to have been opened.
spec fn is_oldest(board: Board, id: PageId, service: Name, key: Name) -> Bool {
  board.open.get(id) is some(page)
    and is_about(page, service, key)
    and every other_id, other in board.open { not is_about(other, service, key) or id <= other_id }
}

spec fn is_bound_to_climb(page: Page) -> Bool { page.trouble?.is_bound_to_climb == true }

// Returns the id of the trouble's page, and only opens one if it has none and isn't quiet.
pub fn Board.raise(edit self, service: Name, key: Name, message: Text, now: Moment) -> PageId {
  // **The trouble is left either quiet or with exactly one raised page.**
  claim if succeeds {
    (is_quiet(self, service, key, now) or @open.has(result)) and every id, page in @open {
      is_raised(page, service, key) == (id == result and not is_quiet(self, service, key, now))
    }
  }

  // **A trouble that comes back unanswered goes higher.** If it still has pages, and all of them
  // are cleared, then one of those climbs at its next deadline, on any ladder with a tier above it.
  claim if succeeds
      and not is_quiet(old self, service, key, now)
      and (any _, was in old @open { is_about(was, service, key) })
      and (every _, was in old @open { not is_raised(was, service, key) }) {
    any id, was in old @open { is_about(was, service, key) and is_bound_to_climb(@open[id]) }
  }

  // It's only refused for an unknown service, or if it needs a page and there's no room.
  claim succeeds
    == (old @ladders.has(service)
      and (is_quiet(old self, service, key, now)
        or (any _, was in old @open { is_current(was, service, key) })
        or (old @open.size < 10_000
          and (old @open).count((_, page) => page.service == service) < 1_000)))
  claim if fails { identical(self, old self) }

  // A quiet trouble gets the acknowledged page's id, and nothing changes.
  claim if succeeds and is_quiet(old self, service, key, now) {
    quiet_in(self, service, key)?.id == result and identical(self, old self)
  }

  // A trouble that has a page keeps it, with the new message. If it gets a new one, its oldest is
  // bound to climb, and is otherwise the same. No other page changes.
  claim if succeeds {
    every id, was in old @open {
      if is_current(was, service, key) {
        id == result
          and @next_id == old @next_id
          and @open[id].message == message
          and @open[id].trouble?.is_bound_to_climb
            == (was.trouble?.is_bound_to_climb == true or was.trouble?.state == :cleared)
      } else if @next_id != old @next_id and is_oldest(old self, id, service, key) {
        was.trouble is some(trouble)
          and @open.get(id) is some(page)
          and page.trouble == Trouble { ..trouble, is_bound_to_climb: true }
          and (page.message, page.joined, page.holder) == (was.message, was.joined, was.holder)
      } else {
        @open.get(id) == was
      }
    }
  }

  // Any other gets one new page, just as an alert does.
  claim every id, page in @open {
    if not (old @open).has(id) {
      succeeds
        and id == result
        and id == old @next_id
        and (page.message, page.tier, page.timeout) == (message, 1, @ladders[service][0])
        and page.joined == now
        and page.since == now
        and not page.was_sent
        and page.holder is none
        and page.recipients.is_empty()
        and page.trouble == Trouble { key, state: :raised, is_bound_to_climb: false }
    }
  }

  // It makes no trouble quiet, and ends no quiet time early.
  claim every other_service: Name, other_key: Name {
    quiet_in(self, other_service, other_key) == quiet_in(old self, other_service, other_key)
      or (quiet_in(self, other_service, other_key) is none
        and not is_quiet(old self, other_service, other_key, now))
  }

  if not @ladders.has(service) { fail Refusal.unknown_service }
  if @quiet.get(service)?.find(key, now) is some(id) { return id }
  if @current_pages.find(service, key) is some(id) {
    @open[id].raise_again(message)
    return id
  }

  id = @open_page(service, message, now)
  if edit @quiet.get(service) is some(troubles) { troubles.forget(key) }  // Its time may be up.
  @open[id].set_key(key)
  @current_pages.update(id, @open[id])

  // Each new page starts at tier 1, so it's the oldest that takes the trouble up the ladder. If
  // that's the new one, the trouble hasn't come back.
  if @oldest_page(service, key) is some(oldest) and oldest != id { @open[oldest].bind_to_climb() }
  id
}

fn Board.oldest_page(self, service: Name, key: Name) -> PageId? {
  claim match result {
    some(id) => is_oldest(self, id, service, key)
    none => every _, page in @open { not is_about(page, service, key) }
  }

  var oldest: PageId? = none
  for id, page in @open {
    if page.trouble is some(trouble) and trouble.key == key and page.service == service {
      oldest = min(oldest else id, id)
    }
  }

  oldest
}

pub fn Board.clear(edit self, service: Name, key: Name) {
  claim succeeds == @ladders.has(service)
  claim if fails { identical(self, old self) }

  // The trouble's raised page becomes cleared, and no other page changes.
  claim every id, was in old @open {
    if succeeds and is_raised(was, service, key) and was.trouble is some(trouble) {
      @open[id].trouble == Trouble { ..trouble, state: :cleared }
    } else {
      @open.get(id) == was
    }
  }

  // If it was quiet it's forgotten, and no other trouble is.
  claim if succeeds { quiet_in(self, service, key) is none }
  claim every other_service: Name, other_key: Name {
    (other_service == service and other_key == key)
      or quiet_in(self, other_service, other_key) == quiet_in(old self, other_service, other_key)
  }

  if not @ladders.has(service) { fail Refusal.unknown_service }
  if @current_pages.find(service, key) is some(id) { @open[id].clear() }
  if edit @quiet.get(service) is some(troubles) { troubles.forget(key) }
}

// A RAISE doesn't depend on this having run. But without it a trouble would be kept forever, and
// would be quiet again if the server started with its clock set back.
pub fn Board.end_quiet_times(edit self, now: Moment) {
  // It forgets exactly the troubles whose time is up, and pages nobody.
  claim every service: Name, key: Name {
    quiet_in(self, service, key)
      == if is_quiet(old self, service, key, now) { quiet_in(old self, service, key) } else { none }
  }

  claim identical(@open, old @open)

  // The dispatcher won't find it due again straight away.
  claim if @next_quiet_end is some(end) { now < end }

  for _, edit troubles in @quiet { troubles.forget_ended(now) }
  prove every service, was in old @quiet {
    @quiet.get(service) is some(troubles) and every key: Name {
      troubles.by_key.get(key)
        == if was.by_key.get(key) is some(quiet) and now < quiet.until { quiet } else { none }
    }
  }

  @quiet.retain((_, troubles) => not troubles.by_key.is_empty())
  @next_quiet_end = @quiet.filter_map((_, troubles) => troubles.next_end).min()
}

pub fn Board.set_quiet_time(edit self, service: Name, time: Timeout) {
  claim succeeds == @ladders.has(service)
  claim if succeeds { @quiet_times.get(service) == time } else { identical(self, old self) }
  claim every other: Name {
    other == service or @quiet_times.get(other) == (old @quiet_times).get(other)
  }

  if not @ladders.has(service) { fail Refusal.unknown_service }
  @quiet_times[service] = time
}

// Returns none if the service has no ladder.
pub fn Board.quiet_time(self, service: Name) -> Timeout? {
  if @ladders.has(service) { quiet_time_in(@quiet_times, service) } else { none }
}

fn quiet_time_in(times: Map<Name, Timeout>, service: Name) -> Timeout {
  times.get(service) else default_quiet_time
}

pub data Listing { key: Name, id: PageId, is_quiet: Bool }

// Lists a service's raised pages and quiet troubles, lowest id first. Returns none if it has no
// ladder.
pub fn Board.troubles(self, service: Name, now: Moment) -> List<Listing>? {
  if not @ladders.has(service) { return none }

  var listings = List<Listing>()
  for id, page in @open {
    if page.trouble is some(trouble) and trouble.state is :raised and page.service == service {
      listings.push(Listing { key: trouble.key, id, is_quiet: false })
    }
  }

  if @quiet.get(service) is some(troubles) {
    for key, quiet in troubles.by_key {
      if now < quiet.until { listings.push(Listing { key, id: quiet.id, is_quiet: true }) }
    }
  }

  listings.sort_by(listing => listing.id)
  listings
}
