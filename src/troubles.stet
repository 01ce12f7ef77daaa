// The Board's rules for troubles. A trouble is a service and a key, and a monitor may raise it many
// times.
part of board

const default_quiet_time = 1h

// Returns the id of the trouble's page, and only opens one if it has none and isn't quiet.
pub fn Board.raise(edit self, service: Name, key: Name, message: Text, now: Moment) -> PageId {
  if @quiet.get(service)?.find(key, now) is some(id) { return id }
  if @trouble_pages.get((service, key)) is some(id) {
    @open[id].raise_again(message)
    return id
  }

  id = @open_page(service, message, now)
  if edit @quiet.get(service) is some(troubles) { troubles.forget(key) }  // Its time may be up.
  @open[id].set_key(key)
  @trouble_pages[(service, key)] = id
  id
}

pub fn Board.clear(edit self, service: Name, key: Name) {
  if not @ladders.has(service) { fail Refusal.unknown_service }
  if @trouble_pages.get((service, key)) is some(id) { @open[id].clear() }
  if edit @quiet.get(service) is some(troubles) { troubles.forget(key) }
}

// A RAISE doesn't depend on this having run. But without it a trouble would be kept forever, and
// would be quiet again if the server started with its clock set back.
pub fn Board.end_quiet_times(edit self, now: Moment) {
  for _, edit troubles in @quiet { troubles.forget_ended(now) }
  @quiet.retain((_, troubles) => not troubles.by_key.is_empty())
  @next_quiet_end = @quiet.filter_map((_, troubles) => troubles.next_end).min()
}

pub fn Board.set_quiet_time(edit self, service: Name, time: Timeout) {
  if not @ladders.has(service) { fail Refusal.unknown_service }
  @quiet_times[service] = time
}

// Returns none if the service has no ladder.
pub fn Board.quiet_time(self, service: Name) -> Timeout? {
  if @ladders.has(service) { quiet_time_in(@quiet_times, service) } else { none }
}

fn quiet_time_in(times: Map<Name, Timeout>, service: Name) -> Timeout {
  times.get(service) else default_quiet_time
}

pub data Listing { key: Name, id: PageId, is_quiet: Bool }

// Lists a service's raised pages and quiet troubles, lowest id first. Returns none if it has no
// ladder.
pub fn Board.troubles(self, service: Name, now: Moment) -> List<Listing>? {
  if not @ladders.has(service) { return none }

  var listings = List<Listing>()
  for id, page in @open {
    if page.trouble is some(trouble) and trouble.state is :raised and page.service == service {
      listings.push(Listing { key: trouble.key, id, is_quiet: false })
    }
  }

  if @quiet.get(service) is some(troubles) {
    for key, quiet in troubles.by_key {
      if now < quiet.until { listings.push(Listing { key, id: quiet.id, is_quiet: true }) }
    }
  }

  listings.sort_by(listing => listing.id)
  listings
}
