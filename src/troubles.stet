// The Board's rules for troubles. A trouble is a service and a key, and a monitor may raise it many
// times.
part of board

// Returns the id of the trouble's page, and only opens one if it has none.
pub fn Board.raise(edit self, service: Name, key: Name, message: Text, now: Moment) -> PageId {
  if @trouble_pages.get((service, key)) is some(id) {
    @open[id].raise_again(message)
    return id
  }

  id = @open_page(service, message, now)
  @open[id].set_key(key)
  @trouble_pages[(service, key)] = id
  id
}

pub fn Board.clear(edit self, service: Name, key: Name) {
  if not @ladders.has(service) { fail Refusal.unknown_service }
  if @trouble_pages.get((service, key)) is some(id) { @open[id].clear() }
}
