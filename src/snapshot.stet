// How a Board is saved and loaded. It goes a row at a time, since a Board can take up most of the
// server's memory, and there's then no room for a copy.
part of board

// A row only refers to those before it. What can be worked out from the pages and the quiet
// troubles isn't saved.
pub type Row =
  | start(next_id: PageId, clock_offset: Duration)
  | ladder(service: Name, ladder: Ladder)
  | quiet_time(service: Name, time: Timeout)
  | quiet(service: Name, troubles: QuietTroubles)
  | open(id: PageId, page: Page)
  | acknowledged(id: PageId, responder: Name)

pub Row is Bytes { is_saved = true }

// Don't give Board a line for Bytes too, or the engine would save it whole.
pub Board is state_machine.InRows {
  fn each_row(self, save: fn(take Row)) {
    save(:start(@next_id, @clock_offset))
    for service, ladder in @ladders { save(:ladder(service, ladder)) }
    for service, time in @quiet_times { save(:quiet_time(service, time)) }
    for service, troubles in @quiet { save(:quiet(service, troubles)) }
    for id, page in @open { save(:open(id, page)) }
    for id, responder in @acknowledged { save(:acknowledged(id, responder)) }
  }

  fn restore(edit self, row: Row) {
    if not @can_restore(row) { panic("the snapshot's rows don't agree") }

    match row {
      :start(next_id, clock_offset) => {
        @next_id = next_id
        @clock_offset = clock_offset
      }
      :ladder(service, ladder) => @ladders[service] = ladder
      :quiet_time(service, time) => @quiet_times[service] = time
      :quiet(service, troubles) => {
        @quiet[service] = troubles
        if troubles.next_end is some(end) { @next_quiet_end = min(@next_quiet_end else end, end) }
      }
      :open(id, page) => {
        @open[id] = page
        if page.trouble is some(trouble) and trouble.state is not :cleared_for_good {
          @trouble_pages[(page.service, trouble.key)] = id
        }
      }
      :acknowledged(id, responder) => @acknowledged[id] = responder
    }
  }

  fn restore_whole(edit self, saved: [u8]) -> Bool {
    if @next_id > 1 { return false }  // It may already have pages.
    whole = bytes.try_decode<WholeBoard>(saved) else return false
    @restore(:start(whole.next_id, whole.clock_offset))
    for service, ladder in whole.ladders { @restore(:ladder(service, ladder)) }
    for service, time in whole.quiet_times { @restore(:quiet_time(service, time)) }
    for service, troubles in take whole.quiet { @restore(:quiet(service, troubles)) }
    for id, page in take whole.open {
      if not @can_restore(:open(id, page)) { return false }
      @restore(:open(id, page))
    }

    for id, responder in take whole.acknowledged {
      if not @can_restore(:acknowledged(id, responder)) { return false }
      @restore(:acknowledged(id, responder))
    }

    true
  }
}

// What earlier builds saved, in one piece.
data WholeBoard {
  ladders: Map<Name, Ladder> = Map(),
  open: Map<PageId, Page> = Map(),
  acknowledged: Map<PageId, Name> = Map(),
  next_id: PageId = 1,
  clock_offset: Duration = 0s,
  quiet_times: Map<Name, Timeout> = Map(),
  quiet: Map<Name, QuietTroubles> = Map(),
}

WholeBoard is Bytes {
  is_saved = true
  removed = ["trouble_pages", "next_quiet_end"]
}

// Whether the Board would still keep its claims with this row, and lose no page.
fn Board.can_restore(self, row: Row) -> Bool {
  match row {
    :start(_, _) => @next_id == 1
    :ladder(_, _) | :quiet_time(_, _) => true
    :quiet(_, _) => @open.is_empty()
    :open(id, page) => @is_unused(id) and @ladders.has(page.service) and not @is_taken(page)
    :acknowledged(id, _) => @is_unused(id)
  }
}

fn Board.is_unused(self, id: PageId) -> Bool {
  id < @next_id and not @open.has(id) and not @acknowledged.has(id)
}

// Whether a RAISE would use this page, and its trouble already has such a page or is quiet.
fn Board.is_taken(self, page: Page) -> Bool {
  trouble = page.trouble else return false
  trouble.state is not :cleared_for_good
    and (@trouble_pages.has((page.service, trouble.key))
      or (@quiet.get(page.service) is some(troubles) and troubles.by_key.has(trouble.key)))
}
