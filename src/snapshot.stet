// How a Board is saved and loaded. It goes a row at a time, since a Board can take up most of the
// server's memory, and there's then no room for a copy.
part of board

// A row only refers to those before it. What can be worked out from the pages and the quiet
// troubles isn't saved.
pub type Row =
  | start(next_id: PageId, clock_offset: Duration)
  | ladder(service: Name, ladder: Ladder)
  | quiet_time(service: Name, time: Timeout)
  | quiet(service: Name, troubles: QuietTroubles)
  | open(id: PageId, page: Page)
  | acknowledged(id: PageId, responder: Name)

pub Row is Bytes { is_saved = true }

// Don't give Board a line for Bytes too, or the engine would save it whole.
pub Board is state_machine.InRows {
  fn each_row(self, save: fn(take Row)) {
    save(:start(@next_id, @clock_offset))
    for service, ladder in @ladders { save(:ladder(service, ladder)) }
    for service, time in @quiet_times { save(:quiet_time(service, time)) }
    for service, troubles in @quiet { save(:quiet(service, troubles)) }
    for id, page in @open { save(:open(id, page)) }
    for id, responder in @acknowledged { save(:acknowledged(id, responder)) }
  }

  fn restore(edit self, row: Row) {
    if not add_row(edit self, row) { panic("the snapshot's rows don't agree") }
  }

  fn restore_whole(edit self, saved: [u8]) -> Bool { add_whole_board(edit self, saved) }
}

// Returns false if the row doesn't agree with those before it.
fn add_row(edit board: Board, row: Row) -> Bool {
  if not board.can_restore(row) { return false }

  match row {
    :start(next_id, clock_offset) => {
      board.next_id = next_id
      board.clock_offset = clock_offset
    }
    :ladder(service, ladder) => board.ladders[service] = ladder
    :quiet_time(service, time) => board.quiet_times[service] = time
    :quiet(service, troubles) => {
      board.quiet[service] = troubles
      if troubles.next_end is some(end) {
        board.next_quiet_end = min(board.next_quiet_end else end, end)
      }
    }
    :open(id, page) => {
      board.open[id] = page
      board.current_pages.update(id, page)
    }
    :acknowledged(id, responder) => board.acknowledged[id] = responder
  }

  true
}

// Whether the Board would still keep its claims with this row, and lose no page.
fn Board.can_restore(self, row: Row) -> Bool {
  match row {
    :start(_, _) => @next_id == 1
    :ladder(_, _) | :quiet_time(_, _) => true
    :quiet(_, _) => @open.is_empty()
    :open(id, page) => @is_unused(id) and @ladders.has(page.service) and not @is_taken(page)
    :acknowledged(id, _) => @is_unused(id)
  }
}

fn Board.is_unused(self, id: PageId) -> Bool {
  id < @next_id and not @open.has(id) and not @acknowledged.has(id)
}

// Whether this is a current page, and its trouble already has one or is quiet.
fn Board.is_taken(self, page: Page) -> Bool {
  key = page.current_key() else return false
  @current_pages.find(page.service, key) is not none
    or (@quiet.get(page.service) is some(troubles) and troubles.by_key.has(key))
}
