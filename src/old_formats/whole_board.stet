// Loads a Board that an earlier build saved in one piece.
part of board

data WholeBoard {
  ladders: Map<Name, Ladder> = Map(),
  open: Map<PageId, Page> = Map(),
  acknowledged: Map<PageId, Name> = Map(),
  next_id: PageId = 1,
  clock_offset: Duration = 0s,
  quiet_times: Map<Name, Timeout> = Map(),
  quiet: Map<Name, QuietTroubles> = Map(),
}

WholeBoard is Bytes {
  is_saved = true
  removed = ["trouble_pages", "next_quiet_end"]
}

// Returns false if it's damaged, or its parts don't agree.
fn add_whole_board(edit board: Board, saved: [u8]) -> Bool {
  whole = bytes.try_decode<WholeBoard>(saved) else return false
  if not add_row(edit board, :start(whole.next_id, whole.clock_offset)) { return false }

  var agrees = true
  whole.each_later_row(row => agrees = agrees and add_row(edit board, row))
  agrees
}

// It gives up its large parts as it goes, since there may be no room for a copy.
fn WholeBoard.each_later_row(take self, save: fn(take Row)) {
  for service, ladder in @ladders { save(:ladder(service, ladder)) }
  for service, time in @quiet_times { save(:quiet_time(service, time)) }
  for service, troubles in take @quiet { save(:quiet(service, troubles)) }
  for id, page in take @open { save(:open(id, page)) }
  for id, responder in take @acknowledged { save(:acknowledged(id, responder)) }
}
