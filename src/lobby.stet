// The pagers that are connected, and a line of waiting ones for each tier. None of this is saved.
import server/state_machine
import server/waiters
import ./terms { SessionId, Tier }

pub shared port Lobby = Lines { join, leave, is_connected, set_ready_tiers, answer_waiter }

pub type Lines {
  connected: Set<SessionId> = Set(),
  waiting: waiters.Waiters = waiters.Waiters.new(),
  // The tiers that had a page to offer when the dispatcher last looked. This only says when to ask
  // the Board, so if it's out of date, a pager just asks in vain or a moment late.
  ready: Set<Text> = Set(),
}

pub fn new() -> Lines { Lines {} }

pub fn Lines.join(edit self, session: SessionId) { _ = @connected.add(session) }

pub fn Lines.leave(edit self, session: SessionId) {
  _ = @connected.swap_remove(session)
  state_machine.on_change().wake_all()  // The dispatcher waits on this, and will release its pages.
}

pub fn Lines.is_connected(self, session: SessionId) -> Bool { @connected.has(session) }

// Names a tier's line.
pub fn key(tier: Tier) -> Text { "{tier}" }

// Only the first pager in a line is let through, however many pages there are. Otherwise the second
// could overtake it and get the older page.
const pagers_at_a_time = 1

pub fn Lines.set_ready_tiers(edit self, tiers: Set<Tier>) {
  @ready = Set.of(tiers.map(tier => key(tier)))
  for line in @ready { @waiting.wake(line, pagers_at_a_time) }
}

pub fn Lines.answer_waiter(edit self, query: waiters.Query) -> waiters.Reply {
  @waiting.answer(query, line => if @ready.has(line.utf8_lossy()) { pagers_at_a_time } else { 0 })
}
