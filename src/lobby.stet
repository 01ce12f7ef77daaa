// The pagers that are connected, and a line of waiting ones for each tier. None of this is saved.
import tasks
import server/state_machine
import ./terms { SessionId, Tier }

pub shared port Lobby = Lines {
  join,
  leave,
  is_connected,
  start_waiting,
  stop_waiting,
  is_first,
  is_ready,
  set_ready_tiers,
  recheck,
  expect_pages,
}

pub type Lines {
  connected: Set<SessionId> = Set(),
  waiting: Map<Tier, List<SessionId>> = Map(),  // The longest wait is first.
  // The tiers that had a page to offer when the dispatcher last looked. This only says when to ask
  // the Board, so if it's out of date, a pager just asks in vain or a moment late.
  ready: Set<Tier> = Set(),
  // The tiers where everyone in line has asked the Board, and no page has been queued since. One
  // more pager can ask without waiting for their answers, since it only gets a page if they all do.
  // Their deliveries then share a write to the disk.
  flowing: Set<Tier> = Set(),
}
  claim every method except [start_waiting, stop_waiting] { identical(@waiting, old @waiting) }

pub fn new() -> Lines { Lines {} }

pub fn Lines.join(edit self, session: SessionId) { _ = @connected.add(session) }

pub fn Lines.leave(edit self, session: SessionId) {
  _ = @connected.swap_remove(session)
  wake_dispatcher()  // It will release the session's pages.
}

pub fn Lines.is_connected(self, session: SessionId) -> Bool { @connected.has(session) }

fn wake_dispatcher() { state_machine.on_change().wake_all() }

// ## The lines

const turns = tasks.Notify.new()

// This is woken when the session is first in line, and its tier is ready.
pub fn on_turn(session: SessionId) -> tasks.Notify { turns.derive(session) }

spec fn line_at(lines: Lines, tier: Tier) -> [SessionId] {
  if lines.waiting.get(tier) is some(line) { line } else { [] }
}

// Returns true if the pager is to ask for a page at once.
pub fn Lines.start_waiting(edit self, tier: Tier, session: SessionId) -> Bool {
  // A pager joins the back of its own tier's line.
  claim line_at(self, tier) == line_at(old self, tier) + [session]
  claim every other: Tier {
    other == tier or line_at(self, other) == line_at(old self, other)
  }

  edit line = @waiting.get_or_insert(tier, [])
  may_ask = @ready.has(tier) and (line.is_empty() or @flowing.has(tier))
  line.push(session)
  _ = if may_ask { @flowing.add(tier) } else { @flowing.swap_remove(tier) }
  may_ask
}

pub fn Lines.stop_waiting(edit self, tier: Tier, session: SessionId) {
  // When it leaves, the others keep their order.
  claim line_at(self, tier) == line_at(old self, tier).filter(other => other != session)
  claim every other: Tier {
    other == tier or line_at(self, other) == line_at(old self, other)
  }

  edit line = @waiting.get(tier) else return
  line.retain(other => other != session)
  if @ready.has(tier) { @wake_first(tier) }
}

pub fn Lines.is_first(self, tier: Tier, session: SessionId) -> Bool {
  claim result == (line_at(self, tier).first() == session)

  @waiting.get(tier)?.first() == session
}

pub fn Lines.is_ready(self, tier: Tier) -> Bool { @ready.has(tier) }

pub fn Lines.set_ready_tiers(edit self, tiers: Set<Tier>) {
  @ready = tiers
  for tier in tiers { @wake_first(tier) }
}

// Keeps a tier's pagers from asking in vain again, until the dispatcher has had another look.
pub fn Lines.recheck(edit self, tier: Tier) {
  _ = @ready.swap_remove(tier)
  _ = @flowing.swap_remove(tier)
  wake_dispatcher()
}

// Call this just before any command that may queue a page. Otherwise a newcomer could take that
// page from a pager that has asked in vain, and hasn't yet been told.
pub fn Lines.expect_pages(edit self) { @flowing.clear() }

// Only the first pager in a line is woken, however many pages there are. Otherwise the second
// could overtake it and get the older page.
fn Lines.wake_first(self, tier: Tier) {
  if @waiting.get(tier)?.first() is some(session) { on_turn(session).wake_all() }
}
