// One page that nobody has acknowledged yet, and the rules for changing it.
must only panic explicitly

import bytes { Bytes }
import ./terms { Ladder, Name, SessionId, Tier, Timeout }

part old_formats/pages

// A page can repeat without end, so there's a limit to how many of its recipients it remembers.
const max_recipients = 1_000

// The pager that a page is delivered to.
pub data Holder { responder: Name, session: SessionId }

// A page is cleared for good once a pager has been sent it as cleared.
pub type State = raised | cleared | cleared_for_good

// What a page that was opened by a RAISE knows of its trouble.
pub data Trouble {
  key: Name,
  state: State = :raised,
  // Whether the page climbs at its next deadline, if it can, even if it's cleared then. Otherwise a
  // trouble that comes and goes could be clear at every deadline, and never climb.
  is_bound_to_climb: Bool = false,
}

pub type Page {
  pub readonly service: Name,
  pub readonly message: Text,
  pub readonly tier: Tier = 1,
  pub readonly joined: Moment,               // When it last went to the back of a tier's queue.
  pub readonly since: Moment,                // When this tier's timeout began.
  pub readonly timeout: Timeout,             // How long it lasts, even if the ladder is replaced.
  pub readonly was_sent: Bool = false,       // Whether it has been delivered during this timeout.
  pub readonly holder: Holder? = none,       // This is none while the page is queued.
  pub readonly recipients: List<Name> = [],  // Who it has been delivered to, with the latest last.
  pub readonly trouble: Trouble? = none,     // This is none for an ALERT's page.
}
  // So a restarted clock, which starts at or after every `since`, puts new pages at the back.
  claim @joined <= @since

pub fn Page.new(service: Name, message: Text, ladder: Ladder, now: Moment) -> Page {
  Page { service, message, joined: now, since: now, timeout: ladder[0] }
}

// Makes a page that has just been opened into a trouble's page.
pub fn Page.set_key(edit self, key: Name) { @trouble = Trouble { key } }

// Returns its trouble's key, if this is that trouble's current page: the one that a RAISE would
// use. It stops being that once a responder has been told that the trouble is over.
pub fn Page.current_key(self) -> Name? {
  trouble = try @trouble
  if trouble.state is :cleared_for_good { none } else { trouble.key }
}

pub fn Page.raise_again(edit self, message: Text) {
  @message = message
  if edit @trouble is some(trouble) and trouble.state is :cleared {
    trouble.state = :raised
    trouble.is_bound_to_climb = true
  }
}

// The page is otherwise unchanged, so a cleared one stays cleared.
pub fn Page.bind_to_climb(edit self) {
  if edit @trouble is some(trouble) { trouble.is_bound_to_climb = true }
}

pub fn Page.clear(edit self) {
  if edit @trouble is some(trouble) and trouble.state is :raised { trouble.state = :cleared }
}

pub fn Page.deadline(self) -> Moment { @since + @timeout }

pub fn Page.is_due(self, now: Moment) -> Bool { now >= @deadline() }

// A page whose deadline has come isn't offered, since the pager would have no time to answer.
pub fn Page.is_on_offer(self, now: Moment) -> Bool { @holder is none and not @is_due(now) }

// The deadline stays as it is, so pagers that take a page in turn can't put off its escalation.
pub fn Page.deliver(edit self, holder: Holder) {
  @holder = holder
  @was_sent = true
  @recipients.retain(name => name != holder.responder)
  if @recipients.size >= max_recipients { @recipients.remove(0) }
  @recipients.push(holder.responder)
  if edit @trouble is some(trouble) and trouble.state is :cleared {
    trouble.state = :cleared_for_good
  }
}

// The deadline stays here too, so a pager that keeps disconnecting can't put off the escalation.
pub fn Page.requeue(edit self) { @holder = none }

fn Page.should_climb(self, ladder: Ladder) -> Bool {
  if @tier >= ladder.size { return false }
  trouble = @trouble else return true
  trouble.state is :raised or trouble.is_bound_to_climb
}

// Queues the page at the ladder's next tier, or again at this one. The new timeout runs from now,
// and not from the old deadline, so no tier is skipped after the server has been down.
pub fn Page.escalate(edit self, ladder: Ladder, now: Moment) {
  require @is_due(now)

  // A repeat that no pager was sent keeps its place, or pages that were sent could bury it.
  climbs = @should_climb(ladder)
  if climbs or @was_sent { @joined = now }
  if climbs { @tier += 1 }
  if edit @trouble is some(trouble) { trouble.is_bound_to_climb = false }
  @since = now
  @was_sent = false
  @holder = none

  // A tier never goes down, so a page can be above a shortened ladder. It takes the top's timeout.
  @timeout = ladder[min(@tier, ladder.size) - 1]
}
