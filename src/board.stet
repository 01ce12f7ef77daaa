// All that the server saves, and the rules for changing it. Nothing here waits or reads a clock.
must only panic explicitly

import bytes { Bytes }
import server/state_machine
import ./current_pages { CurrentPages }
import ./page { Holder, Page, Trouble }
import ./quiet { Quiet, QuietTroubles }
import ./terms { Ladder, Name, PageId, SessionId, Tier, Timeout }

part old_formats/whole_board, snapshot, troubles

const max_services = 10_000

// Most commands look at every open page, which is quick for this many.
const max_open_pages = 10_000

// This keeps one noisy service from using up the room for the others' pages.
const max_open_pages_per_service = 1_000

// Why a request was turned down. It changed nothing.
pub type Refusal =
  | too_many_services
  | unknown_service
  | too_many_pages
  | nothing_queued
  | unknown_page
  | not_received
  | already_acknowledged(by: Name)

pub type Board {
  pub readonly ladders: Map<Name, Ladder> = Map(),
  pub readonly open: Map<PageId, Page> = Map(),
  pub readonly acknowledged: Map<PageId, Name> = Map(),  // Who acknowledged each of the others.
  pub readonly next_id: PageId = 1,
  // How far the clock that timed these pages is ahead of the machine's.
  pub readonly clock_offset: Duration = 0s,
  pub readonly current_pages: CurrentPages = CurrentPages(),
  pub readonly quiet_times: Map<Name, Timeout> = Map(),  // For the services that have set one.
  pub readonly quiet: Map<Name, QuietTroubles> = Map(),  // By service.
  // No quiet time ends before this. The dispatcher reads it after every command.
  pub readonly next_quiet_end: Moment? = none,
}
  // A page is open or acknowledged, and never both. Its id isn't used again.
  claim every id, _ in @open { id < @next_id and not @acknowledged.has(id) }
  claim every id, _ in @acknowledged { id < @next_id }

  // A page has a ladder to go by when it times out.
  claim every _, page in @open { @ladders.has(page.service) }

  // **A trouble has at most one current page,** which is one that isn't cleared for good, and then
  // it isn't quiet.
  claim every id, page in @open {
    if page.trouble is some(trouble) and trouble.state is not :cleared_for_good {
      @current_pages.ids.get((page.service, trouble.key)) == id
    }
  }

  claim every (service, key), id in @current_pages.ids {
    @open.get(id) is some(page)
      and page.service == service
      and page.trouble is some(trouble)
      and trouble.key == key
      and trouble.state is not :cleared_for_good
      and not (@quiet.get(service) is some(troubles) and troubles.by_key.has(key))
  }

  claim every _, troubles in @quiet {
    if troubles.next_end is some(end) { @next_quiet_end is some(next) and next <= end }
  }

  // **No page is lost.** A page stays open, for the same service and key, until it's acknowledged
  // by someone who received it.
  claim every method {
    every id, was in old @open {
      if @open.get(id) is some(page) {
        page.service == was.service and page.trouble?.key == was.trouble?.key
      } else {
        @acknowledged.get(id) is some(responder) and was.recipients.has(responder)
      }
    }
  }

  // Only a RAISE changes a message.
  claim every method except [raise] {
    every id, was in old @open {
      if @open.get(id) is some(page) { page.message == was.message }
    }
  }

  // Once it's loaded, only an acknowledgment settles a page, and only an alert or a RAISE opens
  // one.
  claim every method except [acknowledge, restore, restore_whole] {
    identical(@acknowledged, old @acknowledged)
  }
  claim every method except [open_page, raise, restore, restore_whole] {
    @next_id == old @next_id and every id, _ in @open { (old @open).has(id) }
  }

  // **The first acknowledgment stands.**
  claim every method {
    every id, first in old @acknowledged { @acknowledged.get(id) == first }
  }

  // **A page's tier never decreases,** and no tier is skipped.
  claim every method {
    every id, was in old @open {
      if @open.get(id) is some(page) { 0 <= page.tier - was.tier <= 1 }
    }
  }

  // Nothing that a client does can hurry a page's escalation, or put it off, not even a new ladder.
  claim every method except [escalate] {
    every id, was in old @open {
      if @open.get(id) is some(page) {
        page.tier == was.tier and page.since == was.since and page.timeout == was.timeout
      }
    }
  }

  // **A page that hasn't been sent keeps its place,** for as long as it's at the same tier.
  claim every method {
    every id, was in old @open {
      if @open.get(id) is some(page) and page.tier == was.tier and not was.was_sent {
        page.joined == was.joined
      }
    }
  }

  // Only a timeout moves a page in the queue, or forgets that it was sent.
  claim every method except [escalate] {
    every id, was in old @open {
      if @open.get(id) is some(page) { page.joined == was.joined }
    }
  }

  claim every method except [deliver, escalate] {
    every id, was in old @open {
      if @open.get(id) is some(page) { page.was_sent == was.was_sent }
    }
  }

  // Only a delivery gives someone the right to acknowledge a page.
  claim every method except [deliver] {
    every id, was in old @open {
      if @open.get(id) is some(page) { page.recipients == was.recipients }
    }
  }

  // A pager keeps its page until it disconnects or the tier times out, and only a delivery gives
  // it one.
  claim every method except [deliver, release, escalate] {
    every id, was in old @open {
      if @open.get(id) is some(page) { page.holder == was.holder }
    }
  }

  // **A page that was sent as cleared stays cleared for good.**
  claim every method {
    every id, was in old @open {
      if @open.get(id) is some(page) and was.trouble?.state == :cleared_for_good {
        page.trouble?.state == :cleared_for_good
      }
    }
  }

  // Nothing else changes a page's trouble, or which troubles are quiet.
  claim every method except [raise, clear, deliver, escalate] {
    every id, was in old @open {
      if @open.get(id) is some(page) { page.trouble == was.trouble }
    }
  }

  claim every method except [raise, clear, acknowledge, end_quiet_times, restore, restore_whole] {
    identical(@quiet, old @quiet)
  }

  // A ladder only changes when it's set, and so do a quiet time and the clock's offset.
  claim every method except [set_ladder, restore, restore_whole] {
    identical(@ladders, old @ladders)
  }
  claim every method except [set_quiet_time, restore, restore_whole] {
    identical(@quiet_times, old @quiet_times)
  }
  claim every method except [set_clock_offset, restore, restore_whole] {
    @clock_offset == old @clock_offset
  }

// The claims say these in their own words, so that a slip in Page's methods can't change them.
pub spec fn timeout_ends(page: Page) -> Moment { page.since + page.timeout }

pub spec fn is_queued_in_time(page: Page, now: Moment) -> Bool {
  page.holder is none and now < timeout_ends(page)
}

// A page climbs if the ladder has a tier above it, unless it's cleared and isn't bound to climb.
pub spec fn tier_after_timeout(page: Page, ladder: Ladder) -> Int {
  if page.trouble is some(trouble) and trouble.state != :raised and not trouble.is_bound_to_climb {
    page.tier
  } else {
    max(page.tier, min(page.tier + 1, ladder.size))
  }
}

// A tier above the ladder's top has the top's timeout.
pub spec fn timeout_at(tier: Tier, ladder: Ladder) -> Duration {
  ladder.get(tier - 1) else ladder[ladder.size - 1]
}

// Whether one page is ahead of another in the same tier's queue.
spec fn is_ahead(id: PageId, page: Page, other_id: PageId, other: Page) -> Bool {
  page.tier == other.tier and (page.joined, id) < (other.joined, other_id)
}

pub fn Board.new() -> Board { Board {} }

pub fn Board.set_ladder(edit self, service: Name, ladder: Ladder) {
  // A ladder can always be replaced, and a new one is accepted while there's room.
  claim succeeds == (old @ladders.has(service) or old @ladders.size < 10_000)
  claim if succeeds { @ladders.get(service) == ladder }
  claim if fails { fails :too_many_services and identical(self, old self) }

  // It touches no page, and no other service's ladder.
  claim identical(self, Board { ..old self, ladders: @ladders })
  claim every other: Name {
    other == service or @ladders.get(other) == (old @ladders).get(other)
  }

  if @ladders.size >= max_services and not @ladders.has(service) { fail Refusal.too_many_services }
  @ladders[service] = ladder
}

pub fn Board.open_page(edit self, service: Name, message: Text, now: Moment) -> PageId {
  // An alert opens a new page at the foot of its service's ladder, if there's room.
  claim succeeds
    == (old @ladders.has(service)
      and old @open.size < 10_000
      and (old @open).count((_, page) => page.service == service) < 1_000)
  claim if succeeds {
    not (old @open).has(result)
      and @open.get(result) is some(page)
      and page.service == service
      and page.message == message
      and page.tier == 1
      and page.timeout == @ladders[service][0]
      and page.joined == now
      and page.since == now
      and not page.was_sent
      and page.holder is none
      and page.recipients.is_empty()
      and page.trouble is none
  }

  // It goes ahead of no page that was there already.
  claim if succeeds {
    every id, was in old @open {
      if was.since <= now { not is_ahead(result, @open[result], id, was) }
    }
  }

  // It opens just that one, with the next id, and a refused alert opens none.
  claim if succeeds { result == old @next_id and @next_id == result + 1 }
  claim every id: PageId {
    (succeeds and id == result) or @open.get(id) == (old @open).get(id)
  }

  claim if fails { identical(self, old self) }

  ladder = @ladders.get(service) else fail Refusal.unknown_service
  if not @has_room_for(service) { fail Refusal.too_many_pages }

  id = @next_id
  @open[id] = Page(service, message, ladder, now)
  @next_id = id.checked_add(1) else panic("no server opens 2^63 pages")
  id
}

fn Board.has_room_for(self, service: Name) -> Bool {
  @open.size < max_open_pages
    and @open.count((_, page) => page.service == service) < max_open_pages_per_service
}

// What a pager is told of a page. Every connection may hold one at once, so this isn't the Page,
// whose recipients alone can take more memory than a connection has.
pub data Delivery {
  id: PageId,
  tier: Tier,
  deadline: Moment,
  service: Name,
  trouble: Trouble?,
  message: Text,
}

pub spec fn describes(delivery: Delivery, page: Page) -> Bool {
  (delivery.tier, delivery.deadline) == (page.tier, timeout_ends(page))
    and delivery.service == page.service
    and delivery.trouble == page.trouble
    and delivery.message == page.message
}

pub fn Board.deliver(edit self, tier: Tier, holder: Holder, now: Moment) -> Delivery {
  // A pager gets a page exactly when its tier has one that's queued and still has time.
  claim succeeds == any _, page in old @open { page.tier == tier and is_queued_in_time(page, now) }

  // It's one of those pages, and the pager then holds it, with the same deadline.
  claim if succeeds {
    (old @open).get(result.id) is some(was)
      and was.tier == tier
      and was.holder is none
      and @open.get(result.id) is some(page)
      and describes(result, page)
      and page.holder == holder
      and page.was_sent
      and now < timeout_ends(page) == timeout_ends(was)
  }

  // A page that goes out as cleared is cleared for good. Sending it changes nothing else about its
  // trouble.
  claim if succeeds {
    if (old @open)[result.id].trouble is some(was) {
      @open[result.id].trouble
        == Trouble { ..was, state: if was.state is :raised { :raised } else { :cleared_for_good } }
    } else {
      @open[result.id].trouble is none
    }
  }

  // No page is passed over for one that's behind it in the queue.
  claim if succeeds {
    every id, was in old @open {
      if is_queued_in_time(was, now) { not is_ahead(id, was, result.id, @open[result.id]) }
    }
  }

  // Its responder may now acknowledge it, and nobody else gains that right.
  claim if succeeds {
    @open[result.id].recipients.has(holder.responder)
      and every name in @open[result.id].recipients {
        name == holder.responder or (old @open)[result.id].recipients.has(name)
      }
  }

  // An earlier recipient keeps that right, unless this is the 1,000th responder to be sent the page
  // after them.
  claim if succeeds {
    earlier = (old @open)[result.id].recipients
    every at, name in earlier {
      @open[result.id].recipients.has(name)
        or earlier[at + 1..].count(later => later != holder.responder) >= 999
    }
  }

  // The recipients stay in order, each listed once, and only the earliest makes way.
  claim if succeeds {
    others = (old @open)[result.id].recipients.filter(name => name != holder.responder)
    @open[result.id].recipients
      == (if others.size < 1_000 { others[..] } else { others[1..] }) + [holder.responder]
  }

  // Every other page is left alone.
  claim every id, was in old @open { (succeeds and id == result.id) or @open.get(id) == was }

  id = @next_on_offer(tier, now) else fail Refusal.nothing_queued
  spec before = @open[id].recipients
  prove every at in 0..before.size {
    before[at] == holder.responder
      or before.filter(name => name != holder.responder)[1..].has(before[at])
      or before[at + 1..].count(later => later != holder.responder) + 1
        == before.filter(name => name != holder.responder).size
  } by {
    first_or_later(before, holder.responder, at)
  }

  @open[id].deliver(holder)
  page = @open[id]
  @current_pages.update(id, page)
  Delivery {
    id,
    tier: page.tier,
    deadline: page.deadline(),
    service: page.service,
    trouble: page.trouble,
    message: page.message,
  }
}

// If one name is left out of a list, any other is either the first that's left, or among the rest.
proof fn first_or_later(names: [Name], left_out: Name, at: Int) {
  require 0 <= at < names.size

  spec others = names.filter(name => name != left_out)
  claim names[at] == left_out
    or others[1..].has(names[at])
    or names[at + 1..].count(name => name != left_out) + 1 == others.size
}

// Returns the page that joined the tier's queue first. Those that joined together go by id.
pub fn Board.next_on_offer(self, tier: Tier, now: Moment) -> PageId? {
  claim (result is none)
    == every _, page in @open { page.tier != tier or not is_queued_in_time(page, now) }
  claim if result is some(id) {
    @open.get(id) is some(page) and page.tier == tier and is_queued_in_time(page, now)
  }

  claim if result is some(id) {
    every other, page in @open {
      if page.tier == tier and is_queued_in_time(page, now) {
        (@open[id].joined, id) <= (page.joined, other)
      }
    }
  }

  var first: (Moment, PageId)? = none
  for id, page in @open {
    invariant if first is some((joined, best)) {
      @open.get(best) is some(kept) and kept.joined == joined
    }

    invariant every other, seen in @open {
      if not _rest.has(other) and seen.tier == tier and is_queued_in_time(seen, now) {
        first is some(best) and best <= (seen.joined, other)
      }
    }

    if page.tier != tier or not page.is_on_offer(now) { continue }
    if first is some(earlier) and earlier < (page.joined, id) { continue }
    first = (page.joined, id)
  }

  (try first).1
}

// Whether the tier's next page has been sent to other responders, and never to this one.
pub fn Board.is_extra_recipient(self, tier: Tier, responder: Name, now: Moment) -> Bool {
  id = @next_on_offer(tier, now) else return false
  not @open[id].recipients.is_empty() and not @open[id].recipients.has(responder)
}

// It doesn't matter who holds the page now. A responder who answers late, or after reconnecting,
// has still seen it.
pub fn Board.acknowledge(edit self, id: PageId, responder: Name, now: Moment) {
  claim succeeds == ((old @open).get(id) is some(page) and page.recipients.has(responder))
  claim if succeeds { @acknowledged.get(id) == responder and not @open.has(id) }
  claim if fails { identical(self, old self) }

  // It settles no other page, not even one that the same responder was sent.
  claim every other: PageId {
    if other != id {
      @open.get(other) == (old @open).get(other)
        and @acknowledged.get(other) == (old @acknowledged).get(other)
    }
  }

  // A second acknowledgment is refused with the name of the first acknowledger.
  claim if (old @acknowledged).get(id) is some(first) {
    fails :already_acknowledged(name) and name == first
  }

  // No other refusal can make a responder think that someone has the page in hand.
  claim if fails and not (old @acknowledged).has(id) {
    if (old @open).has(id) { fails :not_received } else { fails :unknown_page }
  }

  // A raised page's trouble is quiet from now, for the time that its service has now.
  claim if succeeds
      and (old @open).get(id) is some(page)
      and page.trouble is some(trouble)
      and trouble.state is :raised {
    quiet_in(self, page.service, trouble.key) is some(quiet)
      and (quiet.id, quiet.since) == (id, now)
      and quiet.until == now + (@quiet_times.get(page.service) else 1h)
  }

  // **No other trouble becomes quiet,** and a cleared page or an ALERT's makes none quiet.
  claim every service: Name, key: Name {
    quiet_in(self, service, key) is none
      or quiet_in(self, service, key) == quiet_in(old self, service, key)
      or (succeeds and is_raised((old @open)[id], service, key))
  }

  // Another trouble stays quiet, unless this makes one too many for its service.
  claim every service: Name, key: Name {
    if is_quiet(old self, service, key, now) and not is_quiet(self, service, key, now) {
      (old @open)[id].service == service
        and (old @open)[id].trouble?.state == :raised
        and (old @quiet)[service].by_key.size == 1_000
    }
  }

  if @acknowledged.get(id) is some(first) { fail Refusal.already_acknowledged(first) }
  page = @open.get(id) else fail Refusal.unknown_page
  if not page.recipients.has(responder) { fail Refusal.not_received }

  if page.trouble is some(trouble) and trouble.state is :raised {
    quiet = Quiet { id, since: now, until: now + quiet_time_in(@quiet_times, page.service) }
    @quiet.get_or_insert(page.service, QuietTroubles()).add(trouble.key, quiet)
    @next_quiet_end = min(@next_quiet_end else quiet.until, quiet.until)
  }

  @current_pages.remove(id, page)
  _ = @open.swap_remove(id)
  @acknowledged[id] = responder
}

// Queues the pages that these sessions hold, since their pagers have disconnected.
pub fn Board.release(edit self, sessions: Set<SessionId>) {
  claim every id, was in old @open {
    @open.get(id) is some(page)
      and page.tier == was.tier
      and page.deadline() == was.deadline()
      and page.recipients == was.recipients
      and if was.holder is some(holder) and sessions.has(holder.session) {
        page.holder is none
      } else {
        page.holder == was.holder
      }
  }

  for _, edit page in @open {
    if page.holder is some(holder) and sessions.has(holder.session) { page.requeue() }
  }
}

pub fn Board.escalate(edit self, now: Moment) {
  // A page whose tier has timed out is queued afresh at the next one, or at the same one again, by
  // the ladder that its service has now. The others are left alone. A repeat goes to the back only
  // if it was sent.
  claim every id, was in old @open {
    @open.get(id) is some(page)
      and if now >= timeout_ends(was) {
        page.tier == tier_after_timeout(was, @ladders[was.service])
          and page.timeout == timeout_at(page.tier, @ladders[was.service])
          and page.joined == (if page.tier > was.tier or was.was_sent { now } else { was.joined })
          and page.since == now
          and not page.was_sent
          and page.holder is none
          and page.recipients == was.recipients
          and page.trouble?.state == was.trouble?.state
          and page.trouble?.is_bound_to_climb != true
      } else {
        page == was
      }
  }

  // **No unanswered page is stuck below a tier that its service has,** unless it's cleared.
  claim every id, was in old @open {
    if now >= timeout_ends(was) and was.trouble?.state is none | some(:raised) {
      @open[id].tier > was.tier or @open[id].tier >= @ladders[was.service].size
    }
  }

  // No page climbs to a tier that has been taken away, nor gets a timeout from an earlier ladder.
  claim every id, was in old @open {
    ladder = @ladders[was.service]
    (@open[id].tier == was.tier or @open[id].tier <= ladder.size)
      and (now < timeout_ends(was) or ladder.has(@open[id].timeout))
  }

  // No page gets ahead of one that was already waiting at its tier and hasn't been sent.
  claim every id, was in old @open {
    if was.joined < now and not was.was_sent and @open[id].tier == was.tier {
      every other_id, other in old @open {
        if is_ahead(other_id, @open[other_id], id, @open[id]) { is_ahead(other_id, other, id, was) }
      }
    }
  }

  for _, edit page in @open {
    if page.is_due(now) { page.escalate(@ladders[page.service], now) }
  }
}

pub fn Board.set_clock_offset(edit self, offset: Duration) {
  claim identical(self, Board { ..old self, clock_offset: offset })

  @clock_offset = offset
}

// Like a Delivery, this has no more of a page than its reply needs.
pub type Status =
  | open(tier: Tier, deadline: Moment, holder: Holder?)
  | acknowledged(by: Name)
  | unknown

pub fn Board.status(self, id: PageId) -> Status {
  claim match result {
    :open(tier, deadline, holder) => @open.get(id) is some(page)
      and (tier, deadline, holder) == (page.tier, timeout_ends(page), page.holder)
    :acknowledged(responder) => @acknowledged.get(id) == responder
    :unknown => not @open.has(id) and not @acknowledged.has(id)
  }

  if @open.get(id) is some(page) { return :open(page.tier, page.deadline(), page.holder) }
  :acknowledged(@acknowledged.get(id) else return :unknown)
}

// Returns the latest time at which an open page's timeout or a quiet time began.
pub fn Board.latest_time(self) -> Moment? {
  claim every _, page in @open { result is some(latest) and page.since <= latest }
  claim every _, troubles in @quiet {
    every _, quiet in troubles.by_key { result is some(latest) and quiet.since <= latest }
  }

  claim if result is some(latest) {
    (any _, page in @open { page.since == latest }) or any _, troubles in @quiet {
      any _, quiet in troubles.by_key { quiet.since == latest }
    }
  }

  timeouts = @open.map((_, page) => page.since)
  quiet_times = @quiet.filter_map((_, troubles) => troubles.latest_time())
  (timeouts + quiet_times).max()
}

// What the dispatcher needs to know about the open pages and the quiet troubles.
pub data Outlook {
  ready_tiers: Set<Tier> = Set(),   // the tiers that have a page on offer
  holders: Set<SessionId> = Set(),  // the sessions that hold a page
  next_deadline: Moment? = none,
  next_quiet_end: Moment? = none,
}

pub fn Board.outlook(self, now: Moment) -> Outlook {
  // No page is overlooked: not one that's on offer, nor its pager, nor its deadline.
  claim every _, page in @open {
    (not is_queued_in_time(page, now) or result.ready_tiers.has(page.tier))
      and (if page.holder is some(holder) { result.holders.has(holder.session) })
      and result.next_deadline is some(next)
      and next <= timeout_ends(page)
  }

  // Nor is the end of any quiet time.
  claim every _, troubles in @quiet {
    every _, quiet in troubles.by_key {
      result.next_quiet_end is some(next) and next <= quiet.until
    }
  }

  // Nor is any page made up, which would have the dispatcher or a pager ask in vain without end.
  claim every tier in result.ready_tiers {
    any _, page in @open { page.tier == tier and is_queued_in_time(page, now) }
  }

  claim every session in result.holders {
    any _, page in @open { page.holder is some(holder) and holder.session == session }
  }

  claim if result.next_deadline is some(next) {
    any _, page in @open { timeout_ends(page) == next }
  }

  var outlook = Outlook { next_quiet_end: @next_quiet_end }
  for _, page in @open {
    if page.is_on_offer(now) { _ = outlook.ready_tiers.add(page.tier) }
    if page.holder is some(holder) { _ = outlook.holders.add(holder.session) }
    deadline = page.deadline()
    outlook.next_deadline = min(outlook.next_deadline else deadline, deadline)
  }

  outlook
}
