// One service's quiet troubles, which a RAISE doesn't page anyone about.
must only panic explicitly

import bytes { Bytes }
import ./terms { Name, PageId }

const max_quiet_troubles = 1_000

// The page that was acknowledged, when that was, and when the quiet time is up.
pub data Quiet { id: PageId, since: Moment, until: Moment }

pub type QuietTroubles {
  // The one that was acknowledged earliest is first. Quiet times vary, so it may not end first.
  pub readonly by_key: Map<Name, Quiet> = Map(),
  // None of them ends before this, so there's no need to look through them until then.
  pub readonly next_end: Moment? = none,
}
  claim @by_key.size <= 1_000
  claim every _, quiet in @by_key { @next_end is some(end) and end <= quiet.until }

pub QuietTroubles is Bytes

pub fn QuietTroubles.new() -> QuietTroubles { QuietTroubles {} }

// Returns the acknowledged page's id, if the trouble is still quiet.
pub fn QuietTroubles.find(self, key: Name, now: Moment) -> PageId? {
  quiet = try @by_key.get(key)
  if now < quiet.until { quiet.id } else { none }
}

pub fn QuietTroubles.add(edit self, key: Name, quiet: Quiet) {
  claim @by_key.get(key) == quiet
  claim every other, kept in @by_key { other == key or (old @by_key).get(other) == kept }

  // Another is only forgotten if its time is up, or it's the first of 1,000 whose time isn't.
  claim every other, was in old @by_key {
    still_quiet = (old @by_key).filter((_, each) => quiet.since < each.until)
    other == key
      or @by_key.has(other)
      or was.until <= quiet.since
      or ((old @by_key).size == 1_000
        and still_quiet.size == 1_000
        and other == still_quiet.key_at(0))
  }

  @forget_ended(quiet.since)
  if @by_key.size >= max_quiet_troubles { @forget(@by_key.key_at(0)) }
  @by_key[key] = quiet
  @next_end = min(@next_end else quiet.until, quiet.until)
}

pub fn QuietTroubles.forget(edit self, key: Name) {
  claim every other: Name {
    @by_key.get(other) == if other == key { none } else { (old @by_key).get(other) }
  }

  // `swap_remove` would change the order.
  if @by_key.has(key) { @by_key.retain((other, _) => other != key) }
}

pub fn QuietTroubles.forget_ended(edit self, now: Moment) {
  claim every key: Name {
    @by_key.get(key)
      == if (old @by_key).get(key) is some(quiet) and now < quiet.until { quiet } else { none }
  }

  claim if @next_end is some(end) { now < end }

  if @next_end is some(end) and now < end { return }
  @by_key.retain((_, quiet) => now < quiet.until)
  @next_end = @by_key.map((_, quiet) => quiet.until).min()
}

// Returns the latest time at which one of these was acknowledged.
pub fn QuietTroubles.latest_time(self) -> Moment? { @by_key.map((_, quiet) => quiet.since).max() }
