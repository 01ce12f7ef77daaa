// How a Page is saved, and how one that an earlier build saved becomes today's.
part of page

pub Page is Bytes {
  is_saved = true
  version = 3

  // Version 2 kept the whole ladder that the page was opened on.
  fn upgrade(take old: PageV2) -> Page {
    Page {
      service: old.service,
      message: old.message,
      tier: old.tier,
      joined: old.joined,
      since: old.since,
      timeout: old.ladder[old.tier - 1],
      was_sent: old.was_sent,
      holder: old.holder,
      recipients: old.recipients,
      trouble: old.trouble,
    }
  }
}

pub Trouble is Bytes { is_bound_to_climb as "came_back" }

type PageV2 {
  service: Name,
  message: Text,
  ladder: Ladder,
  tier: Tier = 1,
  joined: Moment,
  since: Moment,
  was_sent: Bool = false,
  holder: Holder? = none,
  recipients: List<Name> = [],
  trouble: Trouble? = none,
} where tier <= ladder.size
  claim @joined <= @since

pub PageV2 is Bytes {
  version = 2

  // Version 1 queued pages by `since`. It didn't record when one was sent, so a page that has no
  // pager is taken to be unseen, and keeps its place.
  fn upgrade(take old: PageV1) -> PageV2 {
    PageV2 {
      service: old.service,
      message: old.message,
      ladder: old.ladder,
      tier: old.tier,
      joined: old.since,
      since: old.since,
      was_sent: old.holder is not none,
      holder: old.holder,
      recipients: old.recipients,
    }
  }
}

data PageV1 {
  service: Name,
  message: Text,
  ladder: Ladder,
  tier: Tier = 1,
  since: Moment,
  holder: Holder? = none,
  recipients: List<Name> = [],
} where tier <= ladder.size

pub PageV1 is Bytes
