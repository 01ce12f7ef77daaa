// One page that nobody has acknowledged yet, and the rules for changing it.
import bytes { Bytes }
import ./terms { Ladder, Name, Tier }

pub type Page {
  pub readonly service: Name,
  pub readonly message: Text,
  // The service's ladder when the page was opened. A later, shorter one can't lower its tier.
  pub readonly ladder: Ladder,
  pub readonly tier: Tier = 1,
  pub readonly since: Moment,  // When this tier's timeout began.
} where tier <= ladder.size

pub Page is Bytes

pub fn Page.new(service: Name, message: Text, ladder: Ladder, now: Moment) -> Page {
  Page { service, message, ladder, since: now }
}

pub fn Page.deadline(self) -> Moment { @since + @ladder[@tier - 1] }
