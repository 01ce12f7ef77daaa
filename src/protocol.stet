// Reads a client's line as a request, and words the replies. README.md describes the protocol.
import time
import ./board { Delivery, Listing, Refusal, Status }
import ./terms { Ladder, Name, PageId, Tier, Timeout }

// This doesn't count the LF or CR LF that ends it.
pub const max_line_size = 4_096

pub type Request =
  | set_ladder(service: Name, ladder: Ladder)
  | show_ladder(service: Name)
  | alert(service: Name, message: Text)
  | raise(service: Name, key: Name, message: Text)
  | clear(service: Name, key: Name)
  | set_quiet_time(service: Name, timeout: Timeout)
  | show_quiet_time(service: Name)
  | troubles(service: Name)
  | status(PageId)
  | pager(responder: Name, tier: Tier)
  | wait(timeout: Duration)
  | acknowledge(PageId)

pub fn parse(line: [u8]) -> Request? {
  if line.size > max_line_size { return none }

  (verb, rest) = first_word(line)
  if verb == "ALERT" { return parse_alert(rest) }
  if verb == "RAISE" { return parse_raise(rest) }

  words = (try line.utf8()).words().list()
  match words {
    ["LADDER", service] => :show_ladder(try Name.of(service))
    ["LADDER", service, ..] => :set_ladder(try Name.of(service), try parse_ladder(words[2..]))
    ["CLEAR", service, key] => :clear(try Name.of(service), try Name.of(key))
    ["QUIET", service] => :show_quiet_time(try Name.of(service))
    ["QUIET", service, timeout] => :set_quiet_time(try Name.of(service), try parse_timeout(timeout))
    ["TROUBLES", service] => :troubles(try Name.of(service))
    ["STATUS", id] => :status(try parse_id(id))
    ["PAGER", name, tier] => :pager(try Name.of(name), try Tier.of(try tier.parse_digits(10)))
    ["WAIT"] => :wait(forever)
    ["WAIT", timeout] => :wait(try parse_timeout(timeout))
    ["ACK", id] => :acknowledge(try parse_id(id))
    else => none
  }
}

// Returns the first word, and what follows it.
fn first_word(text: [u8]) -> ([u8], [u8]) {
  trimmed = text.trim()
  end = trimmed.find_where(byte => byte.is_space()) else trimmed.size
  (trimmed[..end], trimmed[end..].trim())
}

fn parse_alert(text: [u8]) -> Request? {
  (service, message) = first_word(text)
  :alert(try parse_name(service), parse_message(message))
}

fn parse_raise(text: [u8]) -> Request? {
  (service, rest) = first_word(text)
  (key, message) = first_word(rest)
  :raise(try parse_name(service), try parse_name(key), parse_message(message))
}

fn parse_name(word: [u8]) -> Name? { Name.of(try word.utf8()) }

// An alert is too important to refuse for an odd byte in its message. But the message is shown on a
// responder's screen, so what isn't safe to print becomes a space.
fn parse_message(text: [u8]) -> Text {
  var message = ""
  for char in text.utf8_lossy().chars {
    message.push_char(if char.is_unsafe_to_print() { ' ' } else { char })
  }

  message
}

fn parse_id(word: Str) -> PageId? { PageId.of(try word.parse_digits(10)) }

fn parse_ladder(words: [Str]) -> Ladder? {
  var timeouts = List<Timeout>()
  for word in words { timeouts.push(try parse_timeout(word)) }
  Ladder.of(timeouts)
}

fn parse_timeout(word: Str) -> Timeout? { Timeout.of(try time.parse_duration(word)) }

// ## Replies

pub fn refusal_reply(refusal: Refusal) -> Text {
  if refusal is :already_acknowledged(first) { return "ERR already_acknowledged {first}" }
  "ERR {refusal}"
}

pub fn timeouts_reply(timeouts: [Timeout]) -> Text {
  "OK " + timeouts.map(timeout => time.format_duration(timeout)).join(" ")
}

pub fn troubles_reply(listings: [Listing]) -> Text {
  var line = "OK"
  for listing in listings {
    line.add(" {listing.key} {listing.id} {if listing.is_quiet { "quiet" } else { "paging" }}")
  }

  line
}

pub fn status_reply(status: Status, now: Moment) -> Text {
  match status {
    :open(tier, deadline, holder) => {
      place = "{tier} {seconds_left(deadline, now)}"
      responder = holder?.responder else return "OK queued {place}"
      "OK delivered {place} {responder}"
    }
    :acknowledged(responder) => "OK acknowledged {responder}"
    :unknown => "ERR unknown_page"
  }
}

pub fn page_reply(page: Delivery, now: Moment) -> Text {
  var line = "PAGE {page.id} {page.tier} {seconds_left(page.deadline, now)} {page.service}"
  if page.trouble is some(trouble) {
    line.add(" {if trouble.state is :raised { "raised" } else { "cleared" }} {trouble.key}")
  }

  if not page.message.is_empty() { line.add(" {page.message}") }
  line
}

// This is rounded up, and is 0 once the deadline has come.
fn seconds_left(deadline: Moment, now: Moment) -> Int {
  max(deadline - now, 0s).round_up(1s).seconds()
}
