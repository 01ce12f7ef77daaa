// Reads a client's line as a request. README.md describes the protocol.
import time
import ./terms { Ladder, Name, Timeout }

pub const max_line_size = 4_096

pub type Request = set_ladder(service: Name, ladder: Ladder) | show_ladder(service: Name)

pub fn parse(line: [u8]) -> Request? {
  words = (try line.utf8()).words().list()
  match words {
    ["LADDER", service] => :show_ladder(try Name.of(service))
    ["LADDER", service, ..] => :set_ladder(try Name.of(service), try parse_ladder(words[2..]))
    else => none
  }
}

fn parse_ladder(words: [Str]) -> Ladder? {
  var timeouts = List<Timeout>()
  for word in words { timeouts.push(try parse_timeout(word)) }
  Ladder.of(timeouts)
}

fn parse_timeout(word: Str) -> Timeout? { Timeout.of(try time.parse_duration(word)) }

pub fn ladder_text(ladder: Ladder) -> Text {
  ladder.map(timeout => time.format_duration(timeout)).join(" ")
}
