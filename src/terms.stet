// The values that clients send, with their limits.

const max_name_size = 64
const max_tiers = 32

// The name of a service or a responder. It's sent to other clients as one word of a line.
pub type Name = Text where is_name(it)

// Pages are numbered from 1, in the order that they were opened.
pub type PageId = Int where it >= 1

// Tells one pager's connection from every other, including those from before a restart.
pub type SessionId = Int

pub type Tier = Int where 1 <= it <= max_tiers

// A page repeats this often at the top tier, and each repeat is a write to the disk.
pub type Timeout = Duration where it >= 1s

// A service's escalation ladder, which is the timeout of each tier, starting with tier 1.
pub type Ladder = List<Timeout> where 1 <= it.size <= max_tiers

fn is_name(text: Str) -> Bool {
  1 <= text.size <= max_name_size
    and text.char_list().all(char => not char.is_space() and not char.is_unsafe_to_print())
}
