// The whole memory policy: what each kind of work takes, and when it's refused. If nothing were,
// the runtime would make room by stopping whichever tasks came to hand, and so drop pagers.
import error
import runtime
import server/listener
import ./board { Listing }
import ./engine { Command }

// ## When work is refused

// The engine lets what's saved grow to 70% of the limit, and then refuses these commands. The pages
// that are already open carry on.
pub fn may_grow(command: Command) -> Bool {
  command is :set_ladder(_, _) | :open_page(_, _, _) | :raise(_, _, _, _) | :set_quiet_time(_, _)
}

// Above that, work is refused in this order, all before the runtime stops even an idle task at 94%.
// A pager can still connect when all else is refused, since its ACKs free memory.
//
// The runtime also stops tasks that call the engine once 84% is lasting memory, which includes the
// connections' stacks. So work that adds to that is also refused when lasting memory alone comes
// within 6% of its row.
table Work        | max_percent: Int | is_lasting: Bool {
  request         | 80               | false
  extra_recipient | 85               | true
  connection      | 88               | true
}

// `runtime.reserve` lets all that's in use or reserved come to about this much of the limit.
const reservable_percent = 90

fn has_room_for(work: Work, bytes: Size = 0) -> Bool {
  limit = runtime.read(:memory_limit) else return true
  margin = limit / 100 * (reservable_percent - work.max_percent)

  // Near the limit, one task may only have an eighth of what's left, besides its own.
  runtime.reserve(margin + 9 * bytes, is_lasting: work.is_lasting) is not none
}

// Sets room aside for one request, until the result is dropped.
fn reserve(bytes: Size) -> runtime.Reservation? {
  if has_room_for(:request, bytes) { runtime.reserve(bytes, is_lasting: false) } else { none }
}

// 507 is HTTP's Insufficient Storage, which the engine also uses when memory is short. An Error
// with that status says that nothing was done, so the client gets ERR unavailable either way.
fn shortage() -> error.Error { error.new(507, "memory is short") }

// ## Connections

// This sets how many fit. The listener gives connections half of memory, but the fullest Board
// leaves them about a sixteenth. So it's eight times the 64 KB that the busiest one takes, for its
// stack, its input and a long page on its way out.
pub const share_per_connection = 512 << 10

// The runtime stops a connection that takes more, which no request should.
pub const limit_per_connection = 1 << 20

// A WAIT stops reading ahead to its pager's close once it holds more than this. Input comes 4 KB
// at a time, so a connection never holds over 16 KB.
pub const max_read_ahead = 12 << 10

// Replies are sent once this much is waiting. The listener would hold back 64 KB.
pub const max_held_reply_size = 4 << 10

pub fn admit_connection() {
  if not has_room_for(:connection) { fail listener.EndReason.full }
}

// ## Alerts

// A message is copied this many times on its way to the disk, and many can be on their way at once.
const copies_per_message = 5

// Keep the result until the message has been saved.
pub fn reserve_for_message(message: Text) -> runtime.Reservation {
  reserve(copies_per_message * message.size) else fail shortage()
}

// ## Deliveries

// A page remembers who it was sent to, so deliveries alone could fill memory in the end. Its first
// recipient is never refused, or nobody could acknowledge it. Asking whether this is an extra one
// takes a trip to the engine, so that's only done when it matters.
pub fn admit_delivery(is_extra_recipient: fn() -> Bool fails error.Error) {
  if not has_room_for(:extra_recipient) and is_extra_recipient() { fail shortage() }
}

// ## Lists of troubles

// What it takes to list 1,000 raised pages and 1,000 quiet troubles, with the longest keys.
const longest_list_memory = 768 << 10

// A list this short fits in a connection's own share.
const max_short_list_size = 32

// Returns a service's whole list, or fails if it's long and there's no room for the longest.
// `fetch_first` has to leave out all but that many, since a crowd may be asking at once.
pub fn fetch_list(fetch_first: fn(Size) -> List<Listing>? fails error.Error) -> List<Listing>? {
  room = reserve(longest_list_memory)
  if room is not none { return fetch_first(Size.largest()) }

  listings = try fetch_first(max_short_list_size + 1)
  if listings.size > max_short_list_size { fail shortage() }
  listings
}
