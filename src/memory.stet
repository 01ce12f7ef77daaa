// Refuses work while memory is short. Otherwise the runtime would make room by stopping whichever
// tasks came to hand, and so drop connected pagers.
import error
import runtime

// The engine lets what's saved grow to 70% of the limit, and the runtime stops even an idle task at
// 94%. In between, new work is refused in this order. A pager can still connect when all else is
// refused, since its ACKs free memory.
pub table Work    | max_percent: Int {
  request         | 80
  extra_recipient | 85
  connection      | 90
}

// `runtime.reserve` lets all that's in use or reserved come to about this much of the limit.
const reservable_percent = 90

pub fn has_room_for(work: Work, bytes: Size = 0) -> Bool {
  limit = runtime.read(:memory_limit) else return true
  margin = limit / 100 * (reservable_percent - work.max_percent)

  // Near the limit, one task may only have an eighth of what's left, besides its own.
  runtime.reserve(margin + 9 * bytes, is_lasting: false) is not none
}

// Sets room aside for one request, until the result is dropped.
pub fn reserve(bytes: Size) -> runtime.Reservation? {
  if has_room_for(:request, bytes) { runtime.reserve(bytes, is_lasting: false) } else { none }
}

pub fn shortage() -> error.Error { error.new(507, "memory is short") }
