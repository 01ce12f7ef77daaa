# Notes

## Rules that must always hold
1. No page is lost. Until it's acknowledged, it's queued, or delivered with a deadline, even if the
   server crashes. If its pager disconnects, it's offered again. Only an `ACK` settles a page, even
   a cleared one.
2. A page is acknowledged at most once, and only by someone who was sent it. Whoever tries again is
   told who was first.
3. If nobody answers within a tier's timeout, and never sooner, the page goes to the next tier of
   the ladder that its service has then. So it reaches a tier that's added above it. The only
   exception is a cleared page, which repeats at its tier unless a `RAISE` has bound it to climb.
4. A page's tier never goes down, even if its ladder is shortened. At the ladder's top, or above it,
   the page repeats at its own tier, with the top's timeout.
5. Neither a repeated `RAISE` nor a new ladder puts off or hurries a deadline that's running.
6. A pager only gets pages for its tier, and the one that has waited longest gets the next.
7. A page that nobody at its tier has been sent never moves back in that tier's queue.
8. A page doesn't escalate if its `ACK` is handled in time, even if its pager was waiting for
   another. An `ACK` counts when it's handled, and not when it's sent, so some of a large batch
   that's sent just before a deadline can still escalate.
9. A `RAISE` that gives `OK` leaves its trouble either quiet or with exactly one raised page.
10. Nobody makes a trouble quiet by acknowledging a page that told them it had cleared.
11. If nobody answers, a trouble that keeps coming back reaches the top of its ladder, so long as
    its `RAISE`s give `OK`.
12. A request that's refused changes nothing.
13. An alert that reached the server is handled the same, whether or not anyone reads the reply.
14. When memory is short, the server refuses new work. It doesn't crash, even as it stops, and it
    doesn't drop a connected pager, even to make room for a new client. However much the pagers send
    at once, one that reads its replies gets one for each line, in order.
15. A `WAIT` whose pager had already hung up takes no page, and the lines behind it still count.

## Other rules
### Pages
- Every `ALERT` opens a new page. One that's sent again after a lost reply pages twice.
- Each tier has a queue. A page joins the back when it reaches the tier, and pages that join at the
  same moment go by id. A repeat gets a new deadline, and goes to the back only if it was sent to a
  pager during the timeout that has just ended.
- A tier's timeout starts when the page reaches it, and runs while the disk is failing. So a page
  can move on before any of that tier's pagers is sent it.
- A page whose deadline has come isn't offered until it has escalated or repeated, which takes a
  moment. A pager that asks just then gets the next page, if there is one. A `CLEAR`, a `RAISE` or a
  `LADDER` that comes just then counts as coming before the deadline.
- A disconnect or a restart changes no page's deadline or place, nor forgets that it was sent.
- A responder counts as sent a page once the delivery is saved, even if the connection drops before
  the line arrives. That goes for being sent it as `cleared` too.
- A responder can acknowledge after the deadline, or from another connection with the same name. A
  page remembers the latest 1,000 responders that it was sent to.
- A ladder can be replaced, but not removed. At each timeout a page, even a cleared one, gets the
  timeout that its service's ladder then has for its tier.
- No `LADDER`, `RAISE` or `CLEAR` changes an open page's tier, place or pager, or sends it again.
- Names are case-sensitive. In a message, a control character becomes a space, and a byte that isn't
  UTF-8 becomes U+FFFD.

### Troubles
- A `RAISE` with no message empties its page's. An older page that it binds to climb stays cleared,
  and keeps its message.
- A page that's bound to climb goes up one tier at its next deadline, even if it has been sent as
  `cleared` by then, and however many `RAISE`s came. If it's still cleared at the deadline after
  that, it repeats. If it's acknowledged first, or has no tier above it, no other page climbs in its
  place.
- A service has at most 1,000 quiet troubles, and one more forgets the one acknowledged earliest.
  One whose quiet time is up doesn't count.

### Pagers and connections
- Tiers are shared by all services. A pager at tier 2 gets every service's pages at tier 2.
- A page goes to one pager at a time. If that one is stuck, or its network has silently gone, the
  tier's other pagers hear nothing before the timeout. A silently dead connection lasts 100 to 200 s
  if it's idle, and well over 200 s once a page has been sent to it.
- A pager isn't told when its page moves on, is acknowledged, is cleared or gets a new message.
- A `WAIT` doesn't block if its tier has a page queued and no other pager waiting.
- A pager is waiting until its `WAIT` has been answered. So if a page and a line arrive together,
  the `WAIT` gets either reply, even if its tier has a page for everyone in line. After `NONE` it
  took no page.
- A line behind a `WAIT` that has just begun, or is being given a page, waits for any write to the
  disk that's under way.
- Part of a line doesn't end a blocked `WAIT`, however long or slow it is. Otherwise a connection that
  takes over a minute to send a line is closed.
- A pager that closes its sending side has disconnected. A `WAIT` that begins after that gets `NONE`
  only if there's a line behind it. A close counts once it reaches the server, and TCP holds it back
  while more than about 100 KB ahead of it is unread.
- If a client reads nothing until its replies back up, its later lines wait. After a minute, those
  that have arrived are carried out, and its connection is reset.
- A server that's stopping has about 3 s for the lines that have arrived, and drops the rest.

### Time and the disk
- Time passes while the server is down, but a page then climbs just one tier, and gets that tier's
  whole timeout.
- Setting the machine's clock while the server runs changes no deadline, even after a restart. But
  if it's set while the server is down, or in the second before a crash, that looks like time that
  has passed. Forward, a page may climb one tier early. Back, it waits up to one more timeout.
  A quiet time likewise ends early, or lasts up to one more quiet time.
- While the disk is full, no page is opened, delivered, acknowledged or escalated, and even a
  `RAISE` that opens no page gets `ERR unavailable`. While it's stalled or failing, a change that
  was under way may still be saved later, with its original time. Open pages carry on once it works.
- An acknowledged page's service and message aren't kept, though a trouble's service and key are
  kept for as long as it's quiet.
- Data from an earlier build need only open if that build was stopped cleanly, and saved its last
  snapshot. Its open pages keep their deadlines. If that build didn't record whether a page was
  sent, a page counts as sent in its current timeout only if a pager held it.
