# Notes

## Open questions
- Should a `RAISE` that's refused still make its trouble's oldest page climb? Today a refused
  request changes nothing. So while a service's 1,000 pages, the disk or memory are full, a cleared
  trouble that comes back gets an `ERR`, and goes no higher, which falls short of rule 15.

## Rules that must always hold
1. No page is lost. Until it's acknowledged, it's queued, or delivered with a deadline, even if the
   server crashes. Only an `ACK` settles a page, even a cleared one.
2. A page is acknowledged at most once, and whoever tries again is told who was first.
3. Nobody silences a page that they weren't sent.
4. If nobody answers within a tier's timeout, the page goes to the next tier, and never sooner. At
   the top of the ladder that its service has then, or above it, it repeats. The only exception is a
   cleared page, which repeats at its tier, unless during that timeout it was cleared and raised
   again, or was its trouble's oldest page when a `RAISE` opened another.
5. A page's tier never goes down, even if its ladder is shortened. A page that's above its ladder's
   top repeats at its own tier, with the top's timeout.
6. If my pager disconnects before I acknowledge a page, the page is offered again.
7. A pager only gets pages for its tier, and the one that has waited longest gets the next.
8. If I acknowledge a page in time, it doesn't escalate, even if my pager was waiting for another.
9. A page that nobody at its tier has been sent never moves back in that tier's queue.
10. A `RAISE` that gives `OK` leaves its trouble either quiet or with exactly one raised page.
11. Nobody makes a trouble quiet by acknowledging a page that told them it had cleared.
12. Repeating a `RAISE` never puts off or hurries a page's deadline.
13. Replacing a ladder never puts off or hurries a deadline that's already running.
14. If I add a tier, a page that was already open reaches it, unless it's acknowledged or cleared
    first, or the tier is taken away again. A page that's above that tier stays there, by rule 5.
15. If nobody answers, a trouble that keeps coming back reaches the top of its ladder.
16. An alert that reached the server is handled the same, whether or not anyone reads the reply.
17. When memory is short, the server refuses new work. It doesn't crash, even as it stops, and it
    doesn't drop a connected pager.

## Other rules
- Clients don't sign in. Anyone who can connect can change a ladder, or take and acknowledge pages
  under any name.
- No connections are kept for alerts. If pagers take them all, a monitoring tool gets `ERR busy`.
- A pager may hold several pages, so it can ask for another while one is unanswered.
- A page goes to one pager at a time. If that one is stuck, or its network has silently gone, the
  tier's other pagers hear nothing before the timeout. A dead idle connection lasts 100 to 200 s.
- A tier's timeout starts when the page reaches it, and runs while the disk is failing. So a page
  can move on before any of that tier's pagers is sent it.
- Tiers are shared by all services. A pager at tier 2 gets every service's pages at tier 2.
- A page repeats at its top tier even if no pager is there, and counts toward its service's 1,000.
  Only an earlier recipient, or a pager that joins that tier, can clear it.
- Cleared pages count toward the limits on open pages.
- A ladder can be replaced, but not removed. That changes no open page until it times out. It then
  goes by the ladder that its service has at that moment, for its tier and its new timeout.
- Every `ALERT` opens a new page. One that's sent again after a lost reply pages twice.
- A pager isn't told when its page moves on, is acknowledged, is cleared or gets a new message.
- A page that was cleared and raised again climbs at its next deadline, even if it has been sent as
  `cleared` by then. If it's still cleared at the deadline after that, it repeats.
- A trouble's oldest page climbs one tier, however many pages were opened during its timeout. If
  it's acknowledged first, or has no tier above it then, no other page climbs in its place.
- A `CLEAR`, a `RAISE` or a `LADDER` that comes after a page's deadline, but before the page has
  escalated or repeated, counts as coming before the deadline.
- A trouble whose quiet time is up doesn't count toward its service's 1,000 quiet troubles.
- A disconnect or a restart changes no page's deadline or place, nor forgets that it was sent.
- A page whose deadline has come isn't offered until it has escalated or repeated, which takes a
  moment. A pager that asks just then gets the next page, if there is one.
- Data from an earlier build need only open if that build was stopped cleanly, and saved its last
  snapshot. Its open pages keep their deadlines, and then follow their services' ladders like any
  other.
- In data from a build that didn't record whether a page was sent, a page counts as sent in its
  current timeout only if a pager held it.
- A responder can acknowledge after the deadline, or from another connection with the same name. A
  page remembers the latest 1,000 responders that it was sent to.
- A responder counts as sent a page once the delivery is saved, even if the connection drops before
  the line arrives. That goes for being sent it as `cleared` too.
- A pager isn't dropped to make room for a new client.
- A pager is waiting until its `WAIT` has been answered. So while pages are arriving, one that's
  next in line and sends another line can get `NONE`, though its tier has pages for both.
- If a page and a line arrive together, the `WAIT` gets either reply. After `NONE` it took no page.
- A line behind a `WAIT` that has just begun, or is being given a page, waits for any write to the
  disk that's under way.
- Part of a line doesn't end a blocked `WAIT`, however long or slow it is.
- A pager that closes its sending side has disconnected. A `WAIT` that begins after that takes no
  page, and gets `NONE` only if there's a line behind it.
- If a client reads nothing until its replies back up, its later lines wait. After a minute, those
  that have arrived are carried out, and its connection is reset.
- A server that's stopping has about 3 s for the lines that have arrived, and drops the rest.
- A pager may be silent for as long as it likes. Any other connection is closed after a minute of
  silence, and so is one that takes over a minute to send a line, unless its `WAIT` is blocked.
- Time passes while the server is down, but a page then climbs just one tier, and gets that tier's
  whole timeout.
- Setting the machine's clock while the server runs changes no deadline, even after a restart. But
  if it's set while the server is down, or in the second before a crash, that looks like time that
  has passed. Forward, a page may climb one tier early. Back, it waits up to one more timeout.
  A quiet time likewise ends early, or lasts up to one more quiet time.
- While the disk is full, no page is opened, delivered, acknowledged or escalated. While it's
  stalled or failing, a change that was under way may still be saved later, with its original time.
  Open pages carry on once it works.
- While the disk or memory is full, any `RAISE` gets `ERR unavailable`, even one that opens no page.
- Who acknowledged each page is kept forever. The page's service and message aren't, though a
  trouble's service and key are kept for as long as it's quiet.
- Names are case-sensitive. In a message, a control character becomes a space, and a byte that isn't
  UTF-8 becomes U+FFFD.
