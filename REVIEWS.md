# Reviews

## 2027-01-07, of a70af82
Everything here was seen on the built server, over real sockets.

### Bugs, worst first
**1. In 256 MB of memory, the server crashes on pages that are within its limits.**
- Input: start it with `STET_MEMORY=256M`, which stands in for a container's limit. Send
  `LADDER s0 1h` to `LADDER s9 1h`. For each i from 0 to 9,999, send `RAISE s<i mod 10> k<i>` with a
  message of 4,070 `x`s. Then keep repeating those lines, as a monitor does.
- Right answer: `OK id`, or `ERR unavailable` if memory is full, as README.md and NOTES.md say.
  Either way it keeps serving its pagers.
- What it did: after 7,948 repeats it printed `task stopped: Memory`, and exited with 101. Restarted
  three times, it died again each time after about 64 `RAISE`s. Nobody is paged while it's down.
- Plain `ALERT`s of 4,080 bytes do it too: after about 4,200 at `96M`, and 8,600 at `192M` or `224M`.
  So do 8,193 of 1,000 bytes at `64M`. It didn't crash at `128M`, `160M`, `320M` or `512M`. No
  confirmed page was missing after any restart that I checked.

**2. With such a board, stopping the server with SIGTERM leaves data that the next build refuses.**
- Input: run the last ticket's build (e85063f) with `STET_MEMORY=128M`. Send the ten ladders, and
  10,000 `ALERT`s of 4,080 bytes, which all give `OK`. Stop it with SIGTERM, and start today's build.
- Right answer: it starts, with those pages. NOTES.md says that data from a clean stop opens.
- What it did: the old build exited with 0, and the new one refused the data and exited with 2.
  README.md's cure, to start the old build again and stop that, made no difference, and README.md
  forbids the override. At `256M` SIGTERM itself ends in exit 101, in today's build too, and the data
  is refused likewise. At `512M` the upgrade works.

**3. Pages escalate though their `ACK`s were sent in time, if many are sent together.**
- Input: `LADDER db 4s 1h`, and 1,000 `ALERT db x` from 0 s. ann takes them all, and bo waits at
  tier 2. At 3.8 s ann sends `ACK 1000` down to `ACK 1`, in one write.
- Right answer: bo gets nothing, by rule 8 in NOTES.md, since every `ACK` came before the deadline.
- What it did: every `ACK` gave `OK`, but they took 0.5 s in all, and bo got `PAGE 1 2 3600 db x`.
  It also happened with 100 `ACK`s at 3.95 s, and once with 1,000 in rising order at 3.9 s. The harm
  is small: a needless page, and only if the deadline falls while the batch is being answered.

### For the owner to decide
These follow README.md or NOTES.md, but could hurt someone.
1. **A trouble above a shortened ladder pages nobody on that ladder** (the open question in NOTES.md).
   With `LADDER db 1s 1s 1s`, I let `RAISE db k` reach tier 3, and sent `LADDER db 1s` and then
   `LADDER db 1s 1s`. Pagers at tiers 1 and 2 got nothing, though the ticket says that an open page
   reaches an added tier. The monitor can't tell or help: `RAISE` gives `OK 1`, even after a `CLEAR`,
   and `TROUBLES` says `paging`. Only a pager at tier 3, or an earlier recipient, can end it.
2. **An alert can read just like an all-clear.** `ALERT db cleared cache failed` is sent as
   `PAGE id 1 3600 db cleared cache failed`. So is `RAISE db cache failed` after `CLEAR db cache`.
   A pager that mutes or acknowledges cleared pages by itself would do that to a live alert.
3. **A monitor that doesn't read its replies loses alerts.** A bash loop that echoed 200 `ALERT`s to
   `/dev/tcp/…` and closed opened 42 pages. And after 70 s of silence a monitor's connection had been
   closed, so its next `ALERT` opened none. Only NOTES.md tells of either.
4. **A mistyped timeout can't be taken back.** After `LADDER db 1d 1s`, a `RAISE` and then
   `LADDER db 1s 1s`, that trouble stays at tier 1 for a day, however often it's raised.
5. **An `ACK` quiets news that nobody saw.** ann is sent `disk 80%`, and a `RAISE` makes it
   `disk 100%`. Her `ACK` makes the trouble quiet, and nobody is sent the new message.
6. These were accepted before, and still hold:
   - A stranger who gives ann's name, at any tier, can acknowledge her page.
   - Cleared pages can fill a service. After 1,000 that tier 1 was sent and ignored, a new `RAISE`
     or `ALERT` got `ERR too_many_pages`, and tier 2 heard nothing.
   - If a mute pager takes a page, the rest of its tier hears nothing before it climbs.
   - If pagers take every connection (160, with 256 open files allowed), an alert gets `ERR busy`.
   - While the disk refuses writes, no page escalates and no `ACK` counts.

### Tried, with nothing wrong
- The ticket's six cases. Data from four earlier builds, with ladders replaced before the upgrade.
- The limits on lines, keys, tiers and timeouts, odd bytes and spaces, and timeouts of 36,000 years.
- With no memory limit: 10,000 ladders, 10,000 of the longest pages and 10,000 pagers, with a kill
  (530 MB at the peak). Also 9,990 pages on 1 s timeouts, and 3,000 callers of the longest `TROUBLES`.
- An `ACK` behind a `WAIT`, in two pieces or on a new connection, and then a close, a reset or SIGTERM.
- The order of 30 waiting pagers under six monitors, and which quiet trouble makes way after restarts.
- A minute of random requests from 13 clients, with 18 kills and stops. No page was lost,
  acknowledged twice, lowered, or raised after it was sent as cleared.
- A second server through a link is refused, and so are writes once the folder has been replaced.
  A file that's cut short after a clean stop is refused. After a kill it's taken for a torn write:
  the server warns, drops the pages that were cut off, and uses their ids again.

I didn't try setting the machine's clock, a power failure, or a network that silently drops.

## 2027-01-07, of c526f43
This looked where the review above didn't, again on the built server. The code hasn't changed, so
that review's three bugs are still open.

### Bugs, worst first
Both need memory to be full, and I saw neither without `STET_MEMORY`. To fill it, send `LADDER s0 1h`
to `LADDER s9 1h`, and then 9,999 lines of `ALERT s<i mod 10>` with 4,000 `x`s. The last of those get
`ERR unavailable`, as they should.

**1. When memory is full, new pagers get the connected ones dropped, and an `ACK` is lost.**
- Input: start it with `STET_MEMORY=64M`. Send `LADDER db 40s 1h` and `ALERT db down`. ann takes that
  page, and bo waits at tier 2. Fill memory. Then connect up to 1,500 more clients, one at a time,
  each sending `PAGER p<i> 3`. At 14 s ann sends `ACK 1`.
- Right answer: newcomers that don't fit get `ERR busy`, ann gets `OK`, and bo stays in line.
  NOTES.md says that a pager isn't dropped to make room for a new client.
- What it did: it took 1,020, and the next ones got a reset or no reply, but never `ERR busy`. ann
  and bo were both reset. Her `ACK` didn't count, so the page climbed to tier 2, where nobody was
  left. A new client's `STATUS` got no reply in 30 s. It recovered once the newcomers had gone.
- If each newcomer also sends `WAIT`, bo and 306 pagers that had got `OK` were reset. At `128M`, with
  messages of 0xFF bytes and 3,000 newcomers, 423 were.

**2. When memory is full, `TROUBLES` hangs for 30 s, and then drops the caller and its `ACK`.**
- Input: start it with `STET_MEMORY=64M`. Send `LADDER db 25s 1h` and `ALERT db down`. ann takes that
  page, bo waits at tier 2, and 1,500 others wait at tier 3. Then fill memory. At 6 s ann sends
  `TROUBLES db`, and a second later `ACK 1`.
- Right answer: `OK`, since db has no troubles, or README.md's `ERR unavailable`. Then `OK` for the
  `ACK`, and bo gets nothing, by rule 8.
- What it did: ann heard nothing for 30 s, got `ERR busy`, and was disconnected. Her `ACK`, 18 s
  early, never counted, and bo got `PAGE 1 2 3600 db down`. With `STATUS 1` in place of `TROUBLES db`,
  both lines were answered at once. At `32M` it takes just 100 other pagers, connected afterward.

### For the owner to decide
These follow README.md or NOTES.md, or come from the server library, but could hurt someone.
1. **A trouble that comes and goes can stay at tier 1 for good.** With `LADDER db 1s 1h`, I raised one
   for 0.8 s and cleared it for 0.4 s, 15 times. ann's pager kept sending `WAIT`, and never an `ACK`,
   as if she were asleep. Each page was sent as `cleared` at its first repeat, so 15 pages piled up,
   and tier 2 heard nothing in 18 timeouts.
2. **A pager whose network has silently gone holds up its tier for 15 minutes.** ann held a page with
   an hour's timeout and was waiting, when her packets began to be dropped. She reconnected and
   waited again, but the next alert went to the dead connection. She got nothing for 939 s. The 100
   to 200 s in NOTES.md holds only if no page is sent meanwhile (I saw 194 s).
3. **Acknowledged pages alone fill memory in the end, and nothing frees it.** At `64M`, after 598,000
   pages and with none open, every `ALERT` got `ERR unavailable`, even after restarts. They also
   bring on bug 2 of the review above with no page open: after 400,000 at `64M`, or 800,000 at
   `128M`. Starting and stopping the old build with no memory limit did cure that.
4. **SIGTERM can drop `ACK`s that have reached the server,** though NOTES.md says that they count.
   It stops after 3.5 s. Of 10,000 in one write, 1,048 were dropped, and so were 194 of 500 on a
   disk that takes 10 ms to sync. None of those got `OK`, and their pages stayed open.

### Tried, with nothing wrong
- The date as the process sees it, moved by hours, to before 1970 and a century on, while it ran and
  while it was down, with kills and stops. Deadlines and quiet times did as NOTES.md says.
- Writes and syncs that fail or stall, followed by recovery, SIGTERM or a kill. A start on a full disk.
- 15,000 random pipelines of requests, cut into pieces around their line ends, some then half closed.
- Every Unicode character in a message, and odd ways to write a timeout.
- The order of 30 pagers on a slow disk, while pages came from timeouts and a disconnect.
- 1,000 pagers that each sent an `ACK` while the server was paused past their deadlines. 10,000 `ACK`s
  and then a close or a reset. Clients that send and hang up at once, on a busy server.
- 10,000 pagers that each hold a page, half of which then leave. The longest `TROUBLES`, pipelined.
- Pagers partway through a line on a server with no connections left.
- An upgrade after a crash, by README.md's cure. An older build refuses newer data, and leaves it whole.
- A flipped bit in the data is refused, and so is a port in use. Other files in `--data` are left alone.

I didn't try a power failure, a suspended machine or a real container's limit.
