# oncall
A TCP server that pages responders about alerts. Each service has a ladder of tiers, each with a
timeout. A page starts at tier 1, and climbs whenever a timeout passes with no acknowledgment. At
the top it repeats. If its pager disconnects, it's offered again. A monitor that repeats its alerts
can raise a trouble instead, which pages once, and clear it when it's over.

Each tier has a queue. A page joins the back when it reaches the tier, and pages that join at the
same moment go by id. A repeat gets a new deadline, and goes to the back only if it was sent to a
pager during the timeout that has just ended.

**Keep a pager at each ladder's top tier.** A page repeats there even if no pager is connected, and
doesn't go back to the lower tiers, so it reaches nobody.

    stet build
    tmp/main --listen 127.0.0.1:7000 --data data

Ladders, pages and troubles are saved in the `--data` folder before a client gets its reply. There's
no sign-in or encryption, so anyone who can connect can change a ladder, or take and acknowledge
pages under any name. Listen only on a private network. Stop the server with SIGTERM before
you replace it, since a new build won't start on data that another left in a crash. If it did crash,
start the old build again and stop that. If it logs that it `couldn't save a last snapshot`, do that
with a higher memory limit. Don't override this with `DATA_NEW_RULES=1`, since builds that escalate
pages differently would replay different deliveries. An older build may not read a newer one's data,
so copy the folder if you may roll back.

Any line-based client will do. In another terminal, with bash:

    exec 3<>/dev/tcp/127.0.0.1/7000
    say() { echo "$*" >&3; read -r reply <&3; echo "$reply"; }

    say LADDER db 3s 10m     # OK
    say ALERT db disk full   # OK 1
    say PAGER bo 2           # OK
    say WAIT                 # PAGE 1 2 600 db disk full, once tier 1's 3 s have passed
    say ACK 1                # OK
    say ACK 1                # ERR already_acknowledged bo

A monitor raises a trouble as often as it likes, and clears it:

    say RAISE db lag 10s behind   # OK 2
    say RAISE db lag 40s behind   # OK 2, the same page
    say TROUBLES db               # OK lag 2 paging
    say WAIT                      # PAGE 2 2 600 db raised lag 40s behind, after 3 s
    say ACK 2                     # OK
    say RAISE db lag 50s behind   # OK 2, and nobody is paged
    say TROUBLES db               # OK lag 2 quiet
    say CLEAR db lag              # OK
    say TROUBLES db               # OK

**Monitors: only a reply confirms an alert.** Every whole line that reaches the server is carried
out in order, even if the connection is then closed or reset, except that such a `WAIT` takes no
page. But a line may be refused, or may never arrive, so send it again unless you get `OK`. **A
connection that's silent for a minute is closed,** unless it's a pager's, and a write to it may
still seem to work.

## Replacing a ladder
**A new ladder takes effect for an open page when that page next times out,** and for a new page at
once. Until then an open page keeps its tier, deadline, place and pager, and isn't sent again. So a
shorter timeout doesn't hurry it, and a tier that you add isn't paged before that deadline. Nor
can a mistyped long timeout be taken back for the pages that have it.

At each timeout a page goes by the ladder that its service has then. It climbs one tier or repeats,
and gets that ladder's timeout for its tier. So does a cleared page that repeats.

**A shorter ladder doesn't bring a page down.** One that's above the new top repeats at its own
tier, with the top's timeout. So if you remove a tier, keep a pager there until its pages have been
acknowledged.

## Troubles
A trouble is a service and a key. Its first `RAISE` opens a page, as `ALERT` does. While that page
is open, another `RAISE` gives the same id and replaces the message, even with an empty one. Neither
a `RAISE` nor a `CLEAR` changes a page's tier, deadline, place or pager, or sends it again.

**Acknowledging a raised page makes its trouble quiet,** for the quiet time that its service has
then, which starts as an hour. Meanwhile a `RAISE` gives that page's id, and changes nothing. When
the time is up, or at a `CLEAR`, the trouble is forgotten, and the next `RAISE` opens a new page. A
service has at most 1,000 quiet troubles, and one more forgets the one acknowledged earliest. An
`ACK` also quiets a newer message that nobody saw.

**A `CLEAR` makes an open page cleared.** It then repeats at its tier in place of climbing, until
it's acknowledged, and that starts no quiet time. A `RAISE` makes it raised again, and it then
climbs at its next deadline, even if it's cleared again by then. But once a pager has been sent it
as `cleared`, it stays cleared for good, and a `RAISE` opens a new page.

**A trouble that keeps coming back goes up the ladder.** When a `RAISE` opens a new page for one
that still has unacknowledged pages, the oldest of those climbs at its next deadline, if its ladder
then has a tier above it. It stays cleared, and keeps its message.

**Cleared pages still need acknowledging,** because they count toward the limits on open pages. If
they pile up, they leave no room for the next alert.

## Memory
The server's memory limit is `STET_MEMORY`, such as `256M`, or else its container's or its
machine's. **It takes about 4 connections for each MB,** so 256 in 64 MB and 4,096 in 1 GB, and no
more than three quarters of its limit on open files. One more gets `ERR busy`, whether it's a pager
or a monitor.

As memory fills, the server refuses work, and keeps the pagers that it has. Requests that are under
way count too, so some of a burst of long alerts or lists may be refused sooner.

| From about | What's refused |
|-|-|
| 70% | `ALERT`, `RAISE` and setting a ladder or a quiet time, with `ERR unavailable`. Open pages carry on. 10,000 pages of 4 KB take about 45 MB |
| 80%, less 7 MB | A `TROUBLES` that would list more than 32, with `ERR unavailable` |
| 85% | A `WAIT` whose page has only been sent to other responders, with `ERR unavailable`. A page remembers who it was sent to, so it comes to this if many responders take pages and answer none |
| 90% | A new connection, with `ERR busy` |

`ACK`s free memory, but who acknowledged each page is kept forever, so acknowledged pages fill memory
in the end. If you lower the limit, keep it a third above what the data takes up, or the
server may have no room for its clients.

## The protocol
A request is one line, and gets one line in reply. `seconds` is the time left until the page
escalates or repeats. A `PAGE` line can be longer than its alert was, up to 13,000 bytes, and a
reply to `TROUBLES` up to 200,000.

| Request | Reply | What it does |
|-|-|-|
| `LADDER service timeout…` | `OK` | Sets a timeout for each tier, such as `90s`, `5m` or `1h30m`. Open pages follow it from their next timeout |
| `LADDER service` | `OK timeout…` | Shows a ladder |
| `ALERT service [message]` | `OK id` | Opens a page |
| `RAISE service key [message]` | `OK id` | Opens a page for a trouble, unless it has one or is quiet |
| `CLEAR service key` | `OK` | Says that a trouble is over, even if there's nothing to clear |
| `QUIET service timeout` | `OK` | Sets the quiet time for later `ACK`s. Replacing the ladder keeps it |
| `QUIET service` | `OK timeout` | Shows the quiet time |
| `TROUBLES service` | `OK`, then `key id paging` or `key id quiet` for each | Lists the raised pages and quiet troubles, lowest id first |
| `STATUS id` | `OK queued tier seconds`, `OK delivered tier seconds name` or `OK acknowledged name` | Shows where a page is |
| `PAGER name tier` | `OK` | Makes this connection a responder's pager |
| `WAIT [timeout]` | `PAGE id tier seconds service [message]`, or `NONE` | Blocks for a page at the pager's tier. `NONE` means that the pager sent another line, the timeout passed or the server is stopping |
| `ACK id` | `OK` | Acknowledges a page that this responder was sent |

A trouble's page is sent as `PAGE id tier seconds service state key [message]`. The state is
`raised` or `cleared`, as of that delivery. An `ALERT` whose message begins with `cleared` reads just
like a cleared trouble.

Requests are answered in order. Any whole line that's sent behind a blocked `WAIT` ends it with
`NONE`, and is then handled as usual. So a pager can wait again as soon as it has a page, and send
the `ACK` when its responder answers. It keeps its pages, but loses its place in line. A `WAIT`
doesn't block if its tier has a page queued and no other pager waiting.

| `ERR …` | Why |
|-|-|
| `already_acknowledged name` | That responder was first |
| `not_received` | This responder was never sent the page |
| `unknown_service`, `unknown_page` | The service has no ladder, or no page has that id |
| `not_a_pager`, `already_a_pager` | `PAGER` comes once, before `WAIT` or `ACK` |
| `too_many_services`, `too_many_pages` | There's room for 10,000 ladders and 10,000 unacknowledged pages, of which one service can have 1,000. A `RAISE` that opens no page needs no room |
| `unavailable` | The disk or memory is full or failing. Nothing was done, so try again |
| `uncertain` | The request may or may not have been saved |
| `bad_request`, `too_long` | A request has at most 4,096 bytes, a name or a key 64 and a ladder 32 tiers. A timeout is at least 1 s |
| `busy` | The server has too many connections |

The server closes the connection after any error in the last three rows, and runs no later line.

## What's proved
The proofs are about what the server decides, given a request and the time. They don't show that it
does so promptly, saves the result or keeps running. Any request below can still fail if the disk or
memory is full.

The rules for pages (src/board.stet):
- A page stays open, queued or delivered, until someone it was sent to acknowledges that very page,
  even if it's cleared. An `ACK` changes no other page.
- Only a responder who was sent a page can acknowledge it. Their `ACK` is accepted unless someone
  was first, or the page has since gone to 1,000 others.
- A page is acknowledged at most once, and a second try is refused with the first responder's name.
- A page's tier never decreases, and goes up one at a time. That doesn't mean that someone at each
  tier is sent it.
- When the server checks deadlines, exactly the pages whose time is up are queued again. Each climbs
  if its service's ladder has a tier above it then, and otherwise repeats. A cleared page repeats
  too, unless a `RAISE` during that timeout has bound it to climb, as below.
- So a page that isn't cleared climbs toward a tier that's added above it, and no page climbs to a
  removed one. A page that's already above an added tier never reaches it.
- A page's new timeout is that ladder's for its tier, or the top's if it's above the top. Nothing
  else changes its tier or deadline, not even a `RAISE` or a new ladder.
- A pager whose turn has come gets the first page in its tier's queue that has time left, however
  little. It goes without only if there's none.
- A page goes to the back of a queue only when it climbs, or repeats after it was sent during that
  timeout, even to a pager that has since gone.
- So long as the clock goes forward, neither an alert nor a timeout puts another page ahead of one
  that's waiting at its tier and hasn't been sent.
- When a pager is found to have disconnected, all its pages are queued again, and no others. Only
  that or a timeout takes an open page from its pager.
- A ladder or an alert is accepted exactly when it's within the limits above and, for an alert, its
  service has a ladder. Setting a ladder changes no page and no other ladder. An alert opens one
  page, at tier 1, and changes no other.

The rules for troubles (src/troubles.stet):
- A `RAISE` that's accepted leaves its trouble either quiet or with exactly one raised page. It
  opens a page only if the trouble isn't quiet, and has no page but those that were sent as cleared.
  It's refused only for an unknown service, or if it needs a page and there's no room, and then
  changes nothing.
- A `RAISE` that's accepted for a trouble that isn't quiet, and whose pages are all cleared, binds
  one of them to climb at its next deadline. That's the page that it raises again or, if it opens a
  new one, the oldest, which stays cleared and keeps its message. That the trouble then gets all the
  way to the top is only tested.
- A `RAISE` or a `CLEAR` changes just one of the pages that were open, at most. That's one of its
  own trouble's, which keeps its place and pager. After a `CLEAR`, the trouble is neither raised nor
  quiet.
- Acknowledging a raised page makes its trouble quiet for its service's quiet time, and nothing else
  makes one quiet. A page that was sent as cleared is never raised again.
- A trouble stays quiet until its time is up or it's cleared, unless its service has 1,000 quiet
  troubles and gains another. A service never has more.

The code that applies those rules:
- Every change that's saved (src/engine.stet) keeps the rules on when a page is acknowledged,
  changes tier or deadline, moves in its queue, leaves its pager or is cleared. A change is refused
  only if its rule refuses it, and then does nothing. Only setting a service's ladder changes that
  ladder.
- Only acknowledging a raised page makes a trouble quiet. That this code then keeps it quiet for the
  whole quiet time is only tested.
- One background task checks deadlines and looks for pagers that have disconnected, and no request
  does either. Unless a check fails, it acts on every deadline and quiet time that it finds is up,
  and takes pages back from just the pagers that it finds have gone.
- Once a request has been parsed, only an `ACK` acknowledges, only the page that it names, and only
  in its pager's name. Only a `WAIT` asks for a page, and only at its pager's tier. Only a `CLEAR`
  clears, and only the trouble that it names.
- Waiting pagers join the back of their tier's line, and keep their order. Apart from one try as it
  joins, a pager asks for a page only when it's first in line.
- A `WAIT` that ends with no page and no error has taken none. Nor has one whose pager was found to
  have hung up as it began.

## What's only tested
- That deadlines are checked on time, and that a disconnect or a restart is noticed.
- That the clock is steady, even across a restart.
- That a pager is in line for just as long as it waits, and is woken when its turn comes.
- That a `WAIT` that needn't block gets its page, and doesn't overtake a pager that began before it.
- That a line ends a blocked `WAIT`.
- That a line counts even if its connection is then closed or reset, and such a `WAIT` takes no
  page.
- That the quiet trouble that makes way is the one acknowledged earliest, and that a quiet time is
  counted from the `ACK` by the steady clock.
- That a `LADDER` or a `QUIET` that gives `OK` has set what it asked for.
- What `TROUBLES` and `QUIET` show, and that a `PAGE` line says `cleared` just when its page is.
- That whatever was confirmed survives a crash, a power failure or a bad disk.
- That a snapshot loads as the state that was saved, and that pages which an earlier build saved
  keep their deadlines.
- Parsing requests, setting up a pager, passing changes and questions to the saved state and back,
  and wording and sending the replies.
- That a full server answers `ERR busy`, and keeps its pagers.
- All that's said above about memory.

The tests run the whole server with simulated faults and races, and against a plain model that has
two services, replaces their ladders, and raises and clears their troubles. They also compare each
tier's queue with a plain list, and open what earlier builds saved. The scripts in test/ run the
built program with:
- 10,000 of the longest alerts, 10,000 raised pages and 10,000 quiet troubles, and 10,000 pages
  whose ladders are replaced
- as many connections as it will take
- pagers and monitors that close or reset their connections, with any lines still to be handled
- memory limits from 24 to 256 MB, which are filled by pages, by crowds of pagers and by the names
  that pages remember, and restarts under those limits

## What's checked as it runs
The limits on names, keys, tiers and timeouts are checked as a request is parsed, and as saved data
is loaded. So is each row of a snapshot, against those before it.