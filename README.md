# oncall
oncall is a server that gets a small team's alerts to a person, and to someone more senior when
nobody answers. A monitoring tool sends it an alert about a service, and it opens a *page*. Each
responder runs a *pager*, which is any client that connects over TCP and waits for pages.

Each service has a *ladder* of tiers, and each tier has a timeout. A page starts at tier 1, and
climbs a tier whenever a timeout passes before someone acknowledges it. At the top it repeats. If
its pager disconnects, it's offered again. Changes are saved to disk before they're confirmed.

## Try it
Build the server and start it. The folder `data` is created, and mustn't be left from an earlier
run, or the ids below will differ.

    stet build
    tmp/main --listen 127.0.0.1:7000 --data data

Then paste this into bash in another terminal. It plays both the monitor and a responder, bo, who is
at tier 2. Nobody answers at tier 1, so his page comes after 3 seconds. The comments show the
replies.

    exec 3<>/dev/tcp/127.0.0.1/7000
    say() { echo "$*" >&3; read -r reply <&3; echo "$reply"; }

    say LADDER db 3s 10m     # OK
    say ALERT db disk full   # OK 1
    say PAGER bo 2           # OK
    say WAIT                 # PAGE 1 2 600 db disk full
    say ACK 1                # OK
    say ACK 1                # ERR already_acknowledged bo

The `PAGE` line says that page 1 is at tier 2, and has 600 seconds left there.

A monitor that repeats itself can raise a *trouble* instead, which pages only once, and clear it
when it's over. Go on in the same terminal.

    say RAISE db lag 10s behind   # OK 2
    say RAISE db lag 40s behind   # OK 2
    say WAIT                      # PAGE 2 2 600 db raised lag 40s behind
    say ACK 2                     # OK
    say RAISE db lag 50s behind   # OK 2
    say TROUBLES db               # OK lag 2 quiet
    say CLEAR db lag              # OK
    say TROUBLES db               # OK

## What's proved and what's only tested
`stet prove` checks the proofs, and `stet test --scripts` runs the tests.

The proofs are about what the server decides, given a request and the time. They don't show that it
does so promptly, saves the result or keeps running, and any request can still fail if the disk or
memory is full. These are the main things that are proved.
- A page stays open until someone it was sent to acknowledges that very page. A second try is
  refused with the first responder's name.
- A page's tier never goes down. When the server checks deadlines, exactly the pages whose time is
  up climb one tier or repeat, by the ladder that their service has then. Nothing else changes a
  tier or a deadline. That doesn't mean that someone at each tier is sent the page.
- When a pager is found to have disconnected, all its pages are queued again, and no others.
- A pager only asks for its own tier's pages, and gets the first in the queue that has time left.
  Apart from one try as it begins to wait, it asks only when it's first in line. A page that hasn't
  been sent keeps its place in its tier's queue.
- A `WAIT` that ends with no page and no error has taken none. Nor has one whose pager was found to
  have hung up as it began.
- A ladder or an alert is accepted exactly when it's within the limits and, for an alert, its
  service has a ladder. A change that's refused does nothing.
- An accepted `RAISE` leaves its trouble either quiet or with exactly one raised page. If the
  trouble wasn't quiet and had only cleared pages, one of those is bound to climb. After a `CLEAR`,
  the trouble is neither raised nor quiet.
- Only acknowledging a raised page makes a trouble quiet, and a page that was sent as cleared is
  never raised again.
- Once a request has been parsed, only an `ACK` acknowledges a page, only a `WAIT` takes one and
  only a `CLEAR` clears a trouble.

The rest is only tested.
- Whatever was confirmed survives a crash, a power failure or a bad disk, and what earlier builds
  saved still opens.
- Deadlines are checked on time by a steady clock, disconnects are noticed, and waiting pagers are
  woken in turn, or by a line that they send.
- A line counts even if its connection is then closed or reset.
- A trouble that keeps coming back gets all the way to the top of its ladder, and a quiet one stays
  quiet for the right time.
- Requests are parsed and passed to the saved state correctly, and replies say what they should.
- The server keeps its pagers when it runs short of connections or memory, however much they send.

The tests in src/ run the whole server with simulated faults and races, and compare it with a plain
model. The scripts in test/ run the built program with 10,000 of the longest pages, with clients
that hang up, and in 24 to 256 MB of memory. The limits on names, keys, tiers and timeouts are
checked as each request is parsed and as saved data is loaded.

## The protocol
A request is one line, and gets one line in reply. `seconds` is the time left until the page climbs
or repeats. A `PAGE` line can have up to 13,000 bytes, and a reply to `TROUBLES` up to 200,000.

| Request | Reply | What it does |
|-|-|-|
| `LADDER service timeout…` | `OK` | Sets a timeout for each tier, such as `90s`, `5m` or `1h30m`. Open pages follow it from their next timeout |
| `LADDER service` | `OK timeout…` | Shows a ladder |
| `ALERT service [message]` | `OK id` | Opens a page |
| `RAISE service key [message]` | `OK id` | Opens a page for a trouble, unless it has one or is quiet |
| `CLEAR service key` | `OK` | Says that a trouble is over, even if there's nothing to clear |
| `QUIET service timeout` | `OK` | Sets the quiet time for later `ACK`s. Replacing the ladder keeps it |
| `QUIET service` | `OK timeout` | Shows the quiet time |
| `TROUBLES service` | `OK`, then `key id paging` or `key id quiet` for each | Lists the raised pages and quiet troubles, lowest id first |
| `STATUS id` | `OK queued tier seconds`, `OK delivered tier seconds name` or `OK acknowledged name` | Shows where a page is |
| `PAGER name tier` | `OK` | Makes this connection a responder's pager |
| `WAIT [timeout]` | `PAGE id tier seconds service [message]`, or `NONE` | Blocks for a page at the pager's tier. `NONE` means that the pager sent another line, the timeout passed or the server is stopping |
| `ACK id` | `OK` | Acknowledges a page that this responder was sent |

A trouble's page is sent as `PAGE id tier seconds service state key [message]`. The state is
`raised` or `cleared`, as of that delivery.

Requests are answered in order. A whole line that's sent behind a blocked `WAIT` ends it with
`NONE`, and is then handled as usual. So a pager can wait again as soon as it has a page, and send
the `ACK` when its responder answers. It keeps its pages, but loses its place in line.

| `ERR …` | Why |
|-|-|
| `already_acknowledged name` | That responder was first |
| `not_received` | This responder was never sent the page |
| `unknown_service`, `unknown_page` | The service has no ladder, or no page has that id |
| `not_a_pager`, `already_a_pager` | `PAGER` comes once, before `WAIT` or `ACK` |
| `too_many_services`, `too_many_pages` | There's room for 10,000 ladders and 10,000 unacknowledged pages, of which one service can have 1,000. A `RAISE` that opens no page needs no room |
| `unavailable` | The disk or memory is full or failing. Nothing was done, so try again |
| `uncertain` | The request may or may not have been saved |
| `bad_request`, `too_long` | A request has at most 4,096 bytes, a name or a key 64 and a ladder 32 tiers. A timeout is at least 1 s |
| `busy` | The server has too many connections |

The server closes the connection after any error in the last three rows, and runs no later line.

### Troubles
A trouble is a service and a key. Its first `RAISE` opens a page. While that page is open, another
`RAISE` gives the same id and replaces the message.

Acknowledging a raised page makes its trouble *quiet* for the quiet time that its service has then,
which starts as an hour. Meanwhile a `RAISE` gives that page's id, and changes nothing. When the
time is up, or at a `CLEAR`, the next `RAISE` opens a new page.

A `CLEAR` makes an open page *cleared*. It then repeats at its tier until it's acknowledged, and
that starts no quiet time. A `RAISE` makes it raised again, unless a pager has been sent it as
cleared, in which case the `RAISE` opens a new page. Either way the trouble has come back, so the
page that's raised again, or else the trouble's oldest unacknowledged page, is *bound to climb* at
its next deadline, even if it's cleared then.

## Before you rely on it
- **Listen only on a private network.** There's no sign-in or encryption, so anyone who can connect
  can change a ladder, or take and acknowledge pages under any name.
- **Keep a pager at each ladder's top tier.** A page repeats there even if no pager is connected,
  and doesn't go back to the lower tiers. If you remove a tier, keep a pager there until its pages
  have been acknowledged.
- **A new ladder takes effect for an open page only when that page next times out.** So a mistyped
  long timeout can't be taken back for the pages that have it.
- **Only a reply confirms an alert.** Every whole line that reaches the server is carried out in
  order, even if the connection is then closed or reset, except that such a `WAIT` takes no page.
  But a line may be refused or never arrive, so send it again unless you get `OK`.
- **A connection that's silent for a minute is closed,** unless it's a pager's, and a write to it
  may still seem to work.
- **Cleared pages still need acknowledging,** or they leave no room for the next alert.
- **An `ALERT` whose message begins with `cleared` reads like a cleared trouble,** so don't have a
  pager mute those by itself.
- **An `ACK` also quiets a newer message that nobody saw.**

### Memory
The memory limit is `STET_MEMORY`, such as `256M`, or else the container's or the machine's. The
server takes about one connection for each MB, and no more than three quarters of its limit on open
files. One more gets `ERR busy`, whether it's a pager or a monitor.

As memory fills, the server refuses work in this order, and keeps the pagers that it has. Requests
that are under way count too, so some of a burst may be refused sooner.

| From about | What's refused |
|-|-|
| 70% | Any `ALERT` or `RAISE`, and setting a ladder or a quiet time, with `ERR unavailable` |
| 80%, less 7 MB | A `TROUBLES` that would list more than 32, with `ERR unavailable` |
| 85%, or 79% in lasting use | A `WAIT` whose page has only been sent to other responders, with `ERR unavailable` |
| 88%, or 82% in lasting use | A new connection, with `ERR busy` |

Lasting use is mostly the saved data. However full memory is, a pager can send any number of lines
at once, and gets a reply to each, in order, so long as it reads them. In a long batch, each `WAIT`
takes about a millisecond.

10,000 pages of 4 KB take about 45 MB. An `ACK` frees most of a page, but who acknowledged it is
kept forever, so **acknowledged pages fill memory in the end.** If you lower the limit, keep it a
third above what the data takes up, or the server may have no room for its clients.

### Upgrading
**Stop the server with SIGTERM before you replace it,** since a new build won't start on data that
another left in a crash. If it did crash, start the old build again and stop that. If it logs that
it `couldn't save a last snapshot`, do that with a higher memory limit. Don't override this with
`DATA_NEW_RULES=1`, since the new build could replay different deliveries. An older build may not
read a newer one's data, so copy the folder if you may roll back. If a new build gives every client
`ERR busy`, the data takes up over 82% of its memory, so raise the limit.
