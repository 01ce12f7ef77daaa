# oncall
A TCP server that pages responders about alerts. Each service has a ladder of tiers, each with a
timeout. A page starts at tier 1, and climbs whenever a timeout passes with no acknowledgment. At the
top it repeats. If its pager disconnects, it's offered again.

    stet build
    tmp/main --listen 127.0.0.1:7000 --data data

Ladders and pages are saved in the `--data` folder before a client gets its reply. There's no sign-in
or encryption, so listen only on a private network.

Any line-based client will do. In another terminal, with bash:

    exec 3<>/dev/tcp/127.0.0.1/7000
    say() { echo "$*" >&3; read -r reply <&3; echo "$reply"; }

    say LADDER db 3s 10m     # OK
    say ALERT db disk full   # OK 1
    say PAGER bo 2           # OK
    say WAIT                 # PAGE 1 2 600 db disk full, once tier 1's 3 s have passed
    say ACK 1                # OK
    say ACK 1                # ERR already_acknowledged bo

## The protocol
A request is one line, and gets one line in reply. `seconds` is the time left until the page
escalates or repeats.

| Request | Reply | What it does |
|-|-|-|
| `LADDER service timeout…` | `OK` | Sets a timeout for each tier, such as `90s`, `5m` or `1h30m` |
| `LADDER service` | `OK timeout…` | Shows a ladder |
| `ALERT service [message]` | `OK id` | Opens a page |
| `STATUS id` | `OK queued tier seconds`, `OK delivered tier seconds name` or `OK acknowledged name` | Shows where a page is |
| `PAGER name tier` | `OK` | Makes this connection a responder's pager |
| `WAIT [timeout]` | `PAGE id tier seconds service [message]`, or `NONE` | Blocks for a page at the pager's tier. `NONE` means that the timeout passed or the server is stopping |
| `ACK id` | `OK` | Acknowledges a page that this responder was sent |

Requests are answered in order, so an `ACK` sent behind a blocked `WAIT` waits too. A pager that
waits again before its responder has answered should give `WAIT` a short timeout, or send the `ACK`
on a second connection with the same name.

| `ERR …` | Why |
|-|-|
| `already_acknowledged name` | That responder was first |
| `not_received` | This responder was never sent the page |
| `unknown_service`, `unknown_page` | The service has no ladder, or no page has that id |
| `not_a_pager`, `already_a_pager` | `PAGER` comes once, before `WAIT` or `ACK` |
| `too_many_services`, `too_many_pages` | There's room for 10,000 ladders and 10,000 unacknowledged pages, of which one service can have 1,000 |
| `unavailable` | The disk or memory is full or failing. Nothing was done, so try again |
| `uncertain` | The request may or may not have been saved |
| `bad_request`, `too_long` | A line has at most 4,096 bytes, a name 64 and a ladder 32 tiers. A timeout is at least 1 s |
| `busy` | The server has too many connections |

The server closes the connection after any error in the last three rows.

## What's proved
These hold for every change to the pages, which are all made in src/board.stet.
- A page stays open, queued or delivered, until someone it was delivered to acknowledges it.
- A page is acknowledged at most once, and a second try is refused with the first responder's name.
- A page's tier never decreases, and none is skipped.
- When the timers run, exactly the pages whose timeout has passed are queued at the next tier, or
  again at the top one. Nothing else changes a page's tier or deadline.
- A pager whose turn has come gets a page exactly when its tier has one queued with time left. It's
  one of those pages, and its deadline is still ahead.
- Releasing a pager queues all the pages that it holds, and no others.

## What's only tested
- That the timers run on time, and that a disconnect or a restart releases the pager.
- That pagers are served in the order they began to wait, and pages in the order they reached a tier.
- That whatever was confirmed survives a crash, a power failure or a bad disk.
- Reading requests, passing them to the right rule and wording the replies.

The tests run the whole server with simulated faults and races, and against a plain model.
test/run.stet runs the built program with 10,000 of the longest alerts.
