// The protocol, as clients see it.
import tasks
import server/scenarios { power_loss, send_sigterm, set_disk_fault, start, wait, write_bytes }
import ./clients { send, with_server }

with scenarios

// ## Ladders

test "a ladder can be replaced, and outlasts a power failure and a shutdown" {
  with_server(() => {
    expect send("a", "LADDER db") == "ERR unknown_service"
    expect send("a", "LADDER db 1m") == "OK"
    expect send("a", "LADDER db 90s 10m") == "OK"

    power_loss()
    start([])
    expect send("b", "LADDER db") == "OK 1m30s 10m0s"

    send_sigterm()
    start([])
    expect send("c", "LADDER db") == "OK 1m30s 10m0s"
  })
}

test "a ladder that can't be saved is refused" {
  with_server(() => {
    set_disk_fault(:full)
    expect send("a", "LADDER db 1m") == "ERR unavailable"
    expect send("a", "LADDER db") == "ERR unknown_service"
  })
}

// ## Alerts

test "an alert opens a page at tier 1, which outlasts a power failure" {
  with_server(() => {
    expect send("monitor", "ALERT db disk full") == "ERR unknown_service"
    expect send("monitor", "LADDER db 5m 10m") == "OK"
    expect send("monitor", "ALERT db disk full") == "OK 1"
    expect send("monitor", "STATUS 1") == "OK queued 1 300"
    expect send("monitor", "STATUS 2") == "ERR unknown_page"

    power_loss()
    wait(1m)
    start([])
    expect send("later", "STATUS 1") == "OK queued 1 240"
    expect send("later", "ALERT db still full") == "OK 2"
  })
}

test "alerts that arrive together each get their own page" {
  with_server(() => {
    expect send("monitor", "LADDER db 5m") == "OK"
    replies = simulate(only: [], () => tasks.map_index(3, i => send("monitor-{i}", "ALERT db x")))
    expect replies.sorted() == ["OK 1", "OK 2", "OK 3"]
  })
}

// ## Bad input

test "a bad line closes the connection, and the lines after it aren't run" {
  with_server(() => {
    (line, error) = each(("HELLO", "bad_request"), ("x".repeat(4_097), "too_long"))
    reply = write_bytes("stranger", "{line}\nLADDER db 1m\n", 1s)
    expect reply.bytes() == "ERR {error}\n"
    expect reply.is_closed()
    expect send("a", "LADDER db") == "ERR unknown_service"
  })
}
