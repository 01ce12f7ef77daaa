// The protocol, as clients see it.
import server/scenarios { power_loss, send_sigterm, set_disk_fault, start, write_bytes }
import ./clients { send, with_server }

with scenarios

// ## Ladders

test "a ladder can be replaced, and outlasts a power failure and a shutdown" {
  with_server(() => {
    expect send("a", "LADDER db") == "ERR unknown_service"
    expect send("a", "LADDER db 1m") == "OK"
    expect send("a", "LADDER db 90s 10m") == "OK"

    power_loss()
    start([])
    expect send("b", "LADDER db") == "OK 1m30s 10m0s"

    send_sigterm()
    start([])
    expect send("c", "LADDER db") == "OK 1m30s 10m0s"
  })
}

test "a ladder that can't be saved is refused" {
  with_server(() => {
    set_disk_fault(:full)
    expect send("a", "LADDER db 1m") == "ERR unavailable"
    expect send("a", "LADDER db") == "ERR unknown_service"
  })
}

// ## Bad input

test "a bad line closes the connection, and the lines after it aren't run" {
  with_server(() => {
    (line, error) = each(("HELLO", "bad_request"), ("x".repeat(4_097), "too_long"))
    reply = write_bytes("stranger", "{line}\nLADDER db 1m\n", 1s)
    expect reply.bytes() == "ERR {error}\n"
    expect reply.is_closed()
    expect send("a", "LADDER db") == "ERR unknown_service"
  })
}
