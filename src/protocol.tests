expect parse("LADDER db 90s 5m 1h30m") == :set_ladder("db", [90s, 5m, 90m])
expect parse("  LADDER   café ") == :show_ladder("café")
expect parse("ALERT db disk  is full ") == :alert("db", "disk  is full")
expect parse("ALERT db") == :alert("db", "")
expect parse("ALERT") is none
expect parse("RAISE db  disk  95%  full ") == :raise("db", "disk", "95%  full")
expect parse("RAISE db disk") == :raise("db", "disk", "")
expect parse(each("RAISE", "RAISE db", "RAISE db  ")) is none
expect parse("CLEAR db disk") == :clear("db", "disk")
expect parse(each("CLEAR db", "CLEAR db disk full", "CLEAR db {"x".repeat(65)}")) is none
expect parse("QUIET db") == :show_quiet_time("db")
expect parse("QUIET db 1h30m") == :set_quiet_time("db", 90m)
expect parse(each("QUIET", "QUIET db 0s", "QUIET db 999ms", "QUIET db 1m 1m")) is none
expect parse("TROUBLES db") == :troubles("db")
expect parse(each("TROUBLES", "TROUBLES db disk")) is none
expect parse("STATUS 12") == :status(12)
expect parse("STATUS {each("0", "-1", "x", "1 2", "9223372036854775808")}") is none
expect parse("PAGER ann 32") == :pager("ann", 32)
expect parse("PAGER ann {each("0", "33", "", "top")}") is none
expect parse("WAIT") == :wait(forever)
expect parse("WAIT 30s") == :wait(30s)
expect parse("ACK 7") == :acknowledge(7)

test "an alert's message is made safe to print" {
  expect parse("ALERT\tdb a\rPAGE 7\u{1b}[2J") == :alert("db", "a PAGE 7 [2J")
  expect parse(concat(["ALERT db caf", [0xe9]])) == :alert("db", "caf\u{fffd}")
  expect parse(concat(["RAISE db k a\rcaf", [0xe9]])) == :raise("db", "k", "a caf\u{fffd}")
}

test "a ladder has 1 to 32 tiers, of a second or more" {
  expect parse("LADDER db" + " 1s".repeat(32)) is :set_ladder(_, _)
  expect parse("LADDER db" + " 1s".repeat(33)) is none
  expect parse("LADDER db 5m {each("999ms", "0s", "-5m", "5", "soon")}") is none
}

test "a name is one printable word of up to 64 bytes" {
  expect parse("LADDER {"x".repeat(64)}") is :show_ladder(_)
  expect parse("LADDER {each("x".repeat(65), "a\u{1b}[2J", "a\u{2028}b", "")}") is none
}

test "a key follows the rules for a name" {
  expect parse("RAISE db {"x".repeat(64)} full") is :raise(_, _, _)
  expect parse("RAISE db {each("x".repeat(65), "a\u{1b}[2J", "a\u{2028}b")} full") is none
  expect parse(concat(["RAISE db caf", [0xe9]])) is none
}

test "a request has at most 4,096 bytes" {
  expect parse("ACK 7".pad_end(4_096)) == :acknowledge(7)
  expect parse("ACK 7".pad_end(4_097)) is none
}

test "any bytes can be parsed" (line: List<u8>) { _ = parse(line) }
