// A scene has no memory limit, so the scripts in test/ try the rest of the policy.
import ./page { Holder }

test "a full Board refuses ladders, alerts, RAISEs and quiet times, and no other command" {
  now = Moment.epoch()
  expect may_grow(each(:set_ladder("db", [5m]), :open_page("db", "down", now)))
  expect may_grow(each(:raise("db", "disk", "full", now), :set_quiet_time("db", 1h)))
  expect not may_grow(:deliver(1, Holder { responder: "ann", session: 1 }, now))
  expect not may_grow(each(:acknowledge(1, "ann", now), :release(Set.of([1])), :escalate(now)))
  expect not may_grow(each(:set_clock_offset(1h), :clear("db", "disk"), :end_quiet_times(now)))
}
