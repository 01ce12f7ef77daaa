// The engine on a fake disk, which a test can look into between any two steps.
import sim
import system { FakeDisk }
import tasks

// The pages that callers were told are open, and that nobody has tried to acknowledge.
shared port Promises = OwedPages { add, remove, all }

type OwedPages { messages: Map<PageId, Text> = Map() }

fn OwedPages.add(edit self, id: PageId, message: Text) {
  expect not @messages.has(id)
  @messages[id] = message
}

fn OwedPages.remove(edit self, id: PageId) { _ = @messages.swap_remove(id) }
fn OwedPages.all(self) -> Map<PageId, Text> { @messages }

with Promises = OwedPages {}, Fs, Disk, FileInfo, FileControl = FakeDisk.new()

fn is_every_owed_page_on_disk() -> Bool {
  Promises.all().all((_, message) => Fs.files.any((_, contents) => contents.contains(message)))
}

fn open_and_answer_pages() {
  now = Clock.now()
  _ = tasks.map_index(2, _ => {
    message = "alert {Random.below(1 << 60)}"  // No other bytes on the disk can be taken for this.
    Promises.add(open_page("db", message, now), message)
  })

  first = deliver(1, Holder { responder: "ann", session: 1 }, now)
  _ = deliver(1, Holder { responder: "bo", session: 2 }, now)
  Promises.remove(first.id)
  acknowledge(first.id, "ann", now)
  release(Set.of([2]))
  escalate(now + 5m)
}

fn deliver_every_message() -> Map<PageId, Text> {
  later = Clock.now() + 24h
  escalate(later)  // Every open page is now queued at the top.
  var messages = Map<PageId, Text>()
  while outlook(later).ready_tiers.has(2) {
    delivery = deliver(2, Holder { responder: "cy", session: 3 }, later)
    messages[delivery.id] = delivery.message
  }

  messages
}

test "at every step, whatever fails, each unacknowledged page is on the disk" {
  with Engine = state_machine.new() {
    run("data", () => set_ladder("db", [5m, 5m]) catch Refusal(refusal) { panic("{refusal}") })
  }

  always(is_every_owed_page_on_disk, () => {
    // This includes the shutdown, when a snapshot takes the place of the log.
    simulate(() => sim.with_crashes(() => {
      with Engine = state_machine.new() {
        // It may fail, but the rule still has to hold.
        run("data", () => open_and_answer_pages() catch _ {}) catch _ {}
      }
    }))

    Disk.restart(Sim.below(9))
  })

  with Engine = state_machine.new() {
    run("data", () => {
      messages = deliver_every_message() catch Refusal(refusal) { panic("{refusal}") }
      for id, message in Promises.all() { expect messages.get(id) == message }
    })
  }
}
