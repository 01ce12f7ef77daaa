// The engine on a fake disk, which a test can look into between any two steps.
import sim
import system { FakeDisk }
import tasks
import ./saving { load_whole }

// The pages that callers were told are open, and that nobody has tried to acknowledge.
shared port Promises = OwedPages { add, remove, all }

type OwedPages { messages: Map<PageId, Text> = Map() }

fn OwedPages.add(edit self, id: PageId, message: Text) {
  expect not @messages.has(id)
  @messages[id] = message
}

fn OwedPages.remove(edit self, id: PageId) { _ = @messages.swap_remove(id) }
fn OwedPages.all(self) -> Map<PageId, Text> { @messages }

with Promises = OwedPages {}, Fs, Disk, FileInfo, FileControl = FakeDisk.new()

fn is_every_owed_page_on_disk() -> Bool {
  Promises.all().all((_, message) => Fs.files.any((_, contents) => contents.contains(message)))
}

fn open_and_answer_pages() {
  now = Clock.now()
  _ = tasks.map_index(2, _ => {
    message = "alert {Random.below(1 << 60)}"  // No other bytes on the disk can be taken for this.
    Promises.add(open_page("db", message, now), message)
  })

  first = deliver(1, Holder { responder: "ann", session: 1 }, now)
  _ = deliver(1, Holder { responder: "bo", session: 2 }, now)
  Promises.remove(first.id)
  acknowledge(first.id, "ann", now)
  release(Set.of([2]))
  escalate(now + 5m)
}

test "at every step, whatever fails, each unacknowledged page is on the disk" {
  with Engine = state_machine.new() {
    run("data", () => set_ladder("db", [5m, 5m]) catch Refusal(refusal) { panic("{refusal}") })
  }

  always(is_every_owed_page_on_disk, () => {
    // This includes the shutdown, when a snapshot takes the place of the log.
    simulate(() => sim.with_crashes(() => {
      with Engine = state_machine.new() {
        // It may fail, but the rule still has to hold.
        run("data", () => open_and_answer_pages() catch _ {}) catch _ {}
      }
    }))

    Disk.restart(Sim.below(9))
  })

  with Engine = state_machine.new() {
    run("data", () => {
      for id, message in Promises.all() {
        expect status(id) is :open(page) and page.message == message
      }
    })
  }
}

// What the last build without troubles saved: a Board with two alerts on a ladder of two tiers, the
// first of them sent to ann.
const earlier_board = """
  8597170b3cb9b069caeed464018a00004d19ab1c0021162cbb88c9bbcec958e991ef0200006143616e6e4161426462ea
  0200a3e11100a3e11182a88f8fb10143616e6e0101028a00004d19ab1c0021162cbb88c9bbcec958e991ef0200006041
  62426462ea0200a3e11100a3e111e00100030062426462ea0200a3e11100a3e11160
  """

test "a snapshot from before troubles still opens, and its pages are alerts" {
  var board = load_whole(earlier_board)
  now = Moment.epoch()
  board.acknowledge(1, "ann", now)
  expect board.status(1) == :acknowledged("ann")

  expect board.quiet_time("db") == 1h and board.troubles("db", now) == []
  board.clear("db", "b")
  expect board.raise("db", "b", "", now) == 3
  board.escalate(now + 5m)
  expect board.open[2].tier == 2
}
