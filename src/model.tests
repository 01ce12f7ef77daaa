// Runs generated steps on the real server and on a plain model of the rules, and compares what each
// client is told.
import server/scenarios { close, power_loss, start, wait, write_bytes }
import ./clients { ask, connect_pager, receive, send, with_server }

table Responder | tier: Int {
  ann           | 1
  bo            | 1
  cy            | 2
}

type Id = Int where 1 <= it <= 3
type Step = alert | block(Responder) | acknowledge(Responder, Id) | drop(Responder) | minute | crash

// So few steps take well under a minute between them, so the model need only count `:minute` steps.
type Steps = List<Step> where it.size <= 24

data ModelPage {
  id: Int,
  tier: Int = 1,
  minutes_left: Int = 1,
  holder: Responder? = none,
  seen_by: List<Responder> = [],
  acknowledger: Responder? = none,
}

// The pages are in the order that their timeouts began, and the pagers in the order they blocked.
type Model { pages: List<ModelPage> = [], blocked: List<Responder> = [] }

fn Model.drop(edit self, responder: Responder) {
  @blocked.retain(other => other != responder)
  for edit page in @pages {
    if page.holder == responder { page.holder = none }
  }
}

fn Model.acknowledge(edit self, responder: Responder, id: Int) -> Text {
  edit page = @pages.first_where(other => other.id == id) else return "ERR unknown_page"
  if page.acknowledger is some(first) { return "ERR already_acknowledged {first}" }
  if not page.seen_by.has(responder) { return "ERR not_received" }
  page.acknowledger = responder
  "OK"
}

// The ladder is "1m 2m".
fn Model.pass_a_minute(edit self) {
  for edit page in @pages { page.minutes_left -= 1 }

  timed_out = @pages.filter(page => page.minutes_left == 0).sorted_by(page => page.id)
  @pages.retain(page => page.minutes_left > 0)
  for page in timed_out {
    @pages.push(ModelPage { ..page, tier: 2, minutes_left: 2, holder: none })
  }
}

// Gives queued pages to blocked pagers, and returns who got which.
fn Model.deliver(edit self) -> List<(Responder, Int)> {
  var deliveries = List<(Responder, Int)>()
  for edit page in @pages {
    if page.acknowledger is not none or page.holder is not none { continue }
    place = @blocked.find_where(other => other.tier == page.tier) else continue
    responder = @blocked.remove(place)
    page.holder = responder
    page.seen_by.push(responder)
    deliveries.push((responder, page.id))
  }

  deliveries
}

fn ModelPage.agrees_with(self, status: Str) -> Bool {
  if @acknowledger is some(first) { return status == "OK acknowledged {first}" }
  holder = @holder else return status.starts_with("OK queued {@tier} ")
  status.starts_with("OK delivered {@tier} ") and status.ends_with(" {holder}")
}

fn take_step(edit model: Model, step: Step) {
  match step {
    :alert => {
      model.pages.push(ModelPage { id: model.pages.size + 1 })
      expect ask("ALERT db down") == "OK {model.pages.size}"
    }
    :block(responder) => if not model.blocked.has(responder) {
      model.blocked.push(responder)
      _ = write_bytes(responder.name, "WAIT\n", 0s)
    }
    // The responder's pager may be blocked, so this is on a second connection.
    :acknowledge(responder, id) => {
      expect send("phone", "PAGER {responder} {responder.tier}") == "OK"
      expect send("phone", "ACK {id}") == model.acknowledge(responder, id)
      close("phone")
    }
    :drop(responder) => reconnect(edit model, responder)
    :minute => {
      model.pass_a_minute()
      wait(1m)
    }
    :crash => {
      power_loss()
      start([])
      for responder in Responder.all { reconnect(edit model, responder) }
    }
  }
}

fn reconnect(edit model: Model, responder: Responder) {
  model.drop(responder)
  close(responder.name)
  connect_pager(responder.name, responder.tier)
}

test "the server agrees with a plain model" (steps: Steps) with scenarios {
  with_server(() => {
    var model = Model {}
    expect ask("LADDER db 1m 2m") == "OK"
    for responder in Responder.all { connect_pager(responder.name, responder.tier) }

    // Every run starts with a page, since little can happen without one.
    for step in [Step.alert] + steps {
      take_step(edit model, step)
      wait(200ms)
      for (responder, id) in model.deliver() {
        expect receive(responder.name).starts_with("PAGE {id} {responder.tier} ")
      }

      for page in model.pages { expect page.agrees_with(ask("STATUS {page.id}")) }
    }
  })
}
