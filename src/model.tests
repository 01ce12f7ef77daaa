// Runs generated steps on the real server and on a plain model of the rules, and compares what each
// client is told.
import server/scenarios { close, power_loss, send_sigterm, start, wait }
import ./clients { ask, connect_pager, receive, send, with_server, write }

table Responder | tier: Int {
  ann           | 1
  bo            | 1
  cy            | 2
  di            | 3
}

type Service = db | web

// The ladders that a service can be given. Any two have a different number of tiers.
type Shape = short | medium | tall

// Returns each tier's timeout, in minutes.
fn Shape.minutes(self) -> List<Int> {
  match self {
    :short => [2]
    :medium => [1, 2]
    :tall => [1, 1, 3]
  }
}

// A page that's above the ladder's top repeats as often as one at the top.
fn Shape.minutes_at(self, tier: Int) -> Int {
  @minutes().first_items(tier).last() else panic("tiers start at 1")
}

type Key = disk | cpu
type QuietMinutes = Int where 1 <= it <= 2

type Id = Int where 1 <= it <= 3

// What a pager can send in one go, whether or not it's blocked.
type Request = wait | acknowledge(Id) | status(Id)
type Requests = List<Request> where it.size <= 3

type Step =
  | set_ladder(Service, Shape)
  | alert(Service)
  | raise(Service, Key, has_message: Bool)
  | clear(Service, Key)
  | set_quiet_time(Service, QuietMinutes)
  | block(Responder)
  | acknowledge(Responder, Id)
  | send(Responder, Requests)
  | acknowledge_and_drop(Responder, Id)
  | drop(Responder)
  | minute
  | crash
  | restart

// So few steps take well under a minute between them, so the model need only count `:minute` steps.
type Steps = List<Step> where it.size <= 24

data ModelPage {
  id: Int,
  service: Service,
  message: Text,
  minutes_left: Int,
  tier: Int = 1,
  holder: Responder? = none,
  seen_by: List<Responder> = [],
  was_sent_this_timeout: Bool = false,
  acknowledger: Responder? = none,
  key: Key? = none,
  is_cleared: Bool = false,
  was_sent_as_cleared: Bool = false,
  is_bound_to_climb: Bool = false,
  quiet_minutes_left: Int = 0,
}

// The pages are in the order that they joined their queues, and the pagers in the order they
// blocked.
type Model {
  ladders: Map<Service, Shape> = Map(),
  quiet_minutes: Map<Service, Int> = Map(),
  pages: List<ModelPage> = [],
  blocked: List<Responder> = [],
}

fn Model.open_page(edit self, service: Service, key: Key?, message: Text) -> Text {
  timeouts = (@ladders.get(service) else return "ERR unknown_service").minutes()
  id = @pages.size + 1
  @pages.push(ModelPage { id, service, key, message, minutes_left: timeouts[0] })
  "OK {id}"
}

fn Model.raise(edit self, service: Service, key: Key, message: Text) -> Text {
  for edit page in @pages {
    if page.service != service or page.key != key { continue }
    if page.quiet_minutes_left > 0 { return "OK {page.id}" }
    if page.acknowledger is none and not page.was_sent_as_cleared {
      page.message = message
      if page.is_cleared { page.is_bound_to_climb = true }
      page.is_cleared = false
      return "OK {page.id}"
    }
  }

  unanswered =
    @pages.filter(page => page.service == service and page.key == key and page.acknowledger is none)
  oldest = unanswered.map(page => page.id).min()
  for edit page in @pages {
    if page.id == oldest { page.is_bound_to_climb = true }
  }

  @open_page(service, key, message)
}

fn Model.clear(edit self, service: Service, key: Key) -> Text {
  for edit page in @pages {
    if page.service != service or page.key != key { continue }
    page.is_cleared = true
    page.quiet_minutes_left = 0
  }

  if @ladders.has(service) { "OK" } else { "ERR unknown_service" }
}

fn Model.set_quiet_time(edit self, service: Service, minutes: Int) -> Text {
  if not @ladders.has(service) { return "ERR unknown_service" }
  @quiet_minutes[service] = minutes
  "OK"
}

fn Model.show_quiet_time(self, service: Service) -> Text {
  if not @ladders.has(service) { return "ERR unknown_service" }
  "OK {@quiet_minutes.get(service) else return "OK 1h0m0s"}m0s"
}

fn Model.show_troubles(self, service: Service) -> Text {
  if not @ladders.has(service) { return "ERR unknown_service" }
  var reply = "OK"
  for page in @pages.filter(page => page.service == service).sorted_by(page => page.id) {
    key = page.key else continue
    if page.quiet_minutes_left > 0 { reply.add(" {key} {page.id} quiet") }
    if page.acknowledger is none and not page.is_cleared { reply.add(" {key} {page.id} paging") }
  }

  reply
}

fn Model.show_ladder(self, service: Service) -> Text {
  shape = @ladders.get(service) else return "ERR unknown_service"
  "OK " + shape.minutes().map(minutes => "{minutes}m0s").join(" ")
}

fn Model.drop(edit self, responder: Responder) {
  @blocked.retain(other => other != responder)
  for edit page in @pages {
    if page.holder == responder { page.holder = none }
  }
}

fn Model.acknowledge(edit self, responder: Responder, id: Int) -> Text {
  edit page = @pages.first_where(other => other.id == id) else return "ERR unknown_page"
  if page.acknowledger is some(first) { return "ERR already_acknowledged {first}" }
  if not page.seen_by.has(responder) { return "ERR not_received" }
  page.acknowledger = responder
  if page.key is not none and not page.is_cleared {
    page.quiet_minutes_left = @quiet_minutes.get(page.service) else 60
  }

  "OK"
}

// Returns the replies that a pager gets at once.
fn Model.handle(edit self, responder: Responder, request: Request) -> List<Text> {
  var replies = List<Text>()
  if @blocked.has(responder) { replies.push("NONE") }
  @blocked.retain(other => other != responder)

  match request {
    :wait => {
      @blocked.push(responder)
      for (_, page) in @deliver() { replies.push(page.line()) }
    }
    :acknowledge(id) => replies.push(@acknowledge(responder, id))
    :status(id) => {
      replies.push(@pages.first_where(page => page.id == id)?.status() else "ERR unknown_page")
    }
  }

  replies
}

fn Model.pass_a_minute(edit self) {
  for edit page in @pages {
    page.minutes_left -= 1
    if page.quiet_minutes_left > 0 { page.quiet_minutes_left -= 1 }

    // A repeat that wasn't sent keeps its place.
    shape = @ladders[page.service]
    is_repeat = page.minutes_left == 0 and page.next_tier(shape) == page.tier
    if is_repeat and not page.was_sent_this_timeout {
      page.is_bound_to_climb = false
      page.minutes_left = shape.minutes_at(page.tier)
    }
  }

  timed_out = @pages.filter(page => page.minutes_left == 0).sorted_by(page => page.id)
  @pages.retain(page => page.minutes_left > 0)
  for page in timed_out {
    shape = @ladders[page.service]
    tier = page.next_tier(shape)
    @pages.push(ModelPage {
      ..page,
      tier,
      minutes_left: shape.minutes_at(tier),
      holder: none,
      was_sent_this_timeout: false,
      is_bound_to_climb: false,
    })
  }
}

fn ModelPage.next_tier(self, shape: Shape) -> Int {
  if @is_cleared and not @is_bound_to_climb { return @tier }
  if shape.minutes().size > @tier { @tier + 1 } else { @tier }
}

// Gives queued pages to blocked pagers, and returns who got which.
fn Model.deliver(edit self) -> List<(Responder, ModelPage)> {
  var deliveries = List<(Responder, ModelPage)>()
  for edit page in @pages {
    if page.acknowledger is not none or page.holder is not none { continue }
    place = @blocked.find_where(other => other.tier == page.tier) else continue
    responder = @blocked.remove(place)
    page.holder = responder
    page.seen_by.push(responder)
    page.was_sent_this_timeout = true
    if page.is_cleared { page.was_sent_as_cleared = true }
    deliveries.push((responder, page))
  }

  deliveries
}

fn ModelPage.status(self) -> Text {
  if @acknowledger is some(first) { return "OK acknowledged {first}" }
  holder = @holder else return "OK queued {@tier} {@minutes_left}m"
  "OK delivered {@tier} {@minutes_left}m {holder}"
}

fn ModelPage.line(self) -> Text {
  state = if @is_cleared { "cleared" } else { "raised" }
  trouble = if @key is some(key) { " {state} {key}" } else { "" }
  "PAGE {@id} {@tier} {@minutes_left}m {@service}{trouble} {@message}".trim_end()
}

// Rounds the seconds in a PAGE or STATUS reply up to whole minutes, as in "2m".
fn in_minutes(reply: Str) -> Text {
  var words = reply.words().map(word => "{word}")
  if words.get(3)?.to_int() is some(seconds) { words[3] = "{seconds.ceil_div(60)}m" }
  words.join(" ")
}

fn Request.line(self) -> Text {
  match self {
    :wait => "WAIT\n"
    :acknowledge(id) => "ACK {id}\n"
    :status(id) => "STATUS {id}\n"
  }
}

fn take_step(edit model: Model, step: Step) {
  match step {
    :set_ladder(service, shape) => {
      model.ladders[service] = shape
      timeouts = shape.minutes().map(minutes => "{minutes}m").join(" ")
      expect ask("LADDER {service} {timeouts}") == "OK"
    }
    :alert(service) => {
      message = "alert {model.pages.size + 1}"
      expect ask("ALERT {service} {message}") == model.open_page(service, none, message)
    }
    :raise(service, key, has_message) => {
      message = if has_message { "at {Clock.now()}" } else { "" }
      expect ask("RAISE {service} {key} {message}") == model.raise(service, key, message)
    }
    :clear(service, key) => expect ask("CLEAR {service} {key}") == model.clear(service, key)
    :set_quiet_time(service, minutes) => {
      expect ask("QUIET {service} {minutes}m") == model.set_quiet_time(service, minutes)
    }
    :block(responder) => if not model.blocked.has(responder) {
      model.blocked.push(responder)
      _ = write(responder.name, "WAIT\n", 0s)
    }
    // This is on a second connection, so the responder's pager goes on waiting.
    :acknowledge(responder, id) => {
      expect send("phone", "PAGER {responder} {responder.tier}") == "OK"
      expect send("phone", "ACK {id}") == model.acknowledge(responder, id)
      close("phone")
    }
    :send(responder, requests) => {
      var expected = List<Text>()
      for request in requests { expected.append(model.handle(responder, request)) }
      lines = requests.map(request => request.line()).join("")
      replies = write(responder.name, lines, 100ms)
      expect replies.lines().map(reply => in_minutes(reply)) == expected
    }
    :acknowledge_and_drop(responder, id) => {
      _ = model.acknowledge(responder, id)
      _ = write(responder.name, "ACK {id}\n", 0s)
      reconnect(edit model, responder)
    }
    :drop(responder) => reconnect(edit model, responder)
    :minute => {
      model.pass_a_minute()
      wait(1m)
    }
    :crash | :restart => {
      if step is :crash { power_loss() } else { send_sigterm() }
      start([])
      for responder in Responder.all { reconnect(edit model, responder) }
    }
  }
}

fn reconnect(edit model: Model, responder: Responder) {
  model.drop(responder)
  close(responder.name)
  connect_pager(responder.name, responder.tier)
}

// The requests go together, so that they take no longer than one.
fn compare_service(model: Model, service: Service) {
  lines = "LADDER {service}\nQUIET {service}\nTROUBLES {service}\n"
  replies = write("operator", lines, 100ms)
  close("operator")
  expect replies.lines()
    == [model.show_ladder(service), model.show_quiet_time(service), model.show_troubles(service)]
}

fn compare_with_model(steps: [Step]) {
  with_server(() => {
    var model = Model {}
    for responder in Responder.all { connect_pager(responder.name, responder.tier) }

    for step in steps {
      take_step(edit model, step)
      wait(200ms)
      for (responder, page) in model.deliver() {
        expect in_minutes(receive(responder.name)) == page.line()
      }

      for page in model.pages { expect in_minutes(ask("STATUS {page.id}")) == page.status() }
      for service in Service.all { compare_service(model, service) }
    }
  })
}

test "the server agrees with a plain model" (steps: Steps) with scenarios {
  // Every run starts with a page, since little can happen without one.
  compare_with_model([Step.set_ladder(:db, :medium), :alert(:db)] + steps)
}

// Generated steps seldom get this far by themselves. There are three pages, two of them
// delivered, and the first is above the top of its service's new ladder.
const busy_start: List<Step> = [
  :set_ladder(:db, :tall),
  :set_ladder(:web, :medium),
  :alert(:db),
  :block(:ann),
  :block(:cy),
  :block(:di),
  :minute,
  :set_ladder(:db, :short),
  :alert(:web),
  :alert(:db),
  :block(:ann),
]

test "a busy server agrees with the model" (steps: Steps) with scenarios {
  compare_with_model(busy_start + steps)
}

// Two pages have each repeated once at the top tier, and only the first had been sent.
const repeating_start: List<Step> = [
  :set_ladder(:db, :short),
  :alert(:db),
  :alert(:db),
  :block(:ann),
  :minute,
  :minute,
]

test "a server with repeating pages agrees with the model" (steps: Steps) with scenarios {
  compare_with_model(repeating_start + steps)
}

// These steps are all about one trouble and its pagers, so that a few of them get a long way.
type TroubleStep =
  | raise
  | clear
  | ann_waits
  | cy_waits
  | ann_acknowledges(Id)
  | ann_drops
  | minute
  | crash

type TroubleSteps = List<TroubleStep> where it.size <= 24

table TroubleStep.step(self) -> Step {
  :raise                => :raise(:db, :disk, true)
  :clear                => :clear(:db, :disk)
  :ann_waits            => :block(:ann)
  :cy_waits             => :block(:cy)
  :ann_acknowledges(id) => :acknowledge(:ann, id)
  :ann_drops            => :drop(:ann)
  :minute               => :minute
  :crash                => :crash
}

const trouble_start: List<Step> = [
  :set_ladder(:db, :tall),
  :set_quiet_time(:db, 2),
  :raise(:db, :disk, false),
  :block(:ann),
]

test "a trouble that comes and goes agrees with the model" (steps: TroubleSteps) with scenarios {
  compare_with_model(trouble_start + steps.map(step => step.step()))
}

// The trouble has two pages at tier 1, and each has been sent as cleared.
const comeback_start: List<Step> = [
  :set_ladder(:db, :short),
  :raise(:db, :disk, true),
  :clear(:db, :disk),
  :block(:ann),
  :raise(:db, :disk, true),
  :clear(:db, :disk),
  :block(:ann),
  :minute,
  :minute,
  :minute,
  :set_ladder(:db, :tall),
]

test "a trouble with several pages agrees with the model" (steps: TroubleSteps) with scenarios {
  compare_with_model(comeback_start + steps.map(step => step.step()) + [Step.minute])
}

// These steps are all about one service's pages outliving its ladders.
type LadderStep = set_ladder(Shape) | alert | raise | clear | block(Responder) | minute | crash

type LadderSteps = List<LadderStep> where it.size <= 16

table LadderStep.step(self) -> Step {
  :set_ladder(shape) => :set_ladder(:db, shape)
  :alert             => :alert(:db)
  :raise             => :raise(:db, :disk, true)
  :clear             => :clear(:db, :disk)
  :block(responder)  => :block(responder)
  :minute            => :minute
  :crash             => :crash
}

// There's a page at each of three tiers, all due in a minute. The one at tier 2 is a trouble's.
const ladder_start: List<Step> = [
  :set_ladder(:db, :tall),
  :alert(:db),
  :minute,
  :minute,
  :minute,
  :raise(:db, :disk, false),
  :minute,
  :alert(:db),
]

test "pages whose ladder keeps changing agree with the model" (steps: LadderSteps) with scenarios {
  compare_with_model(ladder_start + steps.map(step => step.step()) + [Step.minute])
}
