// The routes that add services and show them.
import error
import json { Json }
import server/http { Created, Reply, Request, Response, SignedIn, Staff }
import server/verbs { Verbs }
import ./accounts { person_in, successor_role }
import ./expectations
import ./history { Entry }
import ./intervals
import ./plan { PlanSummary }
import ./service { CheckInSeconds, Description, Name, Service }
import ./state { State, database }
import ./usage { CallerSummary }

pub fn add_routes(edit router: http.Router<Text>) {
  router.write("POST /services", register)
  router.read("GET /services", list)
  router.read("GET /services/:name", show)
  router.write("PATCH /services/:name", change_interval)
  router.read("GET /services/:name/callers", list_callers)
  router.read("GET /services/:name/history", list_history)
}

data NewService is Json {
  name: Name,
  description: Description = "",
  check_in_seconds: CheckInSeconds = 60,
}

fn register(successor: Staff<Text>, request: Request, new: NewService) -> Response {
  database.write(request, successor, (state, tx) => {
    if state.services.has(new.name) {
      fail error.conflict("a service already has that name", code: "name_taken")
    }

    service = Service { description: new.description, check_in_seconds: new.check_in_seconds }
    state.services.insert(new.name, service)
    state.note(new.name, tx.now, :registered)
    Created(view(state, new.name, service, tx.now)).respond()
  })
}

data ServiceView is Json {
  name: Text,
  description: Text,
  status: Text,
  trial: PlanSummary?,
  waiting_until: Moment?,
  paused: Bool,
  check_in_seconds: Int,
  last_check_in: Moment?,
  agent_is_silent: Bool,
  watched_seconds: Int,
  quiet_seconds: Int,
}

fn view(state: State, name: Str, service: Service, now: Moment) -> ServiceView {
  ServiceView {
    name,
    description: service.description,
    status: service.phase.status(),
    trial: service.phase.plan()?.summary(),
    waiting_until: expectations.waiting_until(state, name),
    paused: service.is_paused,
    check_in_seconds: service.check_in_seconds,
    last_check_in: service.watch.last_check_in,
    agent_is_silent: service.watch.is_silent(now, service.silence_limit()),
    watched_seconds: service.watch.watched.seconds(),
    quiet_seconds: service.watch.quiet.seconds(),
  }
}

fn show(_: SignedIn<Text>, request: Request, name: Str) -> ServiceView {
  now = Clock.now()
  database.read(request, state => view(state, name, error.found(state.services.get(name)), now))
}

data NewInterval is Json { check_in_seconds: CheckInSeconds }

fn change_interval(by: Staff<Text>, request: Request, name: Str, new: NewInterval) -> Response {
  database.write(request, by, (state, tx) => {
    claim if succeeds {
      intervals.is_only_change(old state, state, name, new.check_in_seconds)
    }

    if tx.role < successor_role { fail error.forbidden() }  // A proof can't tell this from `by`.
    if not state.services.has(name) { fail error.not_found() }
    intervals.change(edit state, name, new.check_in_seconds, person_in(tx), tx.now)
    http.json_of(200, view(state, name, state.service(name), tx.now))
  })
}

pub type PageSize = Int where 1 <= it <= 200
pub data Wanted is http.Query { from: Text = "", limit: PageSize = 50 }

data ServicePage is Json { services: List<ServiceView>, next: Text? }

fn list(_: SignedIn<Text>, request: Request, wanted: Wanted) -> ServicePage {
  now = Clock.now()
  database.read(request, state => {
    rows = state.services.all()
    page = rows.page(wanted.from, wanted.limit, (name, service) => view(state, name, service, now))
    ServicePage { services: page.items, next: page.next }
  })
}

data CallerPage is Json { callers: List<CallerSummary>, next: Text? }

fn list_callers(_: SignedIn<Text>, request: Request, name: Str, wanted: Wanted) -> CallerPage {
  database.read(request, state => {
    if not state.services.has(name) { fail error.not_found() }
    rows = state.callers.all().under(name)
    page = rows.page(wanted.from, wanted.limit, ((_, caller), usage) => usage.summary(caller))
    CallerPage { callers: page.items, next: page.next }
  })
}

data HistoryPage is Json { history: List<Entry>, next: Text? }

fn list_history(_: SignedIn<Text>, request: Request, name: Str, wanted: Wanted) -> HistoryPage {
  database.read(request, state => {
    if not state.services.has(name) { fail error.not_found() }
    rows = state.history.all().under(name).reversed()
    page = rows.page<Entry>(wanted.from, wanted.limit, (_, entry) => entry)
    HistoryPage { history: page.items, next: page.next }
  })
}
