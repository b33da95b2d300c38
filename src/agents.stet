// The routes for agents. Each service has one agent, whose key is good for that service alone.
import error
import json { Json }
import unicode
import server/api_keys
import server/auth
import server/http { MaybeStaff, Request, Response, SignedIn }
import server/rules
import server/saved_state
import server/verbs { Verbs }
import ./lifecycle
import ./service { Order }
import ./state { State, database }
import ./usage { Use, max_name_bytes, unidentified }

pub fn add_routes(edit router: http.Router<Text>) {
  router.write("POST /services/:name/agent-key", issue_key)

  // One check-in may replace or settle all of a service's expected uses. If it were refused for
  // that work, every later one would be too.
  limits = http.Options { caller_kinds: ["team_key"], max_body: 1 << 20, cpu: 20s, memory: 1 << 30 }
  router.with(limits, group => group.write("POST /check-in", check_in))
}

// A service is a team to server/api_keys. Its earlier key stops working.
fn issue_key(by: MaybeStaff<Text>, request: Request, name: Str) -> Response {
  if by.staff is none { fail error.forbidden() }
  token = auth.new_token()
  database.write(request, by.caller, (state, tx) => {
    if not state.services.has(name) { fail error.not_found() }
    api_keys.revoke_team_keys(edit tx, name)
    _ = api_keys.add(edit tx, by.caller, name, token, rights: :team(name))
    state.note(name, tx.now, :agent_key_issued)
    http.json(201, json.object().put("service", name).finish()).with_token("key", token)
  })
}

// Neither field has a limit, since refusing a use could leave its service off when it's needed.
data SentUse is Json { at: Moment, caller: Text? }
type SentUses = List<SentUse> where it.size <= 2_000

// `uses` has no default, so that an agent which forgets it isn't taken to have seen none.
data CheckIn is Json { since: Moment?, paused: Bool, uses: SentUses }

fn CheckIn.report(self, now: Moment) -> lifecycle.Report {
  calls = @uses.map(sent => Use {
    caller: unicode.name_key(sent.caller else unidentified).first_bytes(max_name_bytes),
    // An agent's clock may be fast, or have been reset. The use still happened.
    at: if Moment.epoch() <= sent.at <= now { sent.at } else { now },
  })

  lifecycle.Report { since: @since, is_paused: @paused, calls }
}

data Answer is Json {
  order: Order,
  // An agent that hears nothing more ends a pause by itself, since no objection could reach it.
  resume_after_seconds: Int?,
  checked_in_at: Moment,
  check_in_seconds: Int,
}

// Returns the body with U+FFFD for invalid UTF-8 and for each half of a surrogate pair, if it has
// any. Only a caller's name can then have U+FFFD in it and be accepted.
fn mended(body: [u8]) -> Text? {
  if body.utf8() is not none and not json.has_lone_surrogate(body) { return none }
  text = body.utf8_lossy()

  // `make_strict` would also excuse comments and the like, so it's only given what parses.
  _ = json.parse_with(text, json.Options { from_request: true }) catch _ { return text }
  json.make_strict(text, :null).utf8_lossy()
}

// An agent doesn't choose its callers' names, and a broken one mustn't cost the uses beside it.
fn read_check_in(request: Request, body: http.Body, as_sent: http.Later<CheckIn>) -> CheckIn {
  text = mended(body.bytes) else return as_sent.read()
  request.with_body(text).any_sent().read<CheckIn>()
}

// A proof can't see into `database.write`, so these claims follow the answer on both sides of it.
fn check_in(
  agent: SignedIn<Text>,
  request: Request,
  body: http.Body,
  as_sent: http.Later<CheckIn>,
) -> Response {
  claim if succeeds {
    last saved_state.Database<State>.write returned reply and identical(result, reply)
  }

  sent = read_check_in(request, body, as_sent)

  // A check-in is safe to repeat, and a stored answer would be out of date.
  database.write(request, rules.caller(agent).ignore_idempotency_key(), (state, tx) => {
    claim before answer_check_in(_, whose, given, now) {
      identical(given, sent)
        and now == (old tx).now
        and api_keys.team_of((old tx).members, agent) == whose
    }

    claim if succeeds {
      last answer_check_in returned answer and identical(result, http.json_of(200, answer))
    }

    name = api_keys.team_of(tx.members, agent) else fail error.new(401, code: "key_revoked")
    tx.allow_when_full()  // This may be what restores a service.
    http.json_of(200, answer_check_in(edit state, name, sent, tx.now))
  })
}

fn answer_check_in(edit state: State, name: Str, sent: CheckIn, now: Moment) -> Answer {
  claim if (old state).respects_holds() and (old state).has_hold(name) { result.order is :run }
  claim if (old state).awaits_expected_uses() and state.has_expected_use(name) {
    result.order is :run
  }

  claim if not sent.uses.is_empty() { result.order is :run }
  claim if result.order is :pause { not state.has_stuck_rival(name) }
  claim every use in sent.uses {
    if use.caller is some(caller) {
      state.knows_caller(name, unicode.name_key(caller).first_bytes(255))
    }
  }

  claim every use in sent.uses {
    if Moment.epoch() <= use.at <= now and (old state).was_off_at(name, use.at) {
      state.is_held(name)
    }
  }

  // The order matches the saved phase, which the store's rules are about. A pause that no objection
  // could reach ends as soon as the agent counts as silent.
  claim state.services.row(name) is some(service)
    and (result.order is :pause) == (service.phase is :on_trial(_))
    and (result.order is :retire) == (service.phase is :retired)
    and if result.order is :pause { result.resume_after_seconds == 3 * service.check_in_seconds }

  // No trial goes on once it has lost more time than it can make up.
  claim if state.services.row(name)?.phase is some(:on_trial(trial)) {
    now - trial.plan.starts - trial.paused <= 12h
  }

  // The agent is told the service's interval, and from now on only that one applies.
  claim state.services.row(name) is some(service)
    and result.check_in_seconds == service.check_in_seconds
    and service.untold_change is none

  claim before lifecycle.check_in(_, _, report, _) {
    report.since == sent.since
      and report.is_paused == sent.paused
      and report.calls.size == sent.uses.size
  }

  order = lifecycle.check_in(edit state, name, sent.report(now), now)
  service = state.service(name)
  Answer {
    order,
    resume_after_seconds: if order is :pause { service.silence_limit().seconds() } else { none },
    checked_in_at: now,
    check_in_seconds: service.check_in_seconds,
  }
}
