// The routes for agents. Each service has one agent, whose key is good for that service alone.
import error
import json { Json }
import server/api_keys
import server/auth
import server/http { MaybeStaff, Request, Response, SignedIn }
import server/rules
import server/verbs { Verbs }
import ./lifecycle
import ./state { database }

pub fn add_routes(edit router: http.Router<Text>) {
  router.write("POST /services/:name/agent-key", issue_key)
  router.with(http.Options { caller_kinds: ["team_key"] }, group => {
    group.write("POST /check-in", check_in)
  })
}

// A service is a team to server/api_keys. Its earlier key stops working.
fn issue_key(by: MaybeStaff<Text>, request: Request, name: Str) -> Response {
  if by.staff is none { fail error.forbidden() }
  token = auth.new_token()
  database.write(request, by.caller, (state, tx) => {
    if not state.services.has(name) { fail error.not_found() }
    api_keys.revoke_team_keys(edit tx, name)
    _ = api_keys.add(edit tx, by.caller, name, token, rights: :team(name))
    state.note(name, tx.now, :agent_key_issued)
    http.json(201, json.object().put("service", name).finish()).with_token("key", token)
  })
}

data CheckIn is Json { since: Moment? }
data Answer is Json { checked_in_at: Moment, check_in_seconds: Int }

fn check_in(agent: SignedIn<Text>, request: Request, sent: CheckIn) -> Response {
  // A check-in is safe to repeat, and a stored answer would be out of date.
  database.write(request, rules.caller(agent).ignore_idempotency_key(), (state, tx) => {
    name = api_keys.team_of(tx.members, agent) else fail error.new(401, code: "key_revoked")
    lifecycle.check_in(edit state, name, lifecycle.Report { since: sent.since }, tx.now)
    service = error.found(state.services.get(name))
    http.json_of(200, Answer { checked_in_at: tx.now, check_in_seconds: service.check_in_seconds })
  })
}
