// The routes by which colleagues object to a retirement, claim a service, or expect a use of it.
import error
import json { Json }
import time { Date }
import server/http { Created, Reply, Request, Response, SignedIn }
import server/rate
import server/saved_state
import server/verbs { Verbs }
import ./accounts { person_in }
import ./expectations
import ./expected_use { ExpectedUseSummary }
import ./hold { Hold, Kind, Note, Person }
import ./holds
import ./inventory { Wanted }
import ./state { State, database }
import ./usage { day_of }

pub fn add_routes(edit router: http.Router<Text>) {
  router.write("POST /services/:name/objections", object)
  router.write("POST /services/:name/claims", claim_ownership)
  router.read("GET /services/:name/holds", list)
  router.write("DELETE /services/:name/holds/:id", lift)
  router.write("POST /services/:name/expected-uses", add_expected_use)
  router.read("GET /services/:name/expected-uses", list_expected_uses)
  router.write("DELETE /services/:name/expected-uses/:id", remove_expected_use)
}

// Holds and expected uses stay in the history for good, so one member can't add them without end.
// This limit is on the two together.
const additions_per_member = rate.Rate { name: "holds", n: 1_000, per: 24h }

data NewHold is Json { note: Note = "" }
data HoldView is Json { id: Text, hold: Hold }

fn object(caller: SignedIn<Text>, request: Request, name: Str, new: NewHold) -> Response {
  claim if succeeds { place(name: name, kind: :objection) returned _ }

  place(caller, request, name, :objection, new.note)
}

fn claim_ownership(caller: SignedIn<Text>, request: Request, name: Str, new: NewHold) -> Response {
  claim if succeeds { place(name: name, kind: :ownership) returned _ }

  place(caller, request, name, :ownership, new.note)
}

// A proof can't see into `database.write`, so these claims follow the hold on both sides of it.
fn place(caller: SignedIn<Text>, request: Request, name: Str, kind: Kind, note: Note) -> Response {
  claim if succeeds {
    last saved_state.Database<State>.write returned reply and identical(result, reply)
  }

  rate.enforce(additions_per_member, caller.id)
  database.write(request, caller, (state, tx) => {
    claim fails == ((old state).services.row(name) is none)
    claim if succeeds {
      result.status == 201 and has_hold_by(state, name, tx.user_id, kind)
    }

    if not state.services.has(name) { fail error.not_found() }
    tx.allow_when_full()
    id = tx.new_id()
    hold = Hold { kind, by: person_in(tx), note, placed_at: tx.now }
    holds.place(edit state, name, id, hold)
    http.json_of(201, HoldView { id, hold })
  })
}

spec fn has_hold_by(state: State, name: Str, member_id: Str, kind: Kind) -> Bool {
  any id: Text {
    state.holds.row((name, id)) is some(hold) and hold.kind == kind and hold.by?.id == member_id
  }
}

data HoldPage is Json { holds: List<HoldView>, next: Text? }

fn list(_: SignedIn<Text>, request: Request, name: Str, wanted: Wanted) -> HoldPage {
  database.read(request, state => {
    if not state.services.has(name) { fail error.not_found() }
    rows = state.holds.all().under(name)
    page = rows.page(wanted.from, wanted.limit, ((_, id), hold) => HoldView { id, hold })
    HoldPage { holds: page.items, next: page.next }
  })
}

fn lift(caller: SignedIn<Text>, request: Request, name: Str, id: Str) -> Response {
  database.write(request, caller, (state, tx) => {
    hold = error.found(state.holds.get((name, id)))
    if not hold.may_be_lifted_by(tx.user_id, tx.role) {
      fail error.forbidden("only whoever placed a hold, or the successor, can lift it")
    }

    holds.lift(edit state, name, id, person_in(tx), tx.now)
    http.empty(204)
  })
}

const most_days_ahead = 400

data NewExpectedUse is Json { date: Date, note: Note = "" }

fn add_expected_use(
  caller: SignedIn<Text>,
  request: Request,
  name: Str,
  new: NewExpectedUse,
) -> Response {
  date = new.date.day_number()
  is_in_range = 1 <= date - day_of(Clock.now()) <= most_days_ahead

  // As with a hold, a bad body doesn't count toward the limit.
  if is_in_range { rate.enforce(additions_per_member, caller.id) }
  database.write(request, caller, (state, tx) => {
    // It's only refused here, so that a retry on a later day gets its first answer.
    if not is_in_range {
      fail error.bad_request("the date must be 1 to {most_days_ahead} days after today")
    }

    if error.found(state.services.get(name)).phase is :retired {
      fail error.conflict("the service is retired, and an objection restores it", code: "retired")
    }

    tx.allow_when_full()
    id = tx.new_id()
    added = expectations.add(edit state, name, id, date, person_in(tx), new.note, tx.now)
    http.json_of(201, added)
  })
}

data ExpectedUsePage is Json { expected_uses: List<ExpectedUseSummary>, next: Text? }

fn list_expected_uses(
  _: SignedIn<Text>,
  request: Request,
  name: Str,
  wanted: Wanted,
) -> ExpectedUsePage {
  database.read(request, state => {
    if not state.services.has(name) { fail error.not_found() }
    rows = state.expected_uses.all().under(name)
    page = rows.page(wanted.from, wanted.limit, ((_, id), entry) => {
      expectations.summary_with_note(state, name, id, entry)
    })

    ExpectedUsePage { expected_uses: page.items, next: page.next }
  })
}

fn remove_expected_use(caller: SignedIn<Text>, request: Request, name: Str, id: Str) -> Response {
  database.write(request, caller, (state, tx) => {
    if not error.found(state.expected_uses.get((name, id))).may_be_removed_by(tx.user_id, tx.role) {
      fail error.forbidden("only whoever added an expected use, or the successor, can remove it")
    }

    expectations.remove(edit state, name, id, person_in(tx), tx.now)
    http.empty(204)
  })
}
