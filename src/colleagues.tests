import tasks
import server/scenarios { TestClient, anonymous, move_clock }
import ./first_release { with_old_retirement }
import ./scene { add_service, sign_up, start_agent, status_of, successor, with_server }

with scenarios

fn send_hold(client: TestClient, kind: Str) -> Text {
  client.post("/services/fax/{kind}", `{"note":"Legal uses it"}`).text_at("id")
}

test "a service is held until its last objection or claim is lifted" {
  with_server(() => {
    (sam, ann, bo) = (successor(), sign_up("ann"), sign_up("bo"))
    var agent = start_agent(sam, "fax")
    (objection, ownership) = (send_hold(ann, "objections"), send_hold(bo, "claims"))
    expect sam.get("/services/fax/holds").text_at("holds.1.hold.by.name") == "bo"
    expect sam.get("/services/fax/holds").text_at("holds.1.hold.kind") == "ownership"
    _ = agent.check_in_after(1h)

    expect ann.delete("/services/fax/holds/{objection}").status() == 204
    expect status_of(ann, "fax") == "held"
    expect bo.delete("/services/fax/holds/{ownership}").status() == 204
    expect status_of(ann, "fax") == "observing"
    expect ann.get("/services/fax").int_at("quiet_seconds") == 0
  })
}

test "only the successor lifts someone else's hold, and the history says so" {
  with_server(() => {
    (sam, ann, bo) = (successor(), sign_up("ann"), sign_up("bo"))
    _ = add_service(sam, "fax")
    id = send_hold(ann, "objections")
    expect bo.delete("/services/fax/holds/{id}").status() == 403
    expect sam.delete("/services/fax/holds/{id}").status() == 204
    expect sam.delete("/services/fax/holds/{id}").status() == 404

    history = bo.get("/services/fax/history")
    expect history.text_at("history.0.event.by.name") == "sam"
    expect history.text_at("history.0.event.hold.note") == "Legal uses it"
  })
}

test "a hold needs a member and a service" {
  with_server(() => {
    expect anonymous().post("/services/fax/objections", "\{}").status() == 401
    expect sign_up("ann").post("/services/fax/claims", "\{}").status() == 404
  })
}

test "a note's limit is 2,000 bytes, and not characters" {
  with_server(() => {
    ann = sign_up("ann")
    _ = add_service(successor(), "fax")
    for (extra, status) in [("", 201), ("n", 400)] {
      body = json.object().put("note", "é".repeat(1_000) + extra).finish()
      expect ann.post("/services/fax/objections", body).status() == status
    }

    expect ann.get("/services/fax/holds").int_at("holds.size") == 1
  })
}

test "an objection made while the last one is lifted still holds the service" {
  with_server(() => {
    (ann, bo) = (sign_up("ann"), sign_up("bo"))
    _ = add_service(successor(), "fax")
    id = send_hold(ann, "objections")
    _ = simulate(only: [], () => {
      tasks.all(() => ann.delete("/services/fax/holds/{id}"), () => send_hold(bo, "objections"))
    })

    expect status_of(ann, "fax") == "held"
    expect ann.get("/services/fax/holds").int_at("holds.size") == 1
  })
}

const expected_uses = "/services/fax/expected-uses"

fn send_date(client: TestClient, date: Str) -> scenarios.Reply {
  client.post(expected_uses, json.object().put("date", date).put("note", "Audit").finish())
}

test "an expected use is shown until whoever added it, or the successor, removes it" {
  with_server(() => {
    (sam, ann, bo) = (successor(), sign_up("ann"), sign_up("bo"))
    expect not add_service(sam, "fax").contains("waiting_until")
    added = send_date(ann, "2028-01-31")
    expect added.status() == 201 and added.text_at("date") == "2028-01-31"
    expect added.text_at("by.name") == "ann" and added.text_at("note") == "Audit"
    expect bo.get(expected_uses).json_at("expected_uses") == "[{added.body}]"
    expect bo.get("/services/fax").text_at("waiting_until") == "2028-02-08T00:00:00.000Z"
    expect bo.get("/services").text_at("services.0.waiting_until") == "2028-02-08T00:00:00.000Z"

    (path, who) = ("{expected_uses}/{added.text_at("id")}", each("ann", "sam"))
    remover = if who == "ann" { ann } else { sam }
    expect bo.delete(path).status() == 403
    expect remover.delete(path.replace("fax", "telex")).status() == 404
    expect remover.delete(path).status() == 204
    expect remover.delete(path).status() == 404
    expect bo.get(expected_uses).int_at("expected_uses.size") == 0
    expect not bo.get("/services/fax").contains("waiting_until")

    history = bo.get("/services/fax/history")
    expect history.text_at("history.0.event.type") == "expected_use_removed"
    expect history.text_at("history.0.event.by.name") == who
    expect history.json_at("history.0.event.expected_use") == added.body
    expect history.text_at("history.1.event.type") == "expected_use_added"
    expect history.text_at("history.1.event.date") == "2028-01-31"
  })
}

test "an expected use needs a member, a good body and a service that isn't retired" {
  with_old_retirement(() => {
    ann = sign_up("ann")
    expect send_date(anonymous(), "2027-05-31").status() == 401
    expect send_date(ann, "2027-05-31").status() == 404 and ann.get(expected_uses).status() == 404
    expect ann.post("/services/telegraph/expected-uses", `{"date":"2027-05-31"}`).status() == 409
    expect status_of(ann, "telegraph") == "retired"

    _ = add_service(successor(), "fax")
    long = json.object().put("date", "2027-05-31").put("note", "n".repeat(2_001)).finish()
    for body in [long, "\{}"] { expect ann.post(expected_uses, body).status() == 400 }
    for date in ["2027-04-31", "soon", "0000-01-01", "9999-12-31"] {
      expect send_date(ann, date).status() == 400
    }
  })
}

test "tomorrow can be added, and a retry gets the same entry once that has come" {
  with_server(() => {
    ann = sign_up("ann").with_header("idempotency-key", "k")
    _ = add_service(successor(), "fax")
    id = send_date(ann, "2027-03-02").text_at("id")
    move_clock(16h)
    expect send_date(ann, "2027-03-02").text_at("id") == id
  })
}

test "a date that's 1 to 400 days ahead ends a trial, and no other does" {
  set_time_limit(5m)
  with_server(() => {
    move_clock(24h * -53)  // to January 7
    var agent = start_agent(successor(), "fax")
    for order in ["pause", "run", "pause"] { agent.await_order(order) }
    while not agent.check_in_after(179m).text_at("checked_in_at").starts_with("2027-04-14") {}
    ann = sign_up("ann")
    for date in ["2027-04-14", "2028-05-19"] { expect send_date(ann, date).status() == 400 }
    expect agent.check_in().text_at("order") == "pause"

    expect send_date(ann, "2028-05-18").status() == 201
    expect agent.check_in().text_at("order") == "run" and status_of(ann, "fax") == "observing"
  })
}

test "expected uses and holds share one daily limit, and are listed in pages" {
  set_time_limit(5m)
  with_server(() => {
    (sam, ann) = (successor(), sign_up("ann"))
    _ = add_service(sam, "fax")
    expect send_date(ann, "2027-03-01").status() == 400
    _ = send_hold(ann, "objections")
    for _ in 0..999 { expect send_date(ann, "2027-05-31").status() == 201 }
    expect send_date(ann, "2027-05-31").status() == 429
    expect ann.post("/services/fax/claims", "\{}").status() == 429
    expect send_date(sam, "2027-05-31").status() == 201

    var page = ann.get("{expected_uses}?limit=200")
    for _ in 0..4 {
      page = ann.get("{expected_uses}?limit=200&from={page.text_at("next")}")
    }

    expect page.int_at("expected_uses.size") == 200 and not page.contains(`"next"`)
  })
}
