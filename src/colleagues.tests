import tasks
import server/scenarios { TestClient, anonymous }
import ./scene { add_service, sign_up, start_agent, status_of, successor, with_server }

with scenarios

fn send_hold(client: TestClient, kind: Str) -> Text {
  client.post("/services/fax/{kind}", `{"note":"Legal uses it"}`).text_at("id")
}

test "a service is held until its last objection or claim is lifted" {
  with_server(() => {
    (sam, ann, bo) = (successor(), sign_up("ann"), sign_up("bo"))
    var agent = start_agent(sam, "fax")
    (objection, ownership) = (send_hold(ann, "objections"), send_hold(bo, "claims"))
    expect sam.get("/services/fax/holds").text_at("holds.1.hold.by.name") == "bo"
    expect sam.get("/services/fax/holds").text_at("holds.1.hold.kind") == "ownership"
    _ = agent.check_in_after(1h)

    expect ann.delete("/services/fax/holds/{objection}").status() == 204
    expect status_of(ann, "fax") == "held"
    expect bo.delete("/services/fax/holds/{ownership}").status() == 204
    expect status_of(ann, "fax") == "observing"
    expect ann.get("/services/fax").int_at("quiet_seconds") == 0
  })
}

test "only the successor lifts someone else's hold, and the history says so" {
  with_server(() => {
    (sam, ann, bo) = (successor(), sign_up("ann"), sign_up("bo"))
    _ = add_service(sam, "fax")
    id = send_hold(ann, "objections")
    expect bo.delete("/services/fax/holds/{id}").status() == 403
    expect sam.delete("/services/fax/holds/{id}").status() == 204
    expect sam.delete("/services/fax/holds/{id}").status() == 404

    history = bo.get("/services/fax/history")
    expect history.text_at("history.0.event.by.name") == "sam"
    expect history.text_at("history.0.event.hold.note") == "Legal uses it"
  })
}

test "a hold needs a member and a service" {
  with_server(() => {
    expect anonymous().post("/services/fax/objections", "\{}").status() == 401
    expect sign_up("ann").post("/services/fax/claims", "\{}").status() == 404
  })
}

test "an objection made while the last one is lifted still holds the service" {
  with_server(() => {
    (ann, bo) = (sign_up("ann"), sign_up("bo"))
    _ = add_service(successor(), "fax")
    id = send_hold(ann, "objections")
    _ = simulate(only: [], () => {
      tasks.all(() => ann.delete("/services/fax/holds/{id}"), () => send_hold(bo, "objections"))
    })

    expect status_of(ann, "fax") == "held"
    expect ann.get("/services/fax/holds").int_at("holds.size") == 1
  })
}
