import server/scenarios { checkpoint, power_loss, start }
import ./first_release { with_old_retirement }
import ./scene { log_in, sign_up, start_agent, status_of, successor, with_server }

with scenarios

// People log in again as they're needed, since a session doesn't last for months.
test "a service is paused, objected to, retired and restored, and its evidence stays the same" {
  set_time_limit(5m)
  with_server(() => {
    _ = sign_up("ann")
    var agent = start_agent(successor(), "fax")
    agent.await_order("pause")
    expect agent.check_in().int_at("resume_after_seconds") == 10_800

    // The objection outlasts a power failure, and a reused key doesn't bring back the old order.
    agent.client = agent.client.with_header("idempotency-key", "always the same")
    body = `{"paused":true,"uses":[]}`
    expect agent.client.post("/check-in", body).text_at("order") == "pause"
    ann = log_in("ann")
    id = ann.post("/services/fax/objections", `{"note":"Wait for the audit"}`).text_at("id")
    power_loss()
    start([])
    expect agent.client.post("/check-in", body).text_at("order") == "run"
    expect ann.get("/retirements").int_at("retirements.size") == 0
    expect ann.get("/services/fax/evidence/1").status() == 404
    expect ann.delete("/services/fax/holds/{id}").status() == 204

    agent.await_order("retire")
    sam = successor()
    listed = sam.get("/retirements")
    expect listed.json_at("retirements.0.restored") == "false"
    file = sam.get(listed.text_at("retirements.0.evidence"))
    expect file.header("content-disposition").contains("fax-evidence-1.txt")
    expect file.body.contains(`Held for an objection by "ann": "Wait for the audit"`)
    expect file.body.ends_with("Retired\n")

    expect agent.report_call("auditor").text_at("order") == "run"
    expect status_of(sam, "fax") == "held"
    expect sam.get("/services/fax/holds").contains("Called by auditor")
    expect sam.get("/retirements").json_at("retirements.0.restored") == "true"
    expect sam.get("/services/fax/evidence/1").body == file.body
  })
}

test "a service that's retired twice is listed twice, and keeps its first file" {
  set_time_limit(5m)
  with_server(() => {
    var agent = start_agent(successor(), "fax")
    agent.await_order("retire")
    ann = sign_up("ann")
    first = ann.get("/services/fax/evidence/1").body
    id = ann.post("/services/fax/claims", `{"note":"Mine"}`).text_at("id")
    for _ in 0..8 { _ = agent.check_in_after(179m) }
    expect ann.delete("/services/fax/holds/{id}").status() == 204
    agent.await_order("retire")

    sam = successor()
    listed = sam.get("/retirements")
    expect listed.int_at("retirements.size") == 2
    expect listed.json_at("retirements.0.restored") == "true"
    expect listed.json_at("retirements.1.restored") == "false"
    expect sam.get(listed.text_at("retirements.0.evidence")).body == first
    expect sam.get(listed.text_at("retirements.1.evidence")).body.contains(`"Mine"`)
    expect sam.get("/services/fax/evidence/3").status() == 404
  })
}

test "an earlier release's retirement gets its file, once, with the history up to that day" {
  with_old_retirement(() => {
    file = successor().get("/services/telegraph/evidence/1").body
    expect file.starts_with("Evidence for the retirement of telegraph\n")
    expect file.ends_with("Retired\n")

    since = checkpoint()
    power_loss()
    start([])
    expect successor().get("/services/telegraph/evidence/1").body == file
    expect not since.was_logged("couldn't save")
  })
}
