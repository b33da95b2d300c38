import server/scenarios { move_clock }
import ./scene { sign_up, start_agent, successor, with_server }

with scenarios

test "an agent's key only checks in, and only the latest key works" {
  with_server(() => {
    (sam, ann) = (successor(), sign_up("ann"))
    first = start_agent(sam, "fax")
    expect ann.post("/services/fax/agent-key", "").status() == 403
    expect sam.post("/services/telex/agent-key", "").status() == 404
    expect sam.post("/check-in", "\{}").status() == 401
    expect first.client.get("/services").status() == 401

    var second = scene.issue_key(sam, "fax")
    expect first.client.post("/check-in", "\{}").status() == 401
    expect second.check_in().status() == 200
  })
}

test "silence is shown, and isn't counted as watched" {
  with_server(() => {
    sam = successor()
    var agent = start_agent(sam, "fax")
    _ = agent.check_in_after(1h)
    expect sam.get("/services/fax").json_at("agent_is_silent") == "false"

    move_clock(4h)
    expect sam.get("/services").json_at("services.0.agent_is_silent") == "true"
    _ = agent.check_in()
    _ = agent.check_in_after(1h)
    expect sam.get("/services/fax").int_at("watched_seconds") / 60 == 120
    expect sam.get("/services/fax/history").text_at("history.0.event.type") == "agent_was_silent"
  })
}
