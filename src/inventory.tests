import json
import server/scenarios { anonymous, kill, move_clock, start }
import ./first_release { with_old_retirement }
import ./scene {
  add_service, issue_key, set_interval, sign_up, start_agent, successor, with_server,
}

with scenarios

test "only the successor registers a service" {
  with_server(() => {
    expect add_service(anonymous(), "fax").status() == 401
    expect add_service(sign_up("ann"), "fax").status() == 403
    expect add_service(successor(), "fax").status() == 201
  })
}

test "a name is used once, even after a crash" {
  with_server(() => {
    sam = successor()
    expect add_service(sam, "fax").status() == 201
    kill()
    start([])
    expect add_service(sam, "fax").text_at("error") == "name_taken"
  })
}

test "a bad name or interval is refused" {
  with_server(() => {
    sam = successor()
    for name in ["", "Fax", "a/b", "..", "a".repeat(101)] {
      expect add_service(sam, name).status() == 400
    }

    expect sam.post("/services", `{"name":"fax","check_in_seconds":0}`).status() == 400
    expect sam.post("/services", `{"name":"fax","check_in_seconds":3601}`).status() == 400
  })
}

test "a description has up to 4,000 bytes" {
  with_server(() => {
    for (name, bytes, status) in [("fax", 4_000, 201), ("telex", 4_001, 400)] {
      body = json.object().put("name", name).put("description", "d".repeat(bytes)).finish()
      expect successor().post("/services", body).status() == status
    }
  })
}

test "services are paged by name, and a history from its latest event" {
  with_server(() => {
    sam = successor()
    for name in ["telex", "fax", "pager"] {
      _ = add_service(sam, name)
      _ = issue_key(sam, name)
    }

    first = sam.get("/services?limit=2")
    expect first.int_at("services.size") == 2
    expect first.text_at("services.0.name") == "fax" and first.text_at("services.1.name") == "pager"
    second = sam.get("/services?limit=2&from={first.text_at("next")}")
    expect second.int_at("services.size") == 1 and second.text_at("services.0.name") == "telex"
    expect not second.contains(`"next"`)

    latest = sam.get("/services/fax/history?limit=1")
    earlier = sam.get("/services/fax/history?limit=1&from={latest.text_at("next")}")
    for (page, event) in [(latest, "agent_key_issued"), (earlier, "registered")] {
      expect page.int_at("history.size") == 1 and page.text_at("history.0.event.type") == event
    }
  })
}

test "each list takes a limit of 1 to 200, and a service's lists need the service" {
  with_server(() => {
    sam = successor()
    _ = add_service(sam, "fax")
    var paths: List<Text> = ["/services", "/retirements"]
    for list in ["callers", "holds", "history", "expected-uses"] {
      expect sam.get("/services/unknown/{list}").status() == 404
      paths.push("/services/fax/{list}")
    }

    for path in paths {
      expect [0, 200, 201].map(limit => sam.get("{path}?limit={limit}").status()) == [400, 200, 400]
    }
  })
}

test "an interval is corrected once, and its agent's time then counts" {
  with_server(() => {
    sam = successor()
    expect sam.post("/services", `{"name":"fax"}`).status() == 201
    for _ in 0..2 {
      changed = set_interval(sam, "fax", 300)
      expect changed.status() == 200 and changed.int_at("check_in_seconds") == 300
      expect changed.body == sam.get("/services/fax").body
    }

    history = sam.get("/services/fax/history")
    expect history.int_at("history.size") == 2
    expect history.text_at("history.0.event.type") == "interval_changed"
    expect history.text_at("history.0.event.by.name") == "sam"
    expect history.int_at("history.0.event.from_seconds") == 60
    expect history.int_at("history.0.event.to_seconds") == 300

    var agent = issue_key(sam, "fax")
    expect agent.check_in().int_at("check_in_seconds") == 300
    for _ in 0..12 { _ = agent.check_in_after(5m) }
    expect sam.get("/services/fax").int_at("watched_seconds") == 3_600
  })
}

test "the interval that an agent was last told outlasts a restart" {
  with_server(() => {
    sam = successor()
    var agent = start_agent(sam, "fax")
    for seconds in [600, 60] {
      move_clock(10m)
      expect set_interval(sam, "fax", seconds).status() == 200
    }

    kill()
    start([])
    move_clock(30m)
    fax = sam.get("/services/fax")
    expect fax.int_at("check_in_seconds") == 60 and fax.json_at("agent_is_silent") == "false"
    expect agent.check_in_after(10m).int_at("check_in_seconds") == 60
    expect sam.get("/services/fax").int_at("watched_seconds") == 3_600

    move_clock(4m)
    expect sam.get("/services/fax").json_at("agent_is_silent") == "true"
    _ = agent.check_in()
    expect sam.get("/services/fax").int_at("watched_seconds") == 3_600
  })
}

test "a longer interval puts off a silence, but doesn't end one" {
  (waited, is_silent) = each((1m, "false"), (4m, "true"))
  with_server(() => {
    sam = successor()
    expect sam.post("/services", `{"name":"fax"}`).status() == 201
    var agent = issue_key(sam, "fax")
    _ = agent.check_in()
    move_clock(waited)
    expect set_interval(sam, "fax", 3_600).json_at("agent_is_silent") == is_silent
    move_clock(1h - waited)
    expect sam.get("/services/fax").json_at("agent_is_silent") == is_silent
    expect agent.check_in().int_at("check_in_seconds") == 3_600
    expect sam.get("/services/fax").json_at("agent_is_silent") == "false"
  })
}

test "only the successor changes an interval, to 1 to 3600 seconds, and nothing else with it" {
  with_server(() => {
    (sam, ann, path) = (successor(), sign_up("ann"), "/services/fax")
    agent = start_agent(sam, "fax").client
    (fax, history) = (sam.get(path).body, sam.get("{path}/history").body)
    expect set_interval(ann, "fax", 300).status() == 403
    expect set_interval(agent, "fax", 300).status() == 401
    expect set_interval(sam, "telex", 300).status() == 404
    for seconds in [0, 3_601] { expect set_interval(sam, "fax", seconds).status() == 400 }
    for body in [`{}`, `{"check_in_seconds":null}`, `{"check_in_seconds":300,"name":"fax"}`] {
      expect sam.patch(path, body).status() == 400
    }

    expect sam.get(path).body == fax and sam.get("{path}/history").body == history
    for seconds in [1, 3_600] { expect set_interval(sam, "fax", seconds).status() == 200 }
  })
}

test "a held service keeps its holds and expected uses when its interval changes" {
  with_server(() => {
    (sam, ann, path) = (successor(), sign_up("ann"), "/services/fax")
    _ = start_agent(sam, "fax")
    expect ann.post("{path}/objections", `{}`).status() == 201
    expect ann.post("{path}/expected-uses", `{"date":"2027-05-31"}`).status() == 201
    (holds, expected) = (sam.get("{path}/holds").body, sam.get("{path}/expected-uses").body)
    expect set_interval(sam, "fax", 300).text_at("status") == "held"
    expect sam.get("{path}/holds").body == holds
    expect sam.get("{path}/expected-uses").body == expected
  })
}

test "a retired service stays retired when its interval changes, with the same evidence" {
  with_old_retirement(() => {
    (sam, evidence) = (successor(), "/services/telegraph/evidence/1")
    var agent = issue_key(sam, "telegraph")
    file = sam.get(evidence).body
    expect set_interval(sam, "telegraph", 300).text_at("status") == "retired"
    answer = agent.check_in()
    expect answer.text_at("order") == "retire" and answer.int_at("check_in_seconds") == 300
    expect sam.get(evidence).body == file
  })
}
