// Tests of the whole server: who may send what, requests that overlap, and failures.
import tasks
import server/access_test { Customer }
import server/request_search
import server/scenarios { anonymous, move_clock }
import ./first_release { with_old_retirement }
import ./scene {
  issue_key, log_in, set_interval, sign_up, start_agent, status_of, successor, with_server,
}

with scenarios

// Colleagues all see the same services, so only their roles are kept apart.
fn set_up_customer(name: Str) -> Customer {
  (sam, colleague) = (successor(), sign_up(name))
  var agent = start_agent(sam, name)
  _ = agent.report_call(name)
  _ = set_interval(sam, name, 600)
  _ = colleague.post("/services/{name}/claims", `{"note":"mine"}`)
  _ = colleague.post("/services/{name}/objections", `{"note":"needed"}`)
  _ = colleague.post("/services/{name}/expected-uses", `{"date":"2027-05-31","note":"audit"}`)
  _ = colleague.get("/services/telegraph/evidence/1")
  Customer {
    people: [colleague, agent.client],
    staff: [sam],
    staff_only: ["POST /services", "PATCH /services/:name", "POST /services/:name/agent-key"],
    refused: [(agent.client, "/services/*"), (agent.client, "/retirements")],
  }
}

test "each route keeps to its roles" {
  set_time_limit(5m)

  access_test.run(with_old_retirement, set_up_customer, [:shared("/*")])
}

test "the health check needs no token" {
  with_server(() => { expect anonymous().get("/healthz").status() == 200 })
}

test "no sequence of requests breaks a rule" (seed: request_search.Seed) {
  request_search.run(with_old_retirement, seed, set_up_customer)
}

test "an objection that overlaps a check-in is obeyed by the next one" {
  set_time_limit(5m)
  with_server(() => {
    _ = sign_up("ann")
    var agent = start_agent(successor(), "fax")
    agent.await_order("pause")
    (ann, client) = (log_in("ann"), copy agent.client)
    (objection, _) = simulate(only: [], () => {
      tasks.all(
        () => ann.post("/services/fax/objections", "\{}"),
        () => client.post("/check-in", `{"paused":true,"uses":[]}`),
      )
    })

    expect objection.status() == 201
    expect agent.check_in().text_at("order") == "run"
  })
}

// This starts from a retired service, so it's quick enough to try many more orders.
test "an objection, a use and a check-in that overlap all restore a service" {
  with_old_retirement(() => {
    (sam, ann) = (successor(), sign_up("ann"))
    agent = issue_key(sam, "telegraph").client
    idle = `{"paused":true,"uses":[]}`
    used = `{"paused":true,"uses":[{"caller":"billing","at":"2027-03-01T08:00:00Z"}]}`
    expect agent.post("/check-in", idle).text_at("order") == "retire"
    orders = simulate(only: [], () => {
      tasks.map_index(3, i => {
        if i == 0 {
          expect ann.post("/services/telegraph/objections", "\{}").status() == 201
        }

        agent.post("/check-in", if i == 1 { used } else { idle }).text_at("order")
      })
    })

    expect orders[0] == "run" and orders[1] == "run"
    expect agent.post("/check-in", idle).text_at("order") == "run"
    expect sam.get("/services/telegraph/holds").int_at("holds.size") == 2
  })
}

test "whatever fails, an acknowledged objection or use is kept, and a retry adds nothing" {
  with_server(() => {
    (sam, ann) = (successor(), sign_up("ann").with_header("idempotency-key", "k"))
    agent = start_agent(sam, "fax").client
    report = `{"paused":false,"uses":[{"caller":"billing","at":"2027-03-01T08:00:00Z"}]}`
    (objection, checked_in) = simulate(() => {
      tasks.all(
        () => ann.post("/services/fax/objections", "\{}"),
        () => agent.post("/check-in", report),
      )
    })

    if objection.end is :status(201) { expect status_of(sam, "fax") == "held" }
    if checked_in.end is :status(200) {
      expect sam.get("/services/fax/callers").contains("billing")
    }

    expect ann.post("/services/fax/objections", "\{}").status() == 201
    expect agent.post("/check-in", report).status() == 200
    expect sam.get("/services/fax/holds").int_at("holds.size") == 1
    expect sam.get("/services/fax/callers").int_at("callers.0.days_used") == 1
  })
}

test "an expected use that's added while the last is removed keeps a trial from being planned" {
  set_time_limit(5m)
  with_server(() => {
    var agent = start_agent(successor(), "fax")
    agent.await_order("pause")
    (ann, bo, client) = (sign_up("ann"), sign_up("bo"), copy agent.client)
    (path, body) = ("/services/fax/expected-uses", `{"date":"2028-01-31"}`)
    id = ann.post(path, body).text_at("id")
    statuses = simulate(only: [], () => {
      tasks.map_index(3, i => match i {
        0 => ann.delete("{path}/{id}").status()
        1 => bo.post(path, body).status()
        else => client.post("/check-in", `{"paused":false,"uses":[]}`).status()
      })
    })

    expect statuses == [204, 201, 200]
    expect agent.check_in().text_at("order") == "run" and status_of(ann, "fax") == "observing"
    expect ann.get(path).int_at("expected_uses.size") == 1
  })
}

// This needs no trial, so it's quick enough to try many more orders.
test "an expected use that's removed just as its call comes is closed once" {
  with_server(() => {
    (sam, ann, path) = (successor(), sign_up("ann"), "/services/fax/expected-uses")
    agent = start_agent(sam, "fax").client
    id = ann.post(path, `{"date":"2027-03-02"}`).text_at("id")
    used = `{"paused":false,"uses":[{"caller":"auditors","at":"2027-03-01T08:00:00Z"}]}`
    (removal, checked_in) = simulate(only: [], () => {
      tasks.all(() => ann.delete("{path}/{id}"), () => agent.post("/check-in", used))
    })

    history = ann.get("/services/fax/history")
    came = history.contains("expected_use_came")
    expect checked_in.status() == 200 and history.contains("expected_use_removed") != came
    expect removal.status() == if came { 404 } else { 204 }
    expect status_of(ann, "fax") == if came { "held" } else { "observing" }
  })
}

test "changes of interval that overlap a check-in hold the agent only to what it was told" {
  with_server(() => {
    sam = successor()
    agent = start_agent(sam, "fax").client
    told = simulate(only: [], () => {
      tasks.map_index(3, i => {
        reply = match i {
          0 => agent.post("/check-in", `{"paused":false,"uses":[]}`)
          else => set_interval(sam, "fax", 60 * i)
        }

        reply.int_at("check_in_seconds")
      })
    })

    move_clock(1h)
    (fax, history) = (sam.get("/services/fax"), sam.get("/services/fax/history"))
    expect told[1] == 60 and told[2] == 120
    expect fax.json_at("agent_is_silent") == "{told[0] != 3_600}"
    expect history.int_at("history.1.event.from_seconds") == 3_600
    expect history.int_at("history.0.event.from_seconds")
      == history.int_at("history.1.event.to_seconds")
    expect history.int_at("history.0.event.to_seconds") == fax.int_at("check_in_seconds")
  })
}
