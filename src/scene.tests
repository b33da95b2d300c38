// Helpers for the tests that run the real server on a simulated network, disk and clock.
import json
import server/scenarios { Reply, TestClient, anonymous, as_user, checkpoint, move_clock }
import ./main

pub fn with_server(scene: fn()) {
  scenarios.run(main.main, settings: ["ADMIN_NAME=sam", "ADMIN_PASSWORD=sam password"], scene)
}

pub fn sign_up(name: Str) -> TestClient {
  as_user(name).with_login(anonymous().post("/join", "name={name}&password={name}+password", :form))
}

pub fn log_in(name: Str) -> TestClient {
  as_user(name)
    .with_login(anonymous().post("/login", "name={name}&password={name}+password", :form))
}

pub fn successor() -> TestClient { log_in("sam") }

// Its agent checks in hourly, so that months take few requests.
pub fn add_service(client: TestClient, name: Str) -> Reply {
  client.post("/services", json.object().put("name", name).put("check_in_seconds", 3_600).finish())
}

pub fn set_interval(client: TestClient, name: Str, seconds: Int) -> Reply {
  client.patch("/services/{name}", json.object().put("check_in_seconds", seconds).finish())
}

// Plays a service's agent.
pub data Agent { client: TestClient, since: Text? = none, is_paused: Bool = false }

pub fn issue_key(sam: TestClient, name: Str) -> Agent {
  key = sam.post("/services/{name}/agent-key", "").text_at("key")
  Agent { client: as_user("agent of {name}").with_header("authorization", "Bearer {key}") }
}

// Registers a service, and returns its agent, which has checked in once.
pub fn start_agent(sam: TestClient, name: Str) -> Agent {
  expect add_service(sam, name).status() == 201
  var agent = issue_key(sam, name)
  _ = agent.check_in()
  agent
}

pub data Seen is json.Json { caller: Text?, at: Text }

pub fn Agent.report(edit self, seen: [Seen]) -> Reply {
  body = json.object().put("since", @since).put("paused", @is_paused).put("uses", seen).finish()
  reply = @client.post("/check-in", body)
  if reply.end is :status(200) {
    @since = reply.text_at("checked_in_at")
    @is_paused = reply.text_at("order") != "run"
  }

  reply
}

pub fn Agent.check_in(edit self) -> Reply { @report([]) }

// Reports a use that has just happened.
pub fn Agent.report_call(edit self, caller: Str) -> Reply {
  @report([Seen { caller, at: "{Moment.from_ms(checkpoint().at)}" }])
}

pub fn Agent.check_in_after(edit self, time: Duration) -> Reply {
  move_clock(time)
  @check_in()
}

pub fn status_of(client: TestClient, name: Str) -> Text {
  client.get("/services/{name}").text_at("status")
}

// Checks in as seldom as the silence limit allows, until the agent is given this order.
pub fn Agent.await_order(edit self, order: Str) {
  for _ in 0..3_000 {
    if @check_in_after(179m).text_at("order") == order { return }
  }

  panic("the order never came")
}
