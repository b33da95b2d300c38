// Helpers for the tests that run the real server on a simulated network, disk and clock.
import json
import server/scenarios { Reply, TestClient, anonymous, as_user }
import ./main

pub fn with_server(scene: fn()) {
  scenarios.run(main.main, settings: ["ADMIN_NAME=sam", "ADMIN_PASSWORD=sam password"], scene)
}

pub fn sign_up(name: Str) -> TestClient {
  as_user(name).with_login(anonymous().post("/join", "name={name}&password={name}+password", :form))
}

pub fn log_in(name: Str) -> TestClient {
  as_user(name)
    .with_login(anonymous().post("/login", "name={name}&password={name}+password", :form))
}

pub fn successor() -> TestClient { log_in("sam") }

// Its agent checks in hourly, so that months take few requests.
pub fn add_service(client: TestClient, name: Str) -> Reply {
  client.post("/services", json.object().put("name", name).put("check_in_seconds", 3_600).finish())
}
