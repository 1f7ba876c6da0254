// Steps for the tests that run the real server.
import json
import random
import server/scenarios { Reply, TestClient, anonymous, as_user, becomes_true }
import ./client
import ./cliff
import ./entries
import ./fixtures
import ./main

pub fn with_server(scenario: fn()) { scenarios.run(main.main, scenario) }

pub fn with_short_nights(scenario: fn()) {
  scenarios.run(main.main, settings: ["NIGHT_SECONDS=60"], scenario)
}

pub fn sign_up(name: Str) -> TestClient {
  as_user(name).with_login(anonymous().post("/join", "name={name}&password={name}+password", :form))
}

pub fn log_in(name: Str) -> TestClient {
  as_user(name)
    .with_login(anonymous().post("/login", "name={name}&password={name}+password", :form))
}

pub fn sample_named(name: Str) -> client.Route {
  client.Route { ..json.decode<client.Route>(anonymous().get("/weeks/current/sample").body), name }
}

pub fn enter_route(setter: TestClient, route: client.Route) -> Reply {
  setter.put("/routes/tonight", json.encode(route))
}

// The body of a request that enters a route with this week's whole kit.
pub fn whole_kit(seed: Int) -> Text {
  var rng = random.new(seed)
  week = cliff.week_at(Clock.now())
  route = fixtures.whole_kit_route(cliff.invent_brief(week), edit rng)
  json.encode(entries.NewRoute { week, name: "Route {seed}", holds: route.holds, line: route.line })
}

pub fn wait_for_report(setter: TestClient, path: Str) -> Reply {
  expect becomes_true(15m, () => setter.get(path).text_at("status") == "climbed")
  setter.get("{path}/report")
}
