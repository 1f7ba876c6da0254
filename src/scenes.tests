// Steps for the scenes, which are the tests that run the real server on a simulated network, disk
// and clock. scene_routes.tests has the routes that they enter.
import json
import server/scenarios { Reply, TestClient, anonymous, as_user, becomes_true, move_clock }
import ./client
import ./fixtures { moment }
import ./main
import ./scene_routes { sample_named }

pub fn with_server(scenario: fn()) { scenarios.run(main.main, scenario) }

pub fn with_short_nights(scenario: fn()) {
  scenarios.run(main.main, settings: ["NIGHT_SECONDS=60"], scenario)
}

pub fn join(name: Str) -> Reply {
  anonymous().post("/join", "name={name}&password={name}+password", :form)
}

pub fn sign_up(name: Str) -> TestClient { as_user(name).with_login(join(name)) }

pub fn log_in(name: Str) -> TestClient {
  as_user(name)
    .with_login(anonymous().post("/login", "name={name}&password={name}+password", :form))
}

pub fn wait_for_report(setter: TestClient, path: Str) -> Reply {
  expect becomes_true(15m, () => setter.get(path).text_at("status") == "climbed")
  setter.get("{path}/report")
}

// `move_clock` drops any fraction of a millisecond, which would leave the clock just short.
pub fn set_clock(to: Moment) { move_clock(Duration.from_ms(to.ms() - Clock.now().ms())) }

// Runs a scene in the week of 2027-01-04, an hour before a nightfall.
pub fn with_sample(scenario: fn(TestClient, client.Route)) {
  with_server(() => {
    set_clock(moment("2027-01-05T23:00:00Z"))
    scenario(sign_up("ann"), sample_named("The ladder"))
  })
}

pub fn enter_route(setter: TestClient, route: client.Route) -> Reply {
  setter.put("/routes/tonight", json.encode(route))
}

// The path of the route that a reply shows.
pub fn path_of(entered: Reply) -> Text { "/routes/{entered.text_at("id")}" }

pub fn enter(setter: TestClient, route: client.Route) -> Text {
  path_of(enter_route(setter, route))
}

pub fn ask_for(setter: TestClient, path: Str, climber: Str) -> Reply {
  setter.post("{path}/foreruns", json.object().put("climber", climber).finish())
}

pub fn left(setter: TestClient, path: Str) -> Int { setter.get("{path}/foreruns").int_at("left") }

pub fn nightfall_of(setter: TestClient, path: Str) -> Moment {
  moment(setter.get(path).text_at("nightfall"))
}

pub fn next_morning(setter: TestClient, path: Str) -> Reply {
  scenarios.wait(1h)
  wait_for_report(setter, path)
}

pub fn refusal_of(reply: Reply) -> Text { "{reply.status()} {reply.text_at("error")}" }

pub fn standings_for(
  reader: TestClient,
  week: Str = "current",
  from: Str = "",
) -> List<client.Standing> {
  page = reader.get("/weeks/{week}/standings?from={from}")
  json.decode_strict<List<client.Standing>>(page.json_at("standings"))
}

// A row that's expected there. A route that nobody got up has no grade and no points.
pub fn standing(
  rank: Int,
  setter: Str,
  route: Str,
  grade: Int? = none,
  points: Int = 0,
) -> client.Standing {
  client.Standing { rank, setter, route, grade, points }
}
