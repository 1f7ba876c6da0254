// These tests run the real server on a simulated network, disk and clock.
import json
import tasks
import server/access_test { Customer }
import server/request_search
import server/scenarios { TestClient, anonymous, as_user, day, kill, start, wait }

fn with_server(scenario: fn()) { scenarios.run(main, scenario) }

fn sign_up(name: Str) -> TestClient {
  as_user(name).with_login(anonymous().post("/join", "name={name}&password={name}+password", :form))
}

fn log_in(name: Str) -> TestClient {
  as_user(name)
    .with_login(anonymous().post("/login", "name={name}&password={name}+password", :form))
}

fn ladder_named(name: Str) -> Text {
  anonymous().get("/weeks/current/sample").body.replace("The ladder", name)
}

// A route with one hold, for the week in which every scene starts.
fn one_hold_at(x: Int, y: Int) -> Text {
  spot = json.object().put("x", x).put("y", y)
  (hold, line) = ((copy spot).put("kind", "jug").finish(), spot.finish())
  """
    \{"week": "2027-03-01", "name": "Arete", "holds": [{hold}], "line": [{line}]}
    """
}

test "a setter has one route for each night, which they can change until nightfall" with scenarios {
  with_server(() => {
    ann = sign_up("ann")
    first = ann.put("/routes/tonight", ladder_named("First try"))
    expect first.text_at("nightfall") == "2027-03-02T00:00:00.000Z"
    expect ann.put("/routes/tonight", ladder_named("Monday")).text_at("id") == first.text_at("id")

    wait(day)
    expect ann.put("/routes/tonight", ladder_named("Tuesday")).status() == 200
    kill()
    start([])
    newest = ann.get("/routes?limit=1")
    expect newest.text_at("routes.0.name") == "Tuesday"
    expect ann.get("/routes?from={newest.text_at("next")}").text_at("routes.0.name") == "Monday"
    expect ann.get("/routes/{first.text_at("id")}").text_at("name") == "Monday"
    expect sign_up("bo").get("/routes/{first.text_at("id")}").status() == 404
  })
}

test "routes that are sent at the same time leave one for each setter" with scenarios {
  with_server(() => {
    setters = [sign_up("ann"), sign_up("bo")]
    body = ladder_named("Arete")
    replies =
      simulate(only: [], () => tasks.map_index(4, i => setters[i % 2].put("/routes/tonight", body)))
    expect replies.all(reply => reply.status() == 200)
    expect setters.all(setter => setter.get("/routes").int_at("routes.size") == 1)
  })
}

test "a route is refused with the reason, if it's in weak rock, off the face or late"
    with scenarios {
  with_server(() => {
    ann = sign_up("ann")
    week = ann.get("/weeks/current")
    (x, y) = (week.int_at("face.weak_patches.0.x"), week.int_at("face.weak_patches.0.y"))
    weak = ann.put("/routes/tonight", one_hold_at(x, y))
    expect weak.status() == 422 and weak.text_at("error") == "weak_rock"
    expect weak.text_at("message") == "holds[0] is in weak rock"
    expect ann.put("/routes/tonight", one_hold_at(401, 170)).status() == 400

    wait(7 * day)
    late = log_in("ann").put("/routes/tonight", one_hold_at(80, 170))
    expect late.status() == 409 and late.text_at("error") == "week_not_open"
  })
}

test "a week is shown once it has begun, and stays as it was" with scenarios {
  with_server(() => {
    first = anonymous().get("/weeks/current")
    expect first.text_at("week") == "2027-03-01"
    expect first.text_at("ends_at") == "2027-03-08T00:00:00.000Z"
    for name in ["2027-03-08", "2027-02-23", "soon"] {
      expect anonymous().get("/weeks/{name}").status() == 404
    }

    wait(7 * day)
    expect anonymous().get("/weeks/current").text_at("week") == "2027-03-08"
    expect anonymous().get("/weeks/2027-03-01").body == first.body
  })
}

test "a week's sample can be entered as it is" with scenarios {
  with_server(() => {
    expect sign_up("ann").put("/routes/tonight", ladder_named("Mine")).status() == 200
    expect anonymous().get("/climbers").int_at("climbers.size") == 5
  })
}

// The next tests find each handler by themselves, starting from this setter.
fn set_up_setter(name: Str) -> Customer {
  (owner, spare) = (sign_up(name), log_in(name))
  expect owner.put("/routes/tonight", one_hold_at(80, 170).replace("Arete", name)).status() == 200
  Customer { people: [owner], leavers: [(spare, spare.new_request("POST", "/logout", ""))] }
}

test "no setter can see or change another's data" with scenarios {
  set_time_limit(5m)
  access_test.run(with_server, set_up_setter, [:shared("/weeks/*"), :shared("/climbers")])
}

// This fails if a generated request breaks a rule in state.stet, causes a panic or gets a 500.
test "no sequence of requests breaks a rule" (seed: request_search.Seed) with scenarios {
  request_search.run(with_server, seed, set_up_setter)
}

test "an old session needs the password to delete the account" with scenarios {
  with_server(() => {
    ann = sign_up("ann")
    wait(day)
    expect ann.delete("/me").status() == 403
    expect ann.call("DELETE", "/me", `{"password":"ann password"}`).status() == 204
  })
}
