// These tests run the real server, and enter routes. names.tests has those about a route's name.
import tasks
import server/scenarios { Reply, anonymous, day, kill, start, wait }
import ./client
import ./cliff
import ./scene_routes { one_hold_at, sample_named, with_kinds, with_other_kinds }
import ./scenes { enter_route, log_in, path_of, refusal_of, sign_up, with_sample, with_server }

with scenarios

test "a setter has one route for each night, which they can change until nightfall" {
  with_server(() => {
    ann = sign_up("ann")
    first = enter_route(ann, sample_named("First try"))
    expect first.text_at("nightfall") == "2027-03-02T00:00:00.000Z"
    expect enter_route(ann, sample_named("Monday")).text_at("id") == first.text_at("id")

    wait(day)
    expect enter_route(ann, sample_named("Tuesday")).status() == 200
    kill()
    start([])
    newest = ann.get("/routes?limit=1")
    expect newest.text_at("routes.0.name") == "Tuesday"
    expect ann.get("/routes?from={newest.text_at("next")}").text_at("routes.0.name") == "Monday"
    expect ann.get(path_of(first)).text_at("name") == "Monday"
    expect sign_up("bo").get(path_of(first)).status() == 404
  })
}

test "routes that are sent at the same time leave one for each setter" {
  with_server(() => {
    setters = [sign_up("ann"), sign_up("bo")]
    route = sample_named("Arete")
    replies = simulate(only: [], () => tasks.map_index(4, i => enter_route(setters[i % 2], route)))
    expect replies.all(reply => reply.status() == 200)
    expect setters.all(setter => setter.get("/routes").int_at("routes.size") == 1)
  })
}

test "a week's sample can be entered as it is" {
  with_server(() => {
    expect enter_route(sign_up("ann"), sample_named("Mine")).status() == 200
    expect anonymous().get("/climbers").int_at("climbers.size") == 5
  })
}

test "a route is refused with the reason, if it's in weak rock, off the face, early or late" {
  with_server(() => {
    ann = sign_up("ann")
    week = ann.get("/weeks/current")
    (x, y) = (week.int_at("face.weak_patches.0.x"), week.int_at("face.weak_patches.0.y"))
    weak = enter_route(ann, one_hold_at(x, y))
    expect weak.status() == 422 and weak.text_at("error") == "weak_rock"
    expect weak.text_at("message") == "holds[0] is in weak rock"
    expect enter_route(ann, one_hold_at(401, 170)).status() == 400

    route = one_hold_at(80, 170)
    early = enter_route(ann, client.Route { ..route, week: "2027-03-08" })
    expect early.status() == 409 and early.text_at("error") == "week_not_open"

    wait(cliff.week_end(cliff.week_at(Clock.now())) - Clock.now())
    late = enter_route(log_in("ann"), route)
    expect late.status() == 409 and late.text_at("error") == "week_not_open"
  })
}

fn jug_at(y: Int) -> client.Hold { client.Hold { x: 20, y, kind: "jug" } }

fn expect_badly_set(reply: Reply, code: Str, message: Str) {
  expect refusal_of(reply) == "422 {code}" and reply.text_at("message") == message
}

test "a refusal names the hold that's too high or too close, or that the line repeats" {
  with_sample((ann, sample) => {
    expect_badly_set(
      enter_route(ann, one_hold_at(20, 741)),
      "out_of_bounds",
      "holds[0] is too near the ground or the top",
    )

    (low, near, clear) = (jug_at(300), jug_at(329), jug_at(330))
    crowded = client.Route { ..sample, holds: [low, near], line: [low.spot()] }
    expect_badly_set(enter_route(ann, crowded), "too_close", "holds[1] is under 30 cm from another")
    spaced = client.Route { ..crowded, holds: [low, clear] }
    expect enter_route(ann, spaced).status() == 200

    looped = client.Route { ..spaced, line: [low.spot(), clear.spot(), low.spot()] }
    expect_badly_set(enter_route(ann, looped), "bad_line", "line[2] is already in the line")
  })
}

test "a chip can be placed, but it can't be in the line, and nobody can place ground" {
  with_server(() => {
    ann = sign_up("ann")
    expect enter_route(ann, with_other_kinds(one_hold_at(80, 170))).text_at("holds.0.kind")
      == "chip"
    for (kind, code) in [("chip", "bad_line"), ("ground", "not_in_kit")] {
      refusal = enter_route(ann, with_kinds(one_hold_at(80, 170), _ => kind))
      expect refusal.status() == 422 and refusal.text_at("error") == code
    }

    expect ann.get("/routes").text_at("routes.0.holds.0.kind") == "chip"
  })
}
