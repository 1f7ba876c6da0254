// These tests run the real server, and check each forerun with a setter's own client.
import time
import server/scenarios { Reply, TestClient, move_clock }
import ./client
import ./scenes { enter_route, sample_named, sign_up, wait_for_report, with_server }

with scenarios

// Runs a scene in the week of 2027-01-04, an hour before a nightfall.
fn with_sample(scenario: fn(TestClient, client.Route)) {
  with_server(() => {
    move_clock((time.parse("2027-01-05T23:00:00Z") else panic("that's a time")) - Clock.now())
    scenario(sign_up("ann"), sample_named("The ladder"))
  })
}

// Returns the path of the route.
fn enter(setter: TestClient, route: client.Route) -> Text {
  "/routes/{enter_route(setter, route).text_at("id")}"
}

fn ask_for(setter: TestClient, path: Str, climber: Str) -> Reply {
  setter.post("{path}/foreruns", json.object().put("climber", climber).finish())
}

fn audited(setter: TestClient, path: Str, route: client.Route, climber: Str) -> client.Forerun {
  reply = ask_for(setter, path, climber)
  expect reply.status() == 201 and reply.text_at("climber.name") == climber
  client.audit_forerun(setter, route, reply.body)
}

// The greatest strain of her moves, and their sum.
fn strains(made: client.Forerun) -> (Int?, Int) {
  (made.moves.map(it => it.strain).max(), made.moves.sum(it => it.strain))
}

fn listed(setter: TestClient, path: Str) -> List<client.Forerun> {
  json.decode_strict<List<client.Forerun>>(setter.get("{path}/foreruns").json_at("foreruns"))
}

fn left(setter: TestClient, path: Str) -> Int { setter.get("{path}/foreruns").int_at("left") }

fn next_morning(setter: TestClient, path: Str) -> Reply {
  scenarios.wait(1h)
  wait_for_report(setter, path)
}

fn with_kinds(route: client.Route, kind: fn(client.Hold) -> Text) -> client.Route {
  client.Route { ..route, holds: route.holds.map(it => client.Hold { ..it, kind: kind(it) }) }
}

fn spot(x: Int, y: Int) -> client.Spot { client.Spot { x, y } }

test "a setter's foreruns are listed, and the report says what the shortcuts saved" {
  with_sample((ann, sample) => {
    path = enter(ann, sample)
    noor = audited(ann, path, sample, "noor")
    expect noor.number == 1 and noor.grade == 4 and strains(noor) == (18, 667)
    taken = noor.moves.filter(it => it.limb.ends_with("hand")).map(it => it.to.spot())
    expect sample.line.size == 15 and Set.of(taken).keys() == sample.line + [spot(150, 770)]

    imani = audited(ann, path, sample, "imani")
    expect imani.number == 2 and imani.grade == 5 and strains(imani) == (21, 531)
    expect listed(ann, path) == [noor, imani] and left(ann, path) == 1
    for field in ["next_hold", "stopped_by"] {
      expect ann.get("{path}/foreruns").json_at("foreruns.0.{field}") == "null"
    }

    report = next_morning(ann, path)
    expect ["grade", "line_grade", "points"].map(it => report.int_at(it)) == [4, 4, 83]
    expect report.text_at("ascents.3.climber") == "imani"
    expect report.int_at("ascents.3.hardest_move.strain") == 20
    expect report.int_at("ascents.3.line_strain") == 21
    expect listed(ann, path) == [noor, imani] and left(ann, path) == 0
  })
}

test "a crux that the night's climbers skip still shows in the line's grade" {
  with_sample((ann, sample) => {
    route = with_kinds(sample, it => if it.spot() == spot(210, 410) { "crimp" } else { it.kind })
    path = enter(ann, route)
    solveig = audited(ann, path, route, "solveig")
    expect solveig.grade == 6 and strains(solveig).0 == 26

    report = json.decode<client.Report>(next_morning(ann, path).body)
    expect report.grade == 4 and report.line_grade == 6 and report.points == 72
    expect report.ascents.map(it => it.climber) == ["pia", "noor", "greta", "imani", "solveig"]
    expect report.ascents.map(it => it.hardest_move.strain) == [28, 24, 21, 20, 19]
    expect report.ascents.filter_map(it => it.line_strain) == [28, 25, 27, 28, 26]
  })
}

test "a forerun says where a climber wasn't strong enough" {
  with_sample((ann, sample) => {
    route = with_kinds(sample, it => if it.kind == "jug" { "sloper" } else { it.kind })
    path = enter(ann, route)
    solveig = audited(ann, path, route, "solveig")
    expect not solveig.is_ascent and strains(solveig) == (37, 328)
    expect solveig.next_hold == spot(200, 450) and solveig.stopped_by == "strength"
    for field in ["grade", "hardest_move"] {
      expect ann.get("{path}/foreruns").json_at("foreruns.0.{field}") == "null"
    }
  })
}

test "a line that tires everyone out has no grade, though the route has one" {
  with_sample((ann, sample) => {
    route = with_kinds(sample, _ => "edge")
    path = enter(ann, route)
    noor = audited(ann, path, route, "noor")
    expect route.holds.size == 17 and strains(noor) == (35, 885)
    expect noor.next_hold == spot(150, 730) and noor.stopped_by == "stamina"

    report = next_morning(ann, path)
    expect report.int_at("grade") == 8 and report.int_at("points") == 215
    expect report.int_at("ascents.size") == 1 and report.text_at("ascents.0.climber") == "noor"
    expect ["line_grade", "ascents.0.line_strain"].all(it => report.json_at(it) == "null")
  })
}

test "a forerun keeps the route that it was made on, when that's replaced" {
  with_sample((ann, sample) => {
    reversed = client.Route { ..sample, name: "Downhill", line: sample.line.reversed() }
    path = enter(ann, reversed)
    first = audited(ann, path, reversed, "pia")
    expect first.moves.is_empty()
    expect first.next_hold == spot(150, 730) and first.stopped_by == "reach"

    short = client.Route { ..sample, line: sample.line[..3] }
    expect enter(ann, short) == path
    second = audited(ann, path, short, "pia")
    expect second.number == 2 and strains(second) == (21, 122)
    expect second.next_hold == spot(150, 770) and second.stopped_by == "reach"

    _ = enter(ann, with_kinds(sample, _ => "edge"))
    expect listed(ann, path) == [first, second] and left(ann, path) == 1
  })
}
