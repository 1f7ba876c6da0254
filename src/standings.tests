// These tests run the real server, and check each week's standings.
import json
import random
import server/scenarios { TestClient, day, hour, kill, power_loss, start, wait }
import ./client
import ./cliff
import ./scene_routes { one_hold_at, sample_named, whole_kit }
import ./scenes {
  enter, enter_route, log_in, sign_up, standing, standings_for, wait_for_report, with_server,
  with_short_nights,
}

with scenarios

test "the standings rank each setter's best route of the week" {
  with_short_nights(() => {
    (ann, bo, cy) = (sign_up("ann"), sign_up("bo"), sign_up("cy"))
    _ = enter_route(cy, one_hold_at(80, 170))
    _ = enter_route(bo, one_hold_at(80, 170))
    first = wait_for_report(ann, enter(ann, sample_named("First")))
    (grade, points) = (first.int_at("grade"), first.int_at("points"))
    expect points > 0

    // Ann does worse and then as well as before, and Bo catches up with her.
    _ = enter_route(ann, one_hold_at(80, 170))
    _ = wait_for_report(bo, enter(bo, sample_named("Better")))
    _ = wait_for_report(ann, enter(ann, sample_named("Again")))
    expect standings_for(cy) == [
      standing(1, "ann", "First", grade, points),
      standing(1, "bo", "Better", grade, points),
      standing(3, "cy", "Arete"),
    ]

    next = cy.get("/weeks/current/standings?limit=2").text_at("next")
    expect standings_for(cy, from: next) == [standing(3, "cy", "Arete")]

    as_it_ended = cy.get("/weeks/current/standings").body
    wait(7 * day)
    expect standings_for(log_in("cy")).is_empty()
    expect log_in("cy").get("/weeks/2027-03-01/standings").body == as_it_ended
  })
}

// A route that has been climbed, with its report as it was first sent.
data Result { setter: Text, week: Text, night: Int, path: Text, report: client.Report }

// `results` are in the order of their nights.
fn plain_standings(results: [Result], week: Str) -> List<client.Standing> {
  var best = List<Result>()
  for result in results.filter(it => it.week == week).sorted_by(it => -it.report.points) {
    if not best.any(it => it.setter == result.setter) { best.push(result) }
  }

  best.map(it => client.Standing {
    rank: 1 + best.count(other => other.report.points > it.report.points),
    setter: it.setter,
    route: it.report.route,
    grade: it.report.grade,
    points: it.report.points,
  })
}

// Each setter enters up to two routes. Returns the last that each sent, with its path.
fn enter_for_tonight(
  setters: [Text],
  night: Int,
  edit rng: random.Rng,
) -> Map<Text, (Text, client.Route)> {
  var entered = Map<Text, (Text, client.Route)>()
  for name in setters {
    for try_number in 0..rng.below(3) {
      seed = rng.below(3)  // With so few routes, setters often tie.
      route = client.Route { ..whole_kit(seed), name: "{name} {night}.{try_number}" }
      entered[name] = (enter(log_in(name), route), route)
    }
  }

  entered
}

// The spec doesn't order those who tie on the same night, so that's left open.
fn expect_standings(reader: TestClient, results: [Result], week: Str) {
  rows = standings_for(reader, week)
  expect rows.sorted_by(it => it.setter)
    == plain_standings(results, week).sorted_by(it => it.setter)
  night_of = Map.of(results, it => (it.report.route, it.night))
  expect rows.map(it => (it.rank, night_of[it.route])).is_sorted()
}

test "from Friday to Tuesday, reports and standings agree with a plain list" {
  set_time_limit(5m)
  var rng = random.new(each(0..6))
  with_server(() => {
    var setters: List<Text> = ["ann", "bo", "cy"], results = List<Result>()
    for name in setters { _ = sign_up(name) }
    wait(4 * day)
    for night in 0..5 {
      entered = enter_for_tonight(setters, night, edit rng)
      wait(15 * hour - 1m)
      if rng.below(2) == 0 { power_loss() } else { kill() }
      wait(rng.below(2) * hour)  // It's back just before nightfall, or else well after.
      start([])

      week = if night < 3 { "2027-03-01" } else { "2027-03-08" }
      for name, (path, route) in entered {
        setter = log_in(name)
        _ = wait_for_report(setter, path)
        report = client.audit(setter, path, route).report
        results.push(Result { setter: name, week, night, path, report })
      }

      if night == 3 {
        leaver = setters.remove(rng.below(3))
        expect log_in(leaver).delete("/me").status() == 204
        results.retain(it => it.setter != leaver)
      }

      wait(cliff.next_nightfall(Clock.now() - 2h, 86_400) + 9h - Clock.now())
      expect_standings(log_in(setters[0]), results, week)
    }

    expect_standings(log_in(setters[0]), results, "2027-03-01")
    for it in results {
      expect json.decode<client.Report>(log_in(it.setter).get("{it.path}/report").body) == it.report
    }
  })
}
