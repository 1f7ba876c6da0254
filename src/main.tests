// These tests run the real server on a simulated network, disk and clock.
import json
import random
import server/access_test { Customer }
import server/request_search
import server/scenarios { TestClient, anonymous, day, hour, kill, power_loss, start, wait }
import server/two_worlds
import ./client
import ./scene_routes { one_hold_at, sample_named, whole_kit, with_other_kinds }
import ./scenes {
  ask_for, enter, enter_route, log_in, nightfall_of, path_of, refusal_of, sign_up, standing,
  standings_for, wait_for_report, with_sample, with_server, with_short_nights,
}

test "a list takes a limit of 1 to 200, and starts again if it can't read `from`" with scenarios {
  with_sample((ann, sample) => {
    path = enter(ann, sample)
    restarted = ann.get("/routes?from=nonsense")
    expect restarted.status() == 200 and "/routes/{restarted.text_at("routes.0.id")}" == path
    for list in ["/routes", "/weeks/current/standings"] {
      expect ann.get("{list}?limit=200").status() == 200
      for limit in [0, 201] {
        expect refusal_of(ann.get("{list}?limit={limit}")) == "400 bad_request"
      }
    }
  })
}

test "the standings rank each setter's best route of the week" with scenarios {
  with_short_nights(() => {
    (ann, bo, cy) = (sign_up("ann"), sign_up("bo"), sign_up("cy"))
    _ = enter_route(cy, one_hold_at(80, 170))
    _ = enter_route(bo, one_hold_at(80, 170))
    first = wait_for_report(ann, enter(ann, sample_named("First")))
    (grade, points) = (first.int_at("grade"), first.int_at("points"))
    expect points > 0

    // Ann does worse and then as well as before, and Bo catches up with her.
    _ = enter_route(ann, one_hold_at(80, 170))
    _ = wait_for_report(bo, enter(bo, sample_named("Better")))
    _ = wait_for_report(ann, enter(ann, sample_named("Again")))
    expect standings_for(cy) == [
      standing(1, "ann", "First", grade, points),
      standing(1, "bo", "Better", grade, points),
      standing(3, "cy", "Arete"),
    ]

    next = cy.get("/weeks/current/standings?limit=2").text_at("next")
    expect standings_for(cy, from: next) == [standing(3, "cy", "Arete")]

    as_it_ended = cy.get("/weeks/current/standings").body
    wait(7 * day)
    expect standings_for(log_in("cy")).is_empty()
    expect log_in("cy").get("/weeks/2027-03-01/standings").body == as_it_ended
  })
}

// A route that has been climbed, with its report as it was first sent.
data Result { setter: Text, week: Text, night: Int, path: Text, report: client.Report }

// `results` are in the order of their nights.
fn plain_standings(results: [Result], week: Str) -> List<client.Standing> {
  var best = List<Result>()
  for result in results.filter(it => it.week == week).sorted_by(it => -it.report.points) {
    if not best.any(it => it.setter == result.setter) { best.push(result) }
  }

  best.map(it => client.Standing {
    rank: 1 + best.count(other => other.report.points > it.report.points),
    setter: it.setter,
    route: it.report.route,
    grade: it.report.grade,
    points: it.report.points,
  })
}

// Each setter enters up to two routes. Returns the last that each sent, with its path.
fn enter_for_tonight(
  setters: [Text],
  night: Int,
  edit rng: random.Rng,
) -> Map<Text, (Text, client.Route)> {
  var entered = Map<Text, (Text, client.Route)>()
  for name in setters {
    for try_number in 0..rng.below(3) {
      seed = rng.below(3)  // With so few routes, setters often tie.
      route = client.Route { ..whole_kit(seed), name: "{name} {night}.{try_number}" }
      entered[name] = (enter(log_in(name), route), route)
    }
  }

  entered
}

test "from Friday to Tuesday, reports and standings agree with a plain list" with scenarios {
  set_time_limit(5m)
  var rng = random.new(each(0..6))
  with_server(() => {
    var setters: List<Text> = ["ann", "bo", "cy"], results = List<Result>()
    for name in setters { _ = sign_up(name) }
    wait(4 * day)
    for night in 0..5 {
      entered = enter_for_tonight(setters, night, edit rng)
      wait(15 * hour - 1m)
      if rng.below(2) == 0 { power_loss() } else { kill() }
      wait(rng.below(2) * hour)  // It's back just before nightfall, or else well after.
      start([])

      week = if night < 3 { "2027-03-01" } else { "2027-03-08" }
      for name, (path, route) in entered {
        setter = log_in(name)
        _ = wait_for_report(setter, path)
        report = client.audit(setter, path, route).report
        results.push(Result { setter: name, week, night, path, report })
      }

      if night == 3 {
        leaver = setters.remove(rng.below(3))
        expect log_in(leaver).delete("/me").status() == 204
        results.retain(it => it.setter != leaver)
      }

      wait(cliff.next_nightfall(Clock.now() - 2h, 86_400) + 9h - Clock.now())
      expect_standings(log_in(setters[0]), results, week)
    }

    expect_standings(log_in(setters[0]), results, "2027-03-01")
    for it in results {
      expect json.decode<client.Report>(log_in(it.setter).get("{it.path}/report").body) == it.report
    }
  })
}

// The spec doesn't order those who tie on the same night, so that's left open.
fn expect_standings(reader: TestClient, results: [Result], week: Str) {
  rows = standings_for(reader, week)
  expect rows.sorted_by(it => it.setter)
    == plain_standings(results, week).sorted_by(it => it.setter)
  night_of = Map.of(results, it => (it.report.route, it.night))
  expect rows.map(it => (it.rank, night_of[it.route])).is_sorted()
}

test "a setter who leaves as night falls is gone from the standings" with scenarios {
  with_short_nights(() => {
    (ann, bo) = (sign_up("ann"), sign_up("bo"))
    _ = wait_for_report(ann, enter(ann, sample_named("Arete")))
    waiting = enter(ann, one_hold_at(80, 170))
    path = enter(bo, one_hold_at(80, 170))
    wait(nightfall_of(ann, waiting) - Clock.now())
    expect simulate(only: [], () => ann.delete("/me").status()) == 204
    _ = wait_for_report(bo, path)
    wait(60s)
    expect standings_for(bo) == [standing(1, "bo", "Arete")]
  })
}

test "whoever takes a leaver's name gets nothing from the route that was waiting" with scenarios {
  with_short_nights(() => {
    leaver = sign_up("ann")
    path = enter(leaver, sample_named("Arete"))
    expect leaver.delete("/me").status() == 204
    ann = sign_up("ann")
    wait(2m)
    expect ann.get(path).status() == 404 and ann.get("/routes").int_at("routes.size") == 0
    expect standings_for(ann).is_empty()
  })
}

// The next tests find each handler by themselves, starting from this setter.
fn set_up_setter(name: Str) -> Customer {
  (owner, spare) = (sign_up(name), log_in(name))
  path = enter(owner, with_other_kinds(one_hold_at(80, 170, name)))
  expect ask_for(owner, path, "pia").status() == 201
  wait(60s)
  _ = wait_for_report(owner, path)
  expect owner.get("{path}/climbs/pia").status() == 200
  expect owner.delete(enter(owner, sample_named(name))).status() == 204
  waiting = enter(owner, one_hold_at(80, 170, name))
  expect ask_for(owner, waiting, "pia").status() == 201
  Customer { people: [owner], leavers: [(spare, spare.new_request("POST", "/logout", ""))] }
}

test "no setter can see or change another's data" with scenarios {
  set_time_limit(5m)
  access_test.run(with_short_nights, set_up_setter, [:shared("/weeks/*"), :shared("/climbers")])
}

test "a rival can't tell that a route is waiting for the night" with scenarios {
  set_time_limit(5m)
  two_worlds.run(with_server, worlds => {
    (ann, bo) = (sign_up("ann"), sign_up("bo"))
    _ = worlds.secretly(
      owner: ann,
      outsiders: [bo, anonymous()],
      () => enter_route(ann, one_hold_at(80, 170, "Secret")),
    )

    // A hold where Ann has one isn't refused as too close.
    expect enter_route(bo, one_hold_at(80, 170)).status() == 200
    worlds.also_get(["/routes?limit=1", "/weeks/current/standings"])
  })
}

test "a rival can't tell that a route has been forerun" with scenarios {
  set_time_limit(5m)
  two_worlds.run(with_server, worlds => {
    (ann, bo) = (sign_up("ann"), sign_up("bo"))
    paths = [ann, bo].map(setter => enter(setter, one_hold_at(80, 170)))

    _ = worlds.secretly(
      owner: ann,
      outsiders: [bo, anonymous()],
      () => ask_for(ann, paths[0], "pia"),
    )

    expect paths.map(path => ask_for(bo, path, "pia").status()) == [404, 201]
    worlds.also_get(paths.map(it => "{it}/foreruns") + ["/weeks/current/standings"])
  })
}

// The two routes have the same name, grade and points, which is all that the standings show.
test "a rival can't tell where a climbed route's holds are" with scenarios {
  set_time_limit(5m)
  two_worlds.run(with_short_nights, worlds => {
    (ann, bo) = (sign_up("ann"), sign_up("bo"))
    entered = worlds.secretly_either(
      owner: ann,
      outsiders: [bo, anonymous()],
      () => enter_route(ann, one_hold_at(80, 170)),
      () => enter_route(ann, with_other_kinds(one_hold_at(80, 180))),
    )

    own = enter(bo, one_hold_at(80, 170))
    wait(2m)
    expect standings_for(bo).size == 2
    path = path_of(entered)
    expect [path, own].map(it => bo.delete(it).status()) == [404, 409]
    worlds.also_get(["{path}/climbs/pia", "{own}/climbs/pia", "/weeks/current/standings?limit=1"])
  })
}

// This fails if a generated request breaks a rule in state.stet, causes a panic or gets a 500.
test "no sequence of requests breaks a rule" (seed: request_search.Seed) with scenarios {
  set_time_limit(5m)
  request_search.run(with_short_nights, seed, set_up_setter)
}
