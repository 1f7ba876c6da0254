// These tests run the real server, and check each forerun with a setter's own client.
import tasks
import server/scenarios { Reply, TestClient, anonymous, kill, move_clock, start }
import ./client
import ./scene_routes { low_route, sample_named, slopers, whole_kit, with_kinds }
import ./scenes {
  ask_for, enter, left, log_in, next_morning, nightfall_of, refusal_of, set_clock, sign_up,
  standings_for, wait_for_report, with_sample,
}

with scenarios

fn audited(setter: TestClient, path: Str, route: client.Route, climber: Str) -> client.Forerun {
  reply = ask_for(setter, path, climber)
  expect reply.status() == 201 and reply.text_at("climber.name") == climber
  client.audit_forerun(setter, route, reply.body)
}

// The greatest strain of her moves, and their sum.
fn strains(made: client.Forerun) -> (Int?, Int) {
  (made.moves.map(it => it.strain).max(), made.moves.sum(it => it.strain))
}

fn listed(setter: TestClient, path: Str) -> List<client.Forerun> {
  json.decode_strict<List<client.Forerun>>(setter.get("{path}/foreruns").json_at("foreruns"))
}

fn spot(x: Int, y: Int) -> client.Spot { client.Spot { x, y } }

test "a setter's foreruns are listed, and the report says what the shortcuts saved" {
  with_sample((ann, sample) => {
    path = enter(ann, sample)
    noor = audited(ann, path, sample, "noor")
    expect noor.number == 1 and noor.grade == 4 and strains(noor) == (18, 667)
    taken = noor.moves.filter(it => it.limb.ends_with("hand")).map(it => it.to.spot())
    expect sample.line.size == 15 and Set.of(taken).keys() == sample.line + [spot(150, 770)]

    imani = audited(ann, path, sample, "imani")
    expect imani.number == 2 and imani.grade == 5 and strains(imani) == (21, 531)
    expect listed(ann, path) == [noor, imani] and left(ann, path) == 1
    for field in ["next_hold", "stopped_by"] {
      expect ann.get("{path}/foreruns").json_at("foreruns.0.{field}") == "null"
    }

    report = next_morning(ann, path)
    expect ["grade", "line_grade", "points"].map(it => report.int_at(it)) == [4, 4, 83]
    expect report.text_at("ascents.3.climber") == "imani"
    expect report.int_at("ascents.3.hardest_move.strain") == 20
    expect report.int_at("ascents.3.line_strain") == 21
    expect listed(ann, path) == [noor, imani] and left(ann, path) == 0
  })
}

test "a crux that the night's climbers skip still shows in the line's grade" {
  with_sample((ann, sample) => {
    route = with_kinds(sample, it => if it.spot() == spot(210, 410) { "crimp" } else { it.kind })
    path = enter(ann, route)
    solveig = audited(ann, path, route, "solveig")
    expect solveig.grade == 6 and strains(solveig).0 == 26

    report = json.decode<client.Report>(next_morning(ann, path).body)
    expect report.grade == 4 and report.line_grade == 6 and report.points == 72
    expect report.ascents.map(it => it.climber) == ["pia", "noor", "greta", "imani", "solveig"]
    expect report.ascents.map(it => it.hardest_move.strain) == [28, 24, 21, 20, 19]
    expect report.ascents.filter_map(it => it.line_strain) == [28, 25, 27, 28, 26]
  })
}

test "a forerun says where a climber wasn't strong enough" {
  with_sample((ann, sample) => {
    route = slopers(sample)
    path = enter(ann, route)
    solveig = audited(ann, path, route, "solveig")
    expect not solveig.is_ascent and strains(solveig) == (37, 328)
    expect solveig.next_hold == spot(200, 450) and solveig.stopped_by == "strength"
    for field in ["grade", "hardest_move"] {
      expect ann.get("{path}/foreruns").json_at("foreruns.0.{field}") == "null"
    }
  })
}

test "a line that tires everyone out has no grade, though the route has one" {
  with_sample((ann, sample) => {
    route = with_kinds(sample, _ => "edge")
    path = enter(ann, route)
    noor = audited(ann, path, route, "noor")
    expect route.holds.size == 17 and strains(noor) == (35, 885)
    expect noor.next_hold == spot(150, 730) and noor.stopped_by == "stamina"

    report = next_morning(ann, path)
    expect report.int_at("grade") == 8 and report.int_at("points") == 215
    expect report.int_at("ascents.size") == 1 and report.text_at("ascents.0.climber") == "noor"
    expect ["line_grade", "ascents.0.line_strain"].all(it => report.json_at(it) == "null")
  })
}

test "a forerun keeps the route that it was made on, when that's replaced" {
  with_sample((ann, sample) => {
    reversed = client.Route { ..sample, name: "Downhill", line: sample.line.reversed() }
    path = enter(ann, reversed)
    first = audited(ann, path, reversed, "pia")
    expect first.moves.is_empty()
    expect first.next_hold == spot(150, 730) and first.stopped_by == "reach"

    short = client.Route { ..sample, line: sample.line[..3] }
    expect enter(ann, short) == path
    second = audited(ann, path, short, "pia")
    expect second.number == 2 and strains(second) == (21, 122)
    expect second.next_hold == spot(150, 770) and second.stopped_by == "reach"

    _ = enter(ann, with_kinds(sample, _ => "edge"))
    expect listed(ann, path) == [first, second] and left(ann, path) == 1
  })
}

fn use_all(setter: TestClient, path: Str) {
  for number in 1..=3 {
    expect ask_for(setter, path, "greta").int_at("number") == number
  }
}

test "a setter gets three foreruns for a night, and none back for a new route or a restart" {
  with_sample((ann, sample) => {
    path = enter(ann, sample)
    expect refusal_of(ask_for(ann, path, "bob")) == "400 bad_request" and left(ann, path) == 3

    (made, refused) = ask_at_once(ann, path, 10)
    expect made.map(it => it.int_at("number")) == [1, 2, 3]
    expect refused == List.filled(7, Text("409 no_foreruns_left"))
    first_list = ann.get("{path}/foreruns").body
    expect first_list == "\{\"foreruns\":[{made.map(it => it.body).join(",")}],\"left\":0}"

    _ = enter(ann, with_kinds(sample, _ => "edge"))
    kill()
    start([])
    expect ann.get("{path}/foreruns").body == first_list
    expect refusal_of(ask_for(ann, path, "pia")) == "409 no_foreruns_left"

    _ = next_morning(ann, path)
    expect refusal_of(ask_for(ann, path, "pia")) == "409 too_late"
    expect left(ann, enter(ann, sample)) == 3
  })
}

// Returns the foreruns that were made, in the order of their numbers, and the refusals.
fn ask_at_once(setter: TestClient, path: Str, count: Size) -> (List<Reply>, List<Text>) {
  replies = tasks.map_index(count, _ => ask_for(setter, path, "noor"))
  made = replies.filter(it => it.status() == 201).sorted_by(it => it.int_at("number"))
  (made, replies.filter(it => it.status() != 201).map(it => refusal_of(it)))
}

test "in whatever order requests and a new route arrive, three foreruns are made and kept" {
  set_time_limit(5m)
  with_sample((ann, sample) => {
    (first, second) = (low_route(sample), low_route(with_kinds(sample, _ => "edge"), 3))
    path = enter(ann, first)
    ((made, refused), _) = simulate(only: [], () => {
      tasks.all(() => ask_at_once(ann, path, 5), () => enter(ann, second))
    })

    expect made.map(it => it.int_at("number")) == [1, 2, 3]
    expect refused == List.filled(2, Text("409 no_foreruns_left"))
    expect listed(ann, path) == made.map(reply => {
      route = if reply.int_at("line.size") == 2 { first } else { second }
      client.audit_forerun(ann, route, reply.body)
    })

    expect json.decode<client.Route>(ann.get(path).body) == second
  })
}

// This runs many times, with a crash, a power loss or a bad disk at each write in turn.
test "whatever fails, an acknowledged forerun is kept, and no fourth is made" {
  set_time_limit(5m)
  with_sample((ann, sample) => {
    path = enter(ann, low_route(sample))
    replies = simulate(() => List.filled_by(4, _ => ask_for(ann, path, "pia")))
    list = ann.get("{path}/foreruns")
    expect list.int_at("left") >= 0 and list.int_at("left") + list.int_at("foreruns.size") == 3
    for reply in replies.filter(it => it.end is :status(201)) {
      expect list.json_at("foreruns.{reply.int_at("number") - 1}") == reply.body
    }
  })
}

test "a repeat under an idempotency key gets the first reply, even for the last forerun" {
  with_sample((ann, sample) => {
    path = enter(ann, low_route(sample))
    for number in 1..=3 {
      keyed = ann.with_header("idempotency-key", "forerun-{number}")
      first = ask_for(keyed, path, "pia")
      expect first.int_at("number") == number and ask_for(keyed, path, "pia").body == first.body
    }
  })
}

test "from nightfall no forerun is left, even if the clock is set back" {
  with_sample((ann, sample) => {
    path = enter(ann, low_route(sample))
    nightfall = nightfall_of(ann, path)
    set_clock(nightfall - 1s)
    expect ask_for(ann, path, "pia").status() == 201 and left(ann, path) == 2

    set_clock(nightfall)
    expect refusal_of(ask_for(ann, path, "pia")) == "409 too_late" and left(ann, path) == 0
    expect left(ann, enter(ann, low_route(sample))) == 3

    _ = wait_for_report(ann, path)
    move_clock(-30m)
    expect refusal_of(ask_for(ann, path, "pia")) == "409 too_late" and left(ann, path) == 0
  })
}

test "a body that can't be read is refused first, and uses no forerun" {
  with_sample((ann, sample) => {
    (path, bo) = (enter(ann, sample), sign_up("bo"))
    unreadable = [
      "",
      "noor",
      "\{}",
      `{"climber": 1}`,
      `{"name": "noor"}`,
      `{"climber": "pia", "x": 1}`,
    ]
    unknown = [`{"climber": "Noor"}`, `{"climber": ""}`]
    for body in unreadable[..] + unknown {
      for (setter, target) in [(ann, path), (bo, path), (ann, "/routes/none")] {
        expect refusal_of(setter.post("{target}/foreruns", body)) == "400 bad_request"
      }
    }

    expect left(ann, path) == 3
  })
}

test "a rival can't forerun a route or see its foreruns, and has three of their own" {
  with_sample((ann, sample) => {
    (path, bo) = (enter(ann, sample), sign_up("bo"))
    for (stranger, status) in [(bo, 404), (anonymous(), 401)] {
      expect ask_for(stranger, path, "noor").status() == status
      expect stranger.get("{path}/foreruns").status() == status
    }

    expect left(ann, path) == 3
    use_all(ann, path)
    expect ask_for(bo, path, "noor").status() == 404
    own = enter(bo, sample)
    expect listed(bo, own).is_empty() and left(bo, own) == 3
    use_all(bo, own)
    _ = next_morning(ann, path)
    expect ask_for(bo, path, "noor").status() == 404
  })
}

test "foreruns make no difference to a route, its report or the standings" {
  with_sample((ann, sample) => {
    bo = sign_up("bo")
    (tried, untried) = (enter(ann, sample), enter(bo, sample))
    entered = ann.get(tried).body
    use_all(ann, tried)
    expect ann.get(tried).body == entered
    expect standings_for(ann).is_empty()
    expect next_morning(ann, tried).body == wait_for_report(bo, untried).body
    expect standings_for(ann).map(it => it.rank) == [1, 1]
  })
}

test "foreruns of routes with a whole kit keep to the line, and agree with the report" {
  set_time_limit(5m)
  seed = each(0..6)
  with_sample((_, _) => {
    move_clock(168h * seed)
    setter = log_in("ann")
    route = whole_kit(seed)
    ladder = client.Route { ..route, line: sample_named("The ladder").line }
    tried = if seed % 2 == 0 { route } else { ladder }
    path = enter(setter, tried)
    made = ["pia", "greta", "solveig"].map(name => audited(setter, path, tried, name))
    report = json.decode<client.Report>(next_morning(setter, path).body)
    for it in made {
      ascent = report.ascents.first_where(up => up.climber == it.climber.name)
      expect ascent?.line_strain == it.hardest_move?.strain
    }
  })
}
