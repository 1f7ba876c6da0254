// These tests run the real server, and withdraw routes from it.
import tasks
import server/scenarios { Reply, TestClient, anonymous, kill, move_clock, power_loss, start, wait }
import ./client
import ./scene_routes { low_route, slopers }
import ./scenes {
  ask_for, enter, left, next_morning, nightfall_of, refusal_of, set_clock, sign_up, standing,
  standings_for, wait_for_report, with_sample,
}

with scenarios

fn paths_of(setter: TestClient) -> List<Text> {
  list = setter.get("/routes")
  List.filled_by(list.int_at("routes.size"), i => "/routes/{list.text_at("routes.{i}.id")}")
}

const unknown_path = "/routes/0664a2bded93186f7a0a43f75a9734de"

// Every request that names a route.
fn ask_everything(setter: TestClient, path: Str) -> List<Reply> {
  pages = ["", "/report", "/climbs/pia", "/picture", "/foreruns"]
  pages.map(page => setter.get("{path}{page}"))
    + [ask_for(setter, path, "pia"), setter.delete(path)]
}

fn expect_unknown(setter: TestClient, path: Str) {
  replies = ask_everything(setter, path)
  expect replies.all(it => it.status() == 404)
  expect replies.map(it => it.body) == ask_everything(setter, unknown_path).map(it => it.body)
}

test "a withdrawn route is gone, and isn't climbed" {
  with_sample((ann, sample) => {
    path = enter(ann, sample)
    withdrawn = ann.delete(path)
    expect withdrawn.status() == 204 and withdrawn.body == ""
    expect paths_of(ann).is_empty()
    expect_unknown(ann, path)

    wait(2h)
    expect paths_of(ann).is_empty() and standings_for(ann).is_empty()
    expect_unknown(ann, path)
  })
}

test "a route that's entered after a withdrawal is a new one" {
  with_sample((ann, sample) => {
    first = enter(ann, client.Route { ..sample, name: "First" })
    expect ann.delete(first).status() == 204
    second = enter(ann, client.Route { ..slopers(sample), name: "Second" })
    expect second != first and paths_of(ann) == [second]

    report = next_morning(ann, second)
    expect report.int_at("grade") == 9 and report.int_at("points") == 363
    expect standings_for(ann) == [standing(1, "ann", "Second", grade: 9, points: 363)]
    expect_unknown(ann, first)
  })
}

test "a setter may withdraw and enter as often as they like" {
  with_sample((ann, sample) => {
    var paths = Set<Text>()
    for _ in 0..20 {
      path = enter(ann, sample)
      expect ann.delete(path).status() == 204
      paths.add(path)
    }

    expect paths.size == 20 and paths_of(ann).is_empty()
  })
}

test "a withdrawal leaves earlier routes, reports and standings as they were" {
  with_sample((ann, sample) => {
    climbed = enter(ann, sample)
    report = next_morning(ann, climbed)
    expect report.int_at("points") == 83
    expect ann.delete(enter(ann, slopers(sample))).status() == 204

    wait(25h)
    expect paths_of(ann) == [climbed] and ann.get("{climbed}/report").body == report.body
    expect standings_for(ann) == [standing(1, "ann", "The ladder", grade: 4, points: 83)]
  })
}

test "from the moment of nightfall it's too late to withdraw, even if the clock is set back" {
  with_sample((ann, sample) => {
    path = enter(ann, sample)
    set_clock(nightfall_of(ann, path))
    expect refusal_of(ann.delete(path)) == "409 too_late"
    expect ann.get(path).text_at("status") == "waiting"  // The climbers haven't set out yet.

    report = wait_for_report(ann, path)
    expect report.int_at("grade") == 4 and report.int_at("points") == 83
    expect refusal_of(ann.delete(path)) == "409 too_late"
    move_clock(-30m)
    expect refusal_of(ann.delete(path)) == "409 too_late"
    expect ann.get("{path}/report").body == report.body
  })
}

test "only its setter can withdraw a route" {
  with_sample((ann, sample) => {
    (path, bo) = (enter(ann, sample), sign_up("bo"))
    entered = ann.get(path)
    expect_unknown(bo, path)
    expect [path, unknown_path].all(it => anonymous().delete(it).status() == 401)
    expect ann.delete("/routes/tonight").status() == 404
    expect ann.get(path).body == entered.body and entered.text_at("status") == "waiting"

    expect next_morning(ann, path).int_at("points") == 83
    expect_unknown(bo, path)
  })
}

test "one of ten withdrawals at once succeeds, and it outlasts a restart" {
  with_sample((ann, sample) => {
    bo = sign_up("bo")
    (anns, bos) = (enter(ann, sample), enter(bo, sample))
    statuses = tasks.map_index(10, _ => ann.delete(anns).status())
    expect statuses.count(it => it == 204) == 1 and statuses.count(it => it == 404) == 9

    kill()
    wait(2h)
    start([])
    expect wait_for_report(bo, bos).int_at("points") == 83
    expect paths_of(ann).is_empty()
    expect standings_for(ann) == [standing(1, "bo", "The ladder", grade: 4, points: 83)]
  })
}

test "a withdrawn route's foreruns go with it, but still count for that night" {
  with_sample((ann, sample) => {
    (route, bo) = (low_route(sample), sign_up("bo"))
    for had in 0..3 {
      path = enter(ann, route)
      expect ann.get("{path}/foreruns").body == "\{\"foreruns\":[],\"left\":{3 - had}}"
      expect ask_for(ann, path, "pia").int_at("number") == 1 and left(ann, path) == 2 - had
      expect ann.delete(path).status() == 204
      expect_unknown(ann, path)
    }

    // Nor do they come back with a restart, or the withdrawal of a route that had none.
    expect ann.delete(enter(ann, route)).status() == 204
    kill()
    start([])
    last = enter(ann, route)
    expect refusal_of(ask_for(ann, last, "pia")) == "409 no_foreruns_left" and left(ann, last) == 0
    expect left(bo, enter(bo, route)) == 3

    _ = next_morning(ann, last)
    expect left(ann, enter(ann, route)) == 3
  })
}

test "in whatever order foreruns and a withdrawal arrive, just those that were sent count" {
  set_time_limit(5m)
  with_sample((ann, sample) => {
    path = enter(ann, low_route(sample))
    (asked, withdrawn) = simulate(only: [], () => {
      tasks.all(
        () => tasks.map_index(3, _ => ask_for(ann, path, "pia").status()),
        () => {
          _ = ask_for(ann, unknown_path, "pia")  // This gives the foreruns a head start.
          ann.delete(path).status()
        },
      )
    })

    expect withdrawn == 204 and asked.all(it => it is 201 | 404)
    expect left(ann, enter(ann, low_route(sample))) == 3 - asked.count(it => it == 201)
    expect_unknown(ann, path)
  })
}

test "a withdrawal that races the night either takes the route away or leaves it to be climbed" {
  set_time_limit(5m)
  early = each(0ms, 1ms, 20ms)
  with_sample((ann, sample) => {
    path = enter(ann, low_route(sample))
    wait(nightfall_of(ann, path) - Clock.now() - early)
    reply = simulate(only: [], () => ann.delete(path))
    wait(15m)
    if reply.status() == 204 {
      expect paths_of(ann).is_empty() and standings_for(ann).is_empty()
    } else {
      expect refusal_of(reply) == "409 too_late"
      expect standings_for(ann) == [standing(1, "ann", "The ladder")]
    }
  })
}

// This runs many times, with a crash, a power loss or a bad disk at each write in turn.
test "whatever fails, a withdrawal is whole or isn't made, and an acknowledged one is kept" {
  set_time_limit(5m)
  with_sample((ann, sample) => {
    path = enter(ann, low_route(sample))
    expect ask_for(ann, path, "pia").status() == 201
    reply = simulate(() => ann.delete(path))
    power_loss()
    start([])
    is_gone = paths_of(ann).is_empty()
    if reply.end is :status(204) { expect is_gone }
    if is_gone {
      expect_unknown(ann, path)
      next = enter(ann, client.Route { ..low_route(sample), name: "Next" })
      expect left(ann, next) == 2
      _ = next_morning(ann, next)
      expect paths_of(ann) == [next] and standings_for(ann) == [standing(1, "ann", "Next")]
    } else {
      expect ann.get("{path}/foreruns").int_at("foreruns.size") == 1 and left(ann, path) == 2
      expect next_morning(ann, path).status() == 200
    }
  })
}

test "a repeat under an idempotency key doesn't bring a withdrawn route or its foreruns back" {
  with_sample((ann, sample) => {
    route = low_route(sample)
    entering = ann.with_header("idempotency-key", "enter")
    asking = ann.with_header("idempotency-key", "ask")
    withdrawing = ann.with_header("idempotency-key", "withdraw")
    path = enter(entering, route)
    expect ask_for(asking, path, "pia").status() == 201
    expect withdrawing.delete(path).status() == 204

    expect withdrawing.delete(path).status() == 204
    expect enter(entering, route) == path and paths_of(ann).is_empty()
    again = ask_for(asking, path, "pia")
    expect again.status() == 404 and again.body == ask_for(ann, unknown_path, "pia").body
    expect not again.contains("x-partly-done") and left(ann, enter(ann, route)) == 2
  })
}

test "a withdrawal that a full disk refuses changes nothing" {
  with_sample((ann, sample) => {
    path = enter(ann, low_route(sample))
    expect ask_for(ann, path, "pia").status() == 201
    before = ann.get("{path}/foreruns").body
    scenarios.set_disk_fault(:full)
    expect ann.delete(path).status() == 507
    scenarios.set_disk_fault(:ok)
    expect ann.get("{path}/foreruns").body == before
    expect next_morning(ann, path).status() == 200
  })
}
