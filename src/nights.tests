// These tests run the real server through a night, and see that each route is climbed.
import server/scenarios { day, hour, kill, move_clock, start, wait }
import ./scene_routes { one_hold_at, sample_named }
import ./scenes {
  enter, enter_route, log_in, path_of, sign_up, wait_for_report, with_server, with_short_nights,
}

with scenarios

test "overnight, the climbers go up a route and its setter gets their report" {
  with_server(() => {
    ann = sign_up("ann")
    path = enter(ann, sample_named("Arete"))
    wait(14 * hour)
    expect ann.get(path).text_at("status") == "waiting"
    expect ann.get("{path}/report").text_at("error") == "not_climbed_yet"

    wait(hour)
    report = wait_for_report(ann, path)
    expect report.int_at("ascents.size") == 5 and report.int_at("retreats.size") == 0
    expect [0, 1, 2, 3, 4].map(i => report.int_at("ascents.{i}.grade")).min()
      == report.int_at("grade")
    expect ann.get(path).int_at("grade") == report.int_at("grade")
    expect report.int_at("ascents.4.hardest_move.strain") / 5 + 1
      == report.int_at("ascents.4.grade")
    expect report.int_at("ascents.4.shortcuts.size") > 0
    expect sign_up("bo").get("{path}/report").status() == 404
  })
}

test "a night that the server misses is made up, on that week's face" {
  with_server(() => {
    ann = sign_up("ann")
    path = enter(ann, sample_named("Arete"))
    kill()
    wait(8 * day)
    start([])
    expect wait_for_report(log_in("ann"), path).int_at("ascents.size") == 5
  })
}

test "a climbed route can't be replaced by setting the clock back" {
  with_server(() => {
    ann = sign_up("ann")
    path = enter(ann, sample_named("Arete"))
    wait(15 * hour)
    report = wait_for_report(ann, path)
    move_clock(-2h)
    expect enter_route(ann, one_hold_at(80, 170)).text_at("error") == "too_late"
    expect ann.get("{path}/report").body == report.body
  })
}

// This runs many times, with a crash, a power loss or a bad disk at each write in turn.
test "whatever fails overnight, an acknowledged route gets its report" {
  set_time_limit(5m)
  with_short_nights(() => {
    ann = sign_up("ann")
    entered = simulate(() => {
      reply = enter_route(ann, one_hold_at(80, 170))
      wait(70s)
      reply
    })

    if entered.end is :status(200) {
      report = wait_for_report(ann, path_of(entered))
      expect report.json_at("grade") == "null" and report.int_at("retreats.size") == 5
    }
  })
}
