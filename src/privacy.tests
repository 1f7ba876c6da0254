// These tests run the real server twice, once with a setter's secret, and expect a rival to see no
// difference. The access test, which tries each handler as a rival, is in main.tests.
import server/scenarios { anonymous, wait }
import server/two_worlds
import ./scene_routes { one_hold_at, with_other_kinds }
import ./scenes {
  ask_for, enter, enter_route, path_of, sign_up, standings_for, with_server, with_short_nights,
}

with scenarios

test "a rival can't tell that a route is waiting for the night" {
  set_time_limit(5m)
  two_worlds.run(with_server, worlds => {
    (ann, bo) = (sign_up("ann"), sign_up("bo"))
    _ = worlds.secretly(
      owner: ann,
      outsiders: [bo, anonymous()],
      () => enter_route(ann, one_hold_at(80, 170, "Secret")),
    )

    // A hold where Ann has one isn't refused as too close.
    expect enter_route(bo, one_hold_at(80, 170)).status() == 200
    worlds.also_get(["/routes?limit=1", "/weeks/current/standings"])
  })
}

test "a rival can't tell that a route has been forerun" {
  set_time_limit(5m)
  two_worlds.run(with_server, worlds => {
    (ann, bo) = (sign_up("ann"), sign_up("bo"))
    paths = [ann, bo].map(setter => enter(setter, one_hold_at(80, 170)))

    _ = worlds.secretly(
      owner: ann,
      outsiders: [bo, anonymous()],
      () => ask_for(ann, paths[0], "pia"),
    )

    expect paths.map(path => ask_for(bo, path, "pia").status()) == [404, 201]
    worlds.also_get(paths.map(it => "{it}/foreruns") + ["/weeks/current/standings"])
  })
}

// The two routes have the same name, grade and points, which is all that the standings show.
test "a rival can't tell where a climbed route's holds are" {
  set_time_limit(5m)
  two_worlds.run(with_short_nights, worlds => {
    (ann, bo) = (sign_up("ann"), sign_up("bo"))
    entered = worlds.secretly_either(
      owner: ann,
      outsiders: [bo, anonymous()],
      () => enter_route(ann, one_hold_at(80, 170)),
      () => enter_route(ann, with_other_kinds(one_hold_at(80, 180))),
    )

    own = enter(bo, one_hold_at(80, 170))
    wait(2m)
    expect standings_for(bo).size == 2
    path = path_of(entered)
    expect [path, own].map(it => bo.delete(it).status()) == [404, 409]
    worlds.also_get(["{path}/climbs/pia", "{own}/climbs/pia", "/weeks/current/standings?limit=1"])
  })
}
