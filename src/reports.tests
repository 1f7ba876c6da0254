// These tests run the real server, and check its reports, replays and pictures.
import server/scenarios { TestClient, anonymous, move_clock }
import ./client { Audit }
import ./client_svg
import ./scene_routes { one_hold_at, sample_named, whole_kit }
import ./scenes {
  enter, enter_route, next_morning, path_of, refusal_of, sign_up, wait_for_report, with_sample,
  with_short_nights,
}

with scenarios

test "a route has no picture or replay until it has been climbed" {
  with_sample((ann, sample) => {
    path = enter(ann, sample)
    for page in ["picture", "climbs/pia"] {
      expect refusal_of(ann.get("{path}/{page}")) == "409 not_climbed_yet"
    }
  })
}

test "a route with no holds of its own is accepted, and everyone turns back" {
  with_sample((ann, sample) => {
    bare = client.Route { ..sample, holds: [], line: [client.Spot { x: 220, y: 40 }] }
    entered = enter_route(ann, bare)
    expect entered.status() == 200

    report = next_morning(ann, path_of(entered))
    expect ["ascents.size", "retreats.size", "points"].map(it => report.int_at(it)) == [0, 5, 0]
    expect ["grade", "line_grade"].all(it => report.json_at(it) == "null")
  })
}

test "a line that's reversed has no grade, and the route scores as it did" {
  with_sample((ann, sample) => {
    path = enter(ann, client.Route { ..sample, line: sample.line.reversed() })
    report = next_morning(ann, path)
    expect ["ascents.size", "grade", "points"].map(it => report.int_at(it)) == [5, 4, 83]
    expect report.json_at("line_grade") == "null"
    for i in 0..5 { expect report.json_at("ascents.{i}.line_strain") == "null" }
  })
}

test "each ascent of the sample can be replayed, and an unknown climber has no replay" {
  with_short_nights(() => {
    (ann, sample) = (sign_up("ann"), sample_named("Arete"))
    path = enter(ann, sample)
    _ = wait_for_report(ann, path)
    expect client.audit(ann, path, sample).report.ascents.size == 5
    expect ann.get("{path}/climbs/nobody").status() == 404
  })
}

// Enters a route, and checks all that's said about it once it has been climbed.
fn enter_and_audit(setter: TestClient, route: client.Route) -> Audit {
  path = enter(setter, route)
  _ = wait_for_report(setter, path)
  audit = client.audit(setter, path, route)
  client_svg.expect_picture_of_report(setter.get("{path}/picture").body, audit)
  client_svg.expect_picture_of_face(setter.get("/weeks/current/picture").body, audit.week.face)
  audit
}

test "a report and its picture say just what its replays show" {
  set_time_limit(5m)
  with_short_nights(() => {
    ann = sign_up("ann")
    audits = [whole_kit(1), whole_kit(2), whole_kit(3), one_hold_at(80, 170)].map(
      route => enter_and_audit(ann, route)
    )

    // Between them, these routes have one of everything that a report can tell.
    ascents = audits.flat_map(it => it.report.ascents)
    shortcuts = ascents.flat_map(it => it.shortcuts)
    expect shortcuts.any(it => it.skipped.size == 1) and shortcuts.any(it => it.skipped.size > 2)
    expect audits.any(
      it => it.report.ascents.any(up => up.line_taken.any(spot => not it.route.line.has(spot)))
    )
    expect audits.any(it => it.report.grade is none)
    expect audits.any(it => it.report.grade is not none and not it.report.retreats.is_empty())
    expect audits.any(it => it.report.retreats.any(down => down.moves > 10))

    moves = audits.flat_map(it => it.replays).flat_map(it => it.moves)
    expect moves.any(it => it.rests) and moves.any(it => it.fatigue > 20)
    expect audits.any(audit => audit.replays
      .flat_map(it => it.moves)
      .any(move => { move.to.kind == "chip" and audit.route.holds.has(move.to) }))
  })
}

test "so do those of other routes, in other weeks" {
  set_time_limit(5m)
  seed = each(10..22)
  with_short_nights(() => {
    move_clock(168h * seed)
    _ = enter_and_audit(sign_up("ann"), whole_kit(seed))
  })
}

test "a face and a climbed route can be drawn, and a route's name can't add markup" {
  with_short_nights(() => {
    face = anonymous().get("/weeks/current/picture")
    expect face.header("content-type").starts_with("image/svg+xml")
    expect face.body.count(">weak<") == 5

    ann = sign_up("ann")
    path = enter(ann, sample_named("<script>"))
    grade = wait_for_report(ann, path).int_at("grade")
    svg = ann.get("{path}/picture").body
    expect svg.contains("&lt;script&gt;: grade {grade}") and not svg.contains("<script")
    expect svg.count("at move") == 5
  })
}
