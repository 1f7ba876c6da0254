// test/old_data is a data folder from the last release that took any name for a route, without its
// padding. test/old_replies has what that release sent from it.
import server/scenarios { as_user, becomes_true, hour, kill, start, wait }
import ./fixtures { moment }
import ./main
import ./scene_routes { sample_named }
import ./scenes { enter, enter_route, left, refusal_of, set_clock }

const old_files = embed "../test/old_data/"
const old_routes: Str = embed "../test/old_replies/routes.json"
const old_report: Str = embed "../test/old_replies/report.json"

// This is Bo's session in that data. He can't log in, since scenes don't use real password hashes.
const old_token = "s_6c6cdc08f99dbc2a7ade9b4bc5c46a97"

// Starts this build on that data, eleven hours before nightfall. Bo has a climbed route that's
// named "a\u{0}b", and a waiting one that's named " ".
fn with_old_data(scenario: fn(scenarios.TestClient)) {
  with_data(old_files, old_token, "2027-01-09T13:00:00Z", scenario)
}

fn with_data(files: [(Str, [u8])], token: Str, now: Str, scenario: fn(scenarios.TestClient)) {
  scenarios.run(main.main, autostart: false, () => {
    for (name, contents) in files { scenarios.write_file("data/{name}", contents) }
    set_clock(moment(now))
    start([])
    scenario(as_user("bo").with_header("authorization", "Bearer {token}"))
  })
}

test "a route that was saved under a blank or unprintable name keeps it" with scenarios {
  with_old_data(bo => {
    routes = bo.get("/routes")
    expect routes.body == old_routes
    expect (routes.text_at("routes.0.name"), routes.text_at("routes.0.status")) == (" ", "waiting")
    expect routes.text_at("routes.1.name") == "a\u{0}b"
    (waiting, climbed) =
      ("/routes/{routes.text_at("routes.0.id")}", "/routes/{routes.text_at("routes.1.id")}")
    standings = `[{"rank":1,"setter":"bo","route":"a\u0000b","grade":4,"points":83}]`
    expect bo.get("{climbed}/report").body == old_report
    expect bo.get("/weeks/current/standings").json_at("standings") == standings

    // He can't enter that name again.
    again = enter_route(bo, sample_named(" "))
    expect again.text_at("error") == "bad_name" and bo.get("/routes").body == old_routes

    wait(11 * hour)
    expect becomes_true(15m, () => bo.get(waiting).text_at("status") == "climbed")
    kill()
    start([])
    expect bo.get("{waiting}/report").text_at("route") == " "
    expect bo.get("{climbed}/report").body == old_report
    expect bo.get("/weeks/current/standings").json_at("standings") == standings
  })
}

test "an old report has no line grade, but a route that was waiting can be forerun" with scenarios {
  with_old_data(bo => {
    routes = bo.get("/routes")
    (waiting, climbed) =
      ("/routes/{routes.text_at("routes.0.id")}", "/routes/{routes.text_at("routes.1.id")}")
    expect bo.get("{climbed}/report").body == old_report
    expect bo.get("{climbed}/foreruns").body == `{"foreruns":[],"left":0}`
    asked = List.filled_by(4, _ => bo.post("{waiting}/foreruns", `{"climber": "noor"}`).status())
    expect asked == [201, 201, 201, 409]

    wait(11 * hour)
    expect becomes_true(15m, () => bo.get(waiting).text_at("status") == "climbed")
    expect bo.get("{waiting}/report").int_at("line_grade") == 4
    expect bo.get("{climbed}/report").body == old_report
  })
}

// test/before_withdrawals has the same from the last release that had no withdrawals. Bo has a
// climbed route, and a waiting one that has had a forerun.
const later_files = embed "../test/before_withdrawals/data/"
const later_routes: Str = embed "../test/before_withdrawals/routes.json"
const later_report: Str = embed "../test/before_withdrawals/report.json"
const later_token = "s_a9ad502c66c06d5f3cd251e562cb67c3"

test "a route that an earlier release left waiting can be withdrawn" with scenarios {
  with_data(later_files, later_token, "2027-01-09T14:00:00Z", bo => {
    routes = bo.get("/routes")
    expect routes.body == later_routes
    (waiting, climbed) =
      ("/routes/{routes.text_at("routes.0.id")}", "/routes/{routes.text_at("routes.1.id")}")
    expect refusal_of(bo.delete(climbed)) == "409 too_late"
    expect bo.delete(waiting).status() == 204

    // The forerun that he had under that release still counts.
    next = enter(bo, sample_named("Next"))
    expect left(bo, next) == 2 and bo.delete(next).status() == 204

    wait(11 * hour)
    expect bo.get("/routes").json_at("routes") == "[{routes.json_at("routes.1")}]"
    expect bo.get("{climbed}/report").body == later_report
  })
}
