// These tests start the real server on data that earlier releases saved. Each release's folder in
// test/old_data has its data, without the padding, and two replies that it sent from that data.
import server/scenarios { TestClient, as_user, hour, kill, start, wait }
import ./fixtures { moment }
import ./main
import ./scene_routes { sample_named }
import ./scenes { ask_for, enter, enter_route, left, refusal_of, set_clock, wait_for_report }

with scenarios

const files = embed "../test/old_data/"

// In each release's data, Bo has a climbed route and a waiting one.
data Release {
  folder: Str,
  token: Str,  // Bo's session. He can't log in, since scenes don't use real password hashes.
  now: Str,    // at most eleven hours before the waiting route's nightfall
}

// The last release that took any name. Bo's climbed route is named "a\u{0}b", and the other " ".
const before_name_checks = Release {
  folder: "before_name_checks",
  token: "s_6c6cdc08f99dbc2a7ade9b4bc5c46a97",
  now: "2027-01-09T13:00:00Z",
}

// The last release that had no withdrawals. Bo's waiting route has had a forerun.
const before_withdrawals = Release {
  folder: "before_withdrawals",
  token: "s_a9ad502c66c06d5f3cd251e562cb67c3",
  now: "2027-01-09T14:00:00Z",
}

// The body that this release sent for Bo's "routes", or for his climbed route's "report".
fn Release.reply(self, name: Str) -> Text {
  (_, body) = files.first_where(file => file.0 == "{@folder}/{name}.json") else panic("it was kept")
  body.utf8() else panic("JSON is text")
}

// The scenario is given Bo, and the paths of his waiting route and his climbed one.
fn with_data_of(release: Release, scenario: fn(TestClient, Str, Str)) {
  scenarios.run(main.main, autostart: false, () => {
    for (path, contents) in files {
      name = path.strip_prefix("{release.folder}/data/") else continue
      scenarios.write_file("data/{name}", contents)
    }

    set_clock(moment(release.now))
    start([])

    bo = as_user("bo").with_header("authorization", "Bearer {release.token}")
    routes = bo.get("/routes")
    expect routes.body == release.reply("routes")
    paths = [0, 1].map(at => "/routes/{routes.text_at("routes.{at}.id")}")
    scenario(bo, paths[0], paths[1])
  })
}

test "a route that was saved under a blank or unprintable name keeps it" {
  with_data_of(before_name_checks, (bo, waiting, climbed) => {
    expect ["name", "status"].map(it => bo.get(waiting).text_at(it)) == [" ", "waiting"]
    expect bo.get(climbed).text_at("name") == "a\u{0}b"
    standings = `[{"rank":1,"setter":"bo","route":"a\u0000b","grade":4,"points":83}]`
    expect bo.get("{climbed}/report").body == before_name_checks.reply("report")
    expect bo.get("/weeks/current/standings").json_at("standings") == standings

    // He can't enter that name again.
    expect enter_route(bo, sample_named(" ")).text_at("error") == "bad_name"
    expect bo.get("/routes").body == before_name_checks.reply("routes")

    wait(11 * hour)
    _ = wait_for_report(bo, waiting)
    kill()
    start([])
    expect bo.get("{waiting}/report").text_at("route") == " "
    expect bo.get("{climbed}/report").body == before_name_checks.reply("report")
    expect bo.get("/weeks/current/standings").json_at("standings") == standings
  })
}

test "an old report has no line grade, but a route that was waiting can be forerun" {
  with_data_of(before_name_checks, (bo, waiting, climbed) => {
    expect bo.get("{climbed}/report").body == before_name_checks.reply("report")
    expect bo.get("{climbed}/foreruns").body == `{"foreruns":[],"left":0}`
    expect List.filled_by(4, _ => ask_for(bo, waiting, "noor").status()) == [201, 201, 201, 409]

    wait(11 * hour)
    expect wait_for_report(bo, waiting).int_at("line_grade") == 4
    expect bo.get("{climbed}/report").body == before_name_checks.reply("report")
  })
}

test "a route that an earlier release left waiting can be withdrawn" {
  with_data_of(before_withdrawals, (bo, waiting, climbed) => {
    as_listed = bo.get("/routes").json_at("routes.1")
    expect refusal_of(bo.delete(climbed)) == "409 too_late"
    expect bo.delete(waiting).status() == 204

    // The forerun that he had under that release still counts.
    next = enter(bo, sample_named("Next"))
    expect left(bo, next) == 2 and bo.delete(next).status() == 204

    wait(11 * hour)
    expect bo.get("/routes").json_at("routes") == "[{as_listed}]"
    expect bo.get("{climbed}/report").body == before_withdrawals.reply("report")
  })
}
