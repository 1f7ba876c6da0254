// The handlers that show what setters have to work with: each week's brief, and the climbers.
import error
import json { Json }
import time { Date }
import server/http { Anyone, Response }
import server/verbs { Verbs }
import ./cliff { Grade, Kit }
import ./entries { NewRoute }
import ./moves { Climber }
import ./picture
import ./rock { Face }
import ./route { Route }
import ./sample
import ./state { database }

pub fn add_routes(edit router: http.Router<Text>) {
  router.read("GET /weeks/:week", show)
  router.read("GET /weeks/:week/sample", show_sample)
  router.read("GET /weeks/:week/picture", draw)
  router.read("GET /climbers", list_climbers)
}

// Reads "current", or the date of a Monday. A week isn't shown until it has begun.
pub fn week_named(name: Str, now: Moment) -> Date {
  current = cliff.week_at(now)
  if name == "current" { return current }
  week = error.found(Date.parse(name))
  if week.weekday() != 1 or week > current { fail error.not_found() }
  week
}

data WeekView is Json {
  week: Date,
  ends_at: Moment,
  requested_grade: Grade,
  kit: Kit,
  width: Int,
  height: Int,
  face: Face,
}

fn show(_: Anyone, week: Str) -> WeekView {
  monday = week_named(week, Clock.now())
  brief = database.state().brief(monday)
  WeekView {
    week: monday,
    ends_at: cliff.week_end(monday),
    requested_grade: brief.requested_grade,
    kit: brief.kit,
    width: rock.width,
    height: rock.height,
    face: brief.face,
  }
}

fn draw(_: Anyone, week: Str) -> Response {
  picture.respond(picture.of_brief(database.state().brief(week_named(week, Clock.now()))))
}

// The reply can be put to /routes/tonight as it is.
fn show_sample(_: Anyone, week: Str) -> NewRoute {
  monday = week_named(week, Clock.now())
  Route { name, holds, line } = sample.ladder(database.state().brief(monday))
  NewRoute { week: monday, name, holds, line }
}

data ClimbersView is Json { climbers: List<Climber> }

fn list_climbers(_: Anyone) -> ClimbersView { ClimbersView { climbers: moves.climbers } }
