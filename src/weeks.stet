// The handlers that show each week's face and request.
import error
import json { Json }
import time { Date }
import server/http { Anyone }
import server/verbs { Verbs }
import ./cliff { Grade, Kit }
import ./rock { Face }
import ./state { database }

pub fn add_routes(edit router: http.Router<Text>) { router.read("GET /weeks/:week", show) }

// Reads "current", or the date of a Monday. A week isn't shown until it has begun.
pub fn week_named(name: Str, now: Moment) -> Date {
  current = cliff.week_at(now)
  if name == "current" { return current }
  week = error.found(Date.parse(name))
  if week.weekday() != 1 or week > current { fail error.not_found() }
  week
}

data WeekView is Json {
  week: Date,
  ends_at: Moment,
  requested_grade: Grade,
  kit: Kit,
  width: Int,
  height: Int,
  face: Face,
}

fn show(_: Anyone, week: Str) -> WeekView {
  monday = week_named(week, Clock.now())
  brief = database.state().brief(monday)
  WeekView {
    week: monday,
    ends_at: cliff.week_end(monday),
    requested_grade: brief.requested_grade,
    kit: brief.kit,
    width: rock.width,
    height: rock.height,
    face: brief.face,
  }
}
