// The handlers that give a setter the climbers' report on a route. Each only passes its inputs to
// functions that have claims, so put any new logic in those.
import error
import json { Json }
import server/http { Request, Response, SignedIn }
import server/private_rows
import server/verbs { Verbs }
import ./access { Viewer }
import ./cliff { Brief, Grade }
import ./climb_views { MoveView, ReplayView }
import ./line_result { Packed }
import ./picture
import ./report { Climb, Report }
import ./rock { Stance }
import ./route { Route, Spot }
import ./score
import ./shortcuts { Shortcut }
import ./state { database, State }

pub fn add_routes(edit router: http.Router<Text>) {
  router.read("GET /routes/:id/report", show)
  router.read("GET /routes/:id/climbs/:climber", show_replay)
  router.read("GET /routes/:id/picture", draw)
}

fn show(caller: SignedIn<Text>, request: Request, id: Str) -> ReportView {
  read_climbed(caller, request, id).report_view()
}

fn show_replay(caller: SignedIn<Text>, request: Request, id: Str, climber: Str) -> ReplayView {
  error.found(read_climbed(caller, request, id).replay_view(climber))
}

fn draw(caller: SignedIn<Text>, request: Request, id: Str) -> Response {
  Climbed { brief, route, report } = read_climbed(caller, request, id)
  picture.respond(picture.of_report(brief, route, report))
}

// A route with its report, and the brief that it was set for.
pub data Climbed { brief: Brief, route: Route, report: Report }

fn read_climbed(caller: SignedIn<Text>, request: Request, id: Str) -> Climbed {
  database.read(request, state => find_climbed(state, access.viewer_for(caller), id))
}

pub fn find_climbed(state: State, viewer: Viewer, id: Str) -> Climbed {
  claim if succeeds {
    reader = private_rows.read_as(viewer.setter())
    state.entries.row((viewer.setter(), id))?.read(reader) is some(entry)
      and result.route == entry.route
      and state.reports.row((viewer.setter(), id))?.read(reader) == result.report
      and if state.saved_brief(entry.week) is some(brief) { result.brief == brief }
  }

  entry = error.found(access.entry(state, viewer, id))
  report = access.report(state, viewer, id)
    else fail error.conflict("the climbers go up at {entry.nightfall}", code: "not_climbed_yet")
  Climbed { brief: state.brief(entry.week), route: entry.route, report }
}

// `line_grade` and `line_strain` are null if the line wasn't finished. They're left out if nobody
// was sent up it, as in a report that's older than foreruns.
data ReportView {
  route: Text,
  requested_grade: Grade,
  grade: Grade?,
  line_grade: Packed<Grade>,
  points: Int,
  ascents: List<AscentView>,
  retreats: List<RetreatView>,
}

ReportView is Json { writes_null = true }

data AscentView {
  climber: Text,
  grade: Grade,
  moves: Int,
  hardest_move: MoveView,
  line_strain: Packed<Size>,
  line_taken: List<Spot>,
  shortcuts: List<Shortcut>,
}

data RetreatView { climber: Text, moves: Int, high_point: Stance }

fn Climbed.report_view(self) -> ReportView {
  claim result.route == @route.name and result.grade == @report.grade
  claim result.requested_grade == @brief.requested_grade
  claim result.line_grade == @report.line_grade
  claim result.points == score.points_awarded(@brief.requested_grade, @route.line, @report)

  // Each climb is listed once, as an ascent or as a retreat.
  claim shows_ascents(result.ascents, @report.climbs, @brief.face.start)
  claim shows_retreats(result.retreats, @report.climbs, @brief.face.start)

  start = @brief.face.start
  ReportView {
    route: @route.name,
    requested_grade: @brief.requested_grade,
    grade: @report.grade,
    line_grade: @report.line_grade,
    points: score.points_awarded(@brief.requested_grade, @route.line, @report),
    ascents: @report.climbs.filter(it => it.ascent is not none).map(it => ascent_view(it, start)),
    retreats: @report.climbs.filter(it => it.ascent is none).map(it => retreat_view(it, start)),
  }
}

fn ascent_view(climb: Climb, start: Stance) -> AscentView {
  ascent = climb.ascent else panic("she got up")
  AscentView {
    climber: climb.climber.name,
    grade: ascent.grade,
    moves: climb.steps.size,
    hardest_move: climb_views.move_view(climb, start, ascent.hardest),
    line_strain: climb.line_strain,
    line_taken: ascent.line_taken,
    shortcuts: ascent.shortcuts,
  }
}

fn retreat_view(climb: Climb, start: Stance) -> RetreatView {
  count = climb.steps.size
  RetreatView {
    climber: climb.climber.name,
    moves: count,
    high_point: climb.stance_after(count, start),
  }
}

// Returns none if no climber of that name went up.
fn Climbed.replay_view(self, name: Str) -> ReplayView? {
  claim (result is not none) == @report.climbs.any(climb => climb.climber.name == name)
  claim if result is some(view) {
    view.route == @route.name
      and view.climber.name == name
      and any climb in @report.climbs { climb_views.shows_climb(view, climb, @brief.face.start) }
  }

  climb = try @report.climbs.first_where(it => it.climber.name == name)
  climb_views.replay_of(@route.name, climb, @brief.face.start)
}

// The rest says what each view has to show of a saved climb, for the claims. Each takes its view
// apart, so a new field won't compile until it's listed here.

spec fn shows_ascents(views: [AscentView], climbs: [Climb], start: Stance) -> Bool {
  ups = climbs.filter(it => it.ascent is not none)
  views.size == ups.size and every i, view in views { shows_ascent(view, ups[i], start) }
}

spec fn shows_ascent(view: AscentView, climb: Climb, start: Stance) -> Bool {
  AscentView { climber, grade, moves: count, hardest_move, line_strain, line_taken, shortcuts } =
    view
  climb.ascent is some(ascent)
    and climber == climb.climber.name
    and grade == ascent.grade
    and count == climb.steps.size
    and climb_views.shows_move(hardest_move, climb.steps, start, ascent.hardest)
    and line_strain == climb.line_strain
    and line_taken == ascent.line_taken
    and shortcuts == ascent.shortcuts
}

spec fn shows_retreats(views: [RetreatView], climbs: [Climb], start: Stance) -> Bool {
  downs = climbs.filter(it => it.ascent is none)
  views.size == downs.size and every i, view in views {
    RetreatView { climber, moves: count, high_point } = view
    climber == downs[i].climber.name
      and count == downs[i].steps.size
      and high_point == (downs[i].steps.last()?.stance else start)
  }
}
