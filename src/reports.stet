// The handlers that give a setter the climbers' report on a route.
import error
import json { Json }
import server/http { Request, Response, SignedIn }
import server/verbs { Verbs }
import ./access
import ./cliff { Brief, Grade }
import ./moves { Climber, Limb, Step }
import ./picture
import ./report { Climb, Report }
import ./rock { Hold, Stance }
import ./route { Route, Spot }
import ./score
import ./shortcuts { Shortcut }
import ./state { database }

pub fn add_routes(edit router: http.Router<Text>) {
  router.read("GET /routes/:id/report", show)
  router.read("GET /routes/:id/climbs/:climber", show_replay)
  router.read("GET /routes/:id/picture", draw)
}

// A route with its report, and the brief that it was set for.
data Climbed { brief: Brief, route: Route, report: Report }

fn find_climbed(caller: SignedIn<Text>, request: Request, id: Str) -> Climbed {
  database.read(request, state => {
    viewer = access.viewer_for(caller)
    entry = error.found(access.entry(state, viewer, id))
    report = access.report(state, viewer, id)
      else fail error.conflict("the climbers go up at {entry.nightfall}", code: "not_climbed_yet")
    Climbed { brief: state.brief(entry.week), route: entry.route, report }
  })
}

fn Climbed.climb_by(self, climber: Str) -> Climb {
  error.found(@report.climbs.first_where(climb => climb.climber.name == climber))
}

data ReportView {
  route: Text,
  requested_grade: Grade,
  grade: Grade?,
  points: Int,
  ascents: List<AscentView>,
  retreats: List<RetreatView>,
}

ReportView is Json { writes_null = true }

data AscentView {
  climber: Text,
  grade: Grade,
  moves: Int,
  hardest_move: MoveView,
  line_taken: List<Spot>,
  shortcuts: List<Shortcut>,
}

data RetreatView { climber: Text, moves: Int, high_point: Stance }

// Moves are numbered from 1.
data MoveView {
  number: Int,
  limb: Limb,
  from: Hold,
  to: Hold,
  strain: Int,
  rests: Bool,
  fatigue: Int,
  stance: Stance,
}

fn move_view(climb: Climb, start: Stance, at: Size) -> MoveView {
  Step { move, stance, strain, rests, fatigue } = climb.steps[at]
  from = moves.hold_of(climb.stance_after(at, start), move.limb)
  MoveView { number: at + 1, limb: move.limb, from, to: move.to, strain, rests, fatigue, stance }
}

fn show(caller: SignedIn<Text>, request: Request, id: Str) -> ReportView {
  Climbed { brief, route, report } = find_climbed(caller, request, id)
  var view = ReportView {
    route: route.name,
    requested_grade: brief.requested_grade,
    grade: report.grade,
    points: score.points_awarded(brief.requested_grade, route.line, report),
    ascents: [],
    retreats: [],
  }

  for climb in report.climbs {
    (climber, count) = (climb.climber.name, climb.steps.size)
    match climb.ascent {
      some(ascent) => view.ascents.push(AscentView {
        climber,
        grade: ascent.grade,
        moves: count,
        hardest_move: move_view(climb, brief.face.start, ascent.hardest),
        line_taken: ascent.line_taken,
        shortcuts: ascent.shortcuts,
      })
      none => view.retreats.push(RetreatView {
        climber,
        moves: count,
        high_point: climb.stance_after(count, brief.face.start),
      })
    }
  }

  view
}

data ReplayView is Json {
  route: Text,
  climber: Climber,
  is_ascent: Bool,
  start: Stance,
  moves: List<MoveView>,
}

fn show_replay(caller: SignedIn<Text>, request: Request, id: Str, climber: Str) -> ReplayView {
  climbed = find_climbed(caller, request, id)
  (climb, start) = (climbed.climb_by(climber), climbed.brief.face.start)
  ReplayView {
    route: climbed.route.name,
    climber: climb.climber,
    is_ascent: climb.ascent is not none,
    start,
    moves: List.filled_by(climb.steps.size, at => move_view(climb, start, at)),
  }
}

fn draw(caller: SignedIn<Text>, request: Request, id: Str) -> Response {
  Climbed { brief, route, report } = find_climbed(caller, request, id)
  picture.respond(picture.of_report(brief, route, report))
}
