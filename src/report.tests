import ./fixtures { bare_face, brief_for, jug }
import ./rock { Hold, Kind }

fn bare_brief(finish_y: Int) -> Brief { brief_for(bare_face(finish_y)) }

// Footholds for the start, and then two holds of one kind, which are the intended line.
fn route_of(kind: Kind, extra: [Hold] = []) -> Route {
  line = [Hold { x: 200, y: 180, kind }, Hold { x: 200, y: 230, kind }]
  Route {
    name: "Arete",
    holds: [jug(200, 40), jug(200, 80)] + line + extra,
    line: line.map(it => Spot.of(it)),
  }
}

fn ascent_by(report: Report, name: Str) -> Ascent {
  report.climbs.first_where(climb => climb.climber.name == name)?.ascent else panic("she got up")
}

test "worse holds make a harder route" {
  grades = [Kind.rung, Kind.edge, Kind.sloper].map(
    kind => report_on(bare_brief(320), route_of(kind)).grade
  )
  expect grades == [4, 5, 7]  // The tallest has strains of 15, 23 and 31 on her way to the finish.
}

test "a route that nobody gets up has no grade" {
  report = report_on(bare_brief(770), route_of(:jug))
  expect report.grade is none
  expect report.climbs.all(climb => climb.ascent is none and not climb.steps.is_empty())
}

test "a tall climber's shortcut sets the grade" {
  report = report_on(bare_brief(260), route_of(:sloper))
  (short, tall) = (ascent_by(report, "pia"), ascent_by(report, "solveig"))
  expect short.line_taken.size > 0 and tall.line_taken.is_empty()
  expect tall.shortcuts == [
    Shortcut {
      after: Spot { x: 200, y: 130 },
      skipped: route_of(:sloper).line,
      before: Spot { x: 200, y: 260 },
    },
  ]
  expect report.grade == tall.grade and tall.grade < short.grade
}

test "the intended line changes neither the grade nor anyone's moves" {
  hard = route_of(:crimp, extra: [jug(240, 180), jug(240, 230)])
  easy = Route { ..hard, line: [Spot { x: 240, y: 180 }, Spot { x: 240, y: 230 }] }
  (a, b) = (report_on(bare_brief(300), hard), report_on(bare_brief(300), easy))
  expect a.grade is not none and a.grade == b.grade
  expect a.climbs.map(it => it.steps) == b.climbs.map(it => it.steps)
  expect ascent_by(a, "pia").shortcuts.flat_map(it => it.skipped) == hard.line
}

test "a report has its points, for the grade that was requested" {
  route = route_of(:edge)
  wanted = report_on(Brief { ..bare_brief(320), requested_grade: 5 }, route)
  missed = report_on(Brief { ..bare_brief(320), requested_grade: 7 }, route)
  expect wanted.points == score.points_for(5, route.line, wanted)
  expect missed.points == score.points_for(5, route.line, wanted) - 200
}

test "a report says how hard the line is, though the climbers went around it" {
  hard = route_of(:sloper, extra: [jug(240, 180), jug(240, 230)])
  easy = Route { ..hard, line: [Spot { x: 240, y: 180 }, Spot { x: 240, y: 230 }] }
  (a, b) = (report_on(bare_brief(300), hard), report_on(bare_brief(300), easy))
  grade = a.grade else panic("someone got up")
  expect b.grade == grade and unpack(b.line_grade) == :finished(grade)
  expect unpack(a.line_grade) is :finished(line_grade) and line_grade > grade
}

test "a line that nobody can finish has no grade, though the route has one" {
  route = Route { ..route_of(:jug, extra: [jug(10, 290)]), line: [Spot { x: 10, y: 290 }] }
  report = report_on(bare_brief(320), route)
  expect report.grade is not none and unpack(report.line_grade) is :not_finished
  expect report.climbs.all(climb => unpack(climb.line_strain) is :not_finished)
}
