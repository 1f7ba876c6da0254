import ./moves { climbers }
import ./report { Ascent, Climb }

fn spots(heights: [Int]) -> List<Spot> { heights.map(y => Spot { x: 200, y }) }

const line = spots([200, 300, 400, 500])

// The first `up` of the climbers get up, all by the same holds.
fn report_of(grade: Grade, up: Int, taken: [Spot]) -> Report {
  ascent = Ascent { grade, hardest: 0, line_taken: taken, shortcuts: [] }
  climbs = List.filled_by(climbers.size, i => Climb {
    climber: climbers[i],
    steps: [],
    ascent: if i < up { ascent } else { none },
  })

  Report { grade: if up > 0 { grade } else { none }, climbs }
}

test "points come from the grade, the ascents and the line" {
  expect points_for(7, line, report_of(7, 5, line)) == 400
  expect points_for(7, line, report_of(each(6, 8), 5, line)) == 300
  expect points_for(7, line, report_of(4, 2, spots([200, 300]))) == 30
  expect points_for(7, line, report_of(7, 0, [])) == 0
}

test "a line can't gain by leaving out holds that the climbers take" {
  expect line_points(spots([300]), line) == 2
}

test "the worst route of a grade beats the best that's further from the request" {
  miss = each(0, 1, 2)
  expect points_for(7, line, report_of(7 + miss, 1, []))
    > points_for(7, line, report_of(6 - miss, climbers.size, line))
}

test "a report keeps the points that it was given, and one without any gets the first scoring" {
  expect points_awarded(7, line, Report { ..report_of(7, 5, line), points: 123 }) == 123
  expect points_awarded(7, line, report_of(8, 2, spots([200, 300, 350]))) == 228
}
