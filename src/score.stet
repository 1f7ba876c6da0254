// What a climbed route is worth in the week's competition.
import ./cliff { Grade }
import ./report { Report }
import ./route { Spot }

// The points that a saved report was given, whatever the scoring has become since.
//
// The first release's reports have none saved. So a release that changes `points_for` has to keep
// the old one for those, which is what the second claim is there to enforce.
pub fn points_awarded(requested: Grade, intended: [Spot], report: Report) -> Size {
  claim if report.points is some(saved) { result == saved }
  claim if report.points is none { result == first_scoring(requested, intended, report) }

  report.points else points_for(requested, intended, report)
}

// How the first release scored a route. Its setters have seen these points, so never edit this.
spec fn first_scoring(requested: Grade, intended: [Spot], report: Report) -> Int {
  grade = report.grade else return 0
  miss = max(requested - grade, grade - requested)
  ascents = report.climbs.filter_map(climb => climb.ascent)
  max(0, 300 - 100 * miss) + ascents.sum(it => 10 + first_line_points(intended, it.line_taken))
}

spec fn first_line_points(intended: [Spot], taken: [Spot]) -> Int {
  in_either = intended.size + taken.count(spot => not intended.has(spot))
  if in_either == 0 { 0 } else { 10 * intended.count(spot => taken.has(spot)) / in_either }
}

// The ascents earn from 10 to 100 points between them, so they can't make up for a missed grade.
pub fn points_for(requested: Grade, intended: [Spot], report: Report) -> Size {
  grade = report.grade else return 0
  ascents = report.climbs.filter_map(climb => climb.ascent)
  grade_points(requested, grade) + ascents.sum(it => 10 + line_points(intended, it.line_taken))
}

fn grade_points(requested: Grade, grade: Grade) -> Size {
  match (requested - grade).abs() {
    0 => 300
    1 => 200
    2 => 100
    else => 0
  }
}

// The holds that she took from outside the line count against it, as the ones she skipped do.
// Otherwise the best line would be a single hold that nobody can avoid.
fn line_points(intended: [Spot], taken: [Spot]) -> Size {
  require not intended.is_empty()
  claim result == first_line_points(intended, taken)

  in_both = intended.count(spot => taken.has(spot))
  10 * in_both / (intended.size + taken.count(spot => not intended.has(spot)))
}
