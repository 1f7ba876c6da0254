// What a climbed route is worth in the week's competition.
import ./cliff { Grade }
import ./report { Report }
import ./route { Spot }

// The ascents earn from 10 to 100 points between them, so they can't make up for a missed grade.
pub fn points_for(requested: Grade, intended: [Spot], report: Report) -> Size {
  grade = report.grade else return 0
  ascents = report.climbs.filter_map(climb => climb.ascent)
  grade_points(requested, grade) + ascents.sum(it => 10 + line_points(intended, it.line_taken))
}

fn grade_points(requested: Grade, grade: Grade) -> Size {
  match (requested - grade).abs() {
    0 => 300
    1 => 200
    2 => 100
    else => 0
  }
}

// The holds that she took from outside the line count against it, as the ones she skipped do.
// Otherwise the best line would be a single hold that nobody can avoid.
fn line_points(intended: [Spot], taken: [Spot]) -> Size {
  require not intended.is_empty()

  in_both = intended.count(spot => taken.has(spot))
  10 * in_both / (intended.size + taken.count(spot => not intended.has(spot)))
}
