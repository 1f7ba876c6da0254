// Sending every climber up a route, and grading it.
import ./cliff { Brief, Grade }
import ./line { Line, keeps_to_line }
import ./line_result { LineResult, unpack }
import ./moves { Climber, Step, climbers }
import ./replay { Wall }
import ./rock { Face, Stance }
import ./route { Route, Spot }
import ./score
import ./search
import ./shortcuts { Shortcut }

// One climber's try. It's an ascent if it ends at the finish, and otherwise it ends as far as she
// got. Her size is kept with it, so that it still makes sense if the climbers are ever changed.
//
// `line_strain` is that of her hardest move when she went up again and kept to the line. It's a
// packed LineResult, so read it with `unpack`.
pub data Climb { climber: Climber, steps: List<Step>, ascent: Ascent?, line_strain: Size?? = none }

pub fn Climb.stance_after(self, move_count: Size, start: Stance) -> Stance {
  if move_count == 0 { start } else { @steps[move_count - 1].stance }
}

// `hardest` is the position of her hardest step, or of the first if several tie.
pub data Ascent { grade: Grade, hardest: Size, line_taken: List<Spot>, shortcuts: List<Shortcut> }

// A route that nobody gets up has no grade. The first release didn't save `points`, so read them
// with `score.points_awarded`. `line_grade` is the lowest grade of those who finished the line,
// and is a packed LineResult too.
pub data Report {
  grade: Grade?,
  climbs: List<Climb>,
  points: Size? = none,
  line_grade: Grade?? = none,
}

pub fn report_on(brief: Brief, route: Route) -> Report {
  claim result.climbs.size == climbers.size
  claim every i, climb in result.climbs {
    climb.climber == climbers[i] and is_true_account(brief.face, route, climb)
  }

  // Each climb is the way that the search found, given all of the route's holds.
  claim every climb in result.climbs { is_way_found(brief.face, route, climb) }

  // No ascent is easier than the route's grade, and one is that easy.
  claim every climb in result.climbs {
    if climb.ascent is some(ascent) { result.grade is some(grade) and grade <= ascent.grade }
  }

  claim result.grade is none or any climb in result.climbs { climb.ascent?.grade == result.grade }
  claim result.points is not none

  // Each climber also keeps to the line, which gets the lowest grade of those who finish it.
  claim every climb in result.climbs { has_line_strain(brief.face, route, climb) }
  claim is_lowest_grade(unpack(result.line_grade), result.climbs)

  climbs = climbers.map(climber => send_up(brief.face, route, climber))
  grade = climbs.filter_map(climb => climb.ascent?.grade).min()
  unscored = Report { grade, climbs, line_grade: grade_along_line(climbs).packed() }
  Report { ..unscored, points: score.points_for(brief.requested_grade, route.line, unscored) }
}

fn grade_along_line(climbs: [Climb]) -> LineResult<Grade> {
  strains = climbs.filter_map(climb => {
    if unpack(climb.line_strain) is :finished(strain) { strain } else { none }
  })

  :finished(grade_of(strains.min() else return :not_finished))
}

// A report, with the route and the brief that it's about. The climbers work outside the store, and
// this is how the change that saves their report knows what they climbed.
pub type Outcome {
  pub readonly brief: Brief,
  pub readonly route: Route,
  pub readonly report: Report,
}
  claim is_report_on(@brief, @route, @report)

// It's opaque so that the proofs about the store don't look inside the search.
pub spec fn is_report_on(brief: Brief, route: Route, report: Report) -> Bool {
  opaque
  if report_on(brief, route) returns made { made == report }
}

pub fn Outcome.of(brief: Brief, route: Route) -> Outcome {
  Outcome { brief, route, report: report_on(brief, route) }
}

// Two routes with the same holds are climbed and graded alike, whatever lines were intended.
pub proof fn the_line_is_ignored(brief: Brief, a: Route, b: Route) {
  require a.holds == b.holds

  claim if report_on(brief, a) returns on_a {
    if report_on(brief, b) returns on_b {
      on_a.grade == on_b.grade
        and every i in 0..climbers.size { on_a.climbs[i].steps == on_b.climbs[i].steps }
    }
  }

  prove if report_on(brief, a) returns on_a {
    if report_on(brief, b) returns on_b {
      every i in 0..climbers.size {
        on_a.climbs[i].steps == on_b.climbs[i].steps
          and on_a.climbs[i].ascent?.grade == on_b.climbs[i].ascent?.grade
      }
    }
  }
}

fn send_up(face: Face, route: Route, climber: Climber) -> Climb {
  claim result.climber == climber and is_true_account(face, route, result)
  claim is_way_found(face, route, result) and has_line_strain(face, route, result)

  wall = Wall(face, route.holds)
  steps = replay.replay(wall, climber, search.easiest_way(wall, climber))
    else panic("the search makes only moves that she can")
  line_strain = strain_along_line(face, route, climber).packed()
  Climb { climber, ascent: ascent_of(face, route.line, steps), steps, line_strain }
}

fn strain_along_line(face: Face, route: Route, climber: Climber) -> LineResult<Size> {
  climb = send_along_line(face, route, climber)
  ascent = climb.ascent else return :not_finished
  :finished(climb.steps[ascent.hardest].strain)
}

// She keeps to the route's line, and goes as far along it as she can.
pub fn send_along_line(face: Face, route: Route, climber: Climber) -> Climb {
  claim result.climber == climber and is_true_account(face, route, result)
  claim keeps_to_line(face, route.line, result.steps)

  (wall, line) = (Wall(face, route.holds), Line { face, spots: route.line })
  steps = replay.replay(wall, climber, search.easiest_way_along(wall, line, climber))
    else panic("the search makes only moves that she can")
  if not line.is_kept(steps) { panic("the search keeps to the line") }
  Climb { climber, ascent: ascent_of(face, route.line, steps), steps }
}

fn grade_of(strain: Size) -> Grade { 1 + strain / 5 }

fn ascent_of(face: Face, line: [Spot], steps: [Step]) -> Ascent? {
  claim (result is not none) == ends_at_finish(face, steps)
  claim if result is some(ascent) { describes(face, line, steps, ascent) }

  end = (try steps.last()).stance
  if end.left_hand != face.finish or end.right_hand != face.finish { return none }

  hardest = steps.find_max_by(step => step.strain) else panic("there's a last step")
  line_taken = shortcuts.line_taken(face, steps)
  Ascent {
    grade: grade_of(steps[hardest].strain),
    hardest,
    shortcuts: shortcuts.shortcuts(face, line, line_taken),
    line_taken,
  }
}

// The climb can be replayed on this route, and what's said about it matches its steps.
pub spec fn is_true_account(face: Face, route: Route, climb: Climb) -> Bool {
  replay.is_fair(face, climb.climber, climb.steps)
    and (every step in climb.steps { replay.is_on_route(face, route.holds, step.move.to) })
    and (climb.ascent is not none) == ends_at_finish(face, climb.steps)
    and if climb.ascent is some(ascent) { describes(face, route.line, climb.steps, ascent) }
}

spec fn is_way_found(face: Face, route: Route, climb: Climb) -> Bool {
  if search.easiest_way(Wall(face, route.holds), climb.climber) returns way {
    way.size == climb.steps.size and every i, step in climb.steps { step.move == way[i] }
  }
}

// It's the greatest strain of her climb along the line, if that's an ascent.
spec fn has_line_strain(face: Face, route: Route, climb: Climb) -> Bool {
  if send_along_line(face, route, climb.climber) returns along {
    match unpack(climb.line_strain) {
      :finished(strain) => ends_at_finish(face, along.steps)
        and (every step in along.steps { step.strain <= strain })
        and any step in along.steps { step.strain == strain }
      :not_finished => not ends_at_finish(face, along.steps)
      :not_sent_up => false
    }
  }
}

spec fn is_lowest_grade(line_grade: LineResult<Grade>, climbs: [Climb]) -> Bool {
  match line_grade {
    :finished(grade) => (every climb in climbs {
      if unpack(climb.line_strain) is :finished(strain) { strain >= 5 * (grade - 1) }
    })
      and any climb in climbs {
        unpack(climb.line_strain) is :finished(strain) and strain < 5 * grade
      }
    :not_finished => every climb in climbs { unpack(climb.line_strain) is :not_finished }
    :not_sent_up => false
  }
}

spec fn ends_at_finish(face: Face, steps: [Step]) -> Bool {
  steps.last() is some(last)
    and last.stance.left_hand == face.finish
    and last.stance.right_hand == face.finish
}

spec fn describes(face: Face, line: [Spot], steps: [Step], ascent: Ascent) -> Bool {
  steps.get(ascent.hardest) is some(hardest)
    and (every step in steps { step.strain <= hardest.strain })
    and 5 * (ascent.grade - 1) <= hardest.strain < 5 * ascent.grade
    and shortcuts.is_line_taken(face, steps, ascent.line_taken)
    and ascent.shortcuts.flat_map(it => it.skipped)
      == line.filter(spot => not ascent.line_taken.has(spot))
}
