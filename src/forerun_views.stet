// How a forerun, and a route's list of them, are sent.
import format { Flat }
import json { Json }
import ./cliff { Grade }
import ./climb_views { MoveView, ReplayView }
import ./forerun { Cause, Forerun }
import ./forerun_tally { Tally }
import ./rock { Hold, Stance }
import ./route { Spot }

pub data ForerunsView is Json { foreruns: List<ForerunView>, left: Int }

pub data ForerunView {
  number: Int,
  replay: Flat<ReplayView>,
  holds: List<Hold>,
  line: List<Spot>,
  grade: Grade?,
  hardest_move: MoveView?,
  next_hold: Spot?,
  stopped_by: Cause?,
}

ForerunView is Json { writes_null = true }

pub fn list_of(tally: Tally, now: Moment) -> ForerunsView {
  claim result.foreruns.size == tally.foreruns.size
  claim every at, view in result.foreruns {
    view.number == at + 1 and shows_forerun(view, tally.foreruns[at], tally.face.start)
  }

  claim result.left
    == if now < tally.entry.nightfall and tally.entry.progress is :waiting {
      3 - tally.foreruns.size - tally.withdrawn
    } else {
      0
    }

  ForerunsView {
    foreruns: List.filled_by(
      tally.foreruns.size,
      at => view_of(at + 1, tally.foreruns[at], tally.face.start),
    ),
    left: tally.left(now),
  }
}

pub fn view_of(number: Int, made: Forerun, start: Stance) -> ForerunView {
  claim result.number == number and shows_forerun(result, made, start)

  Forerun { route, climb, stop } = made
  ForerunView {
    number,
    replay: Flat(climb_views.replay_of(route.name, climb, start)),
    holds: route.holds,
    line: route.line,
    grade: climb.ascent?.grade,
    hardest_move: climb.ascent.map(it => climb_views.move_view(climb, start, it.hardest)),
    next_hold: stop?.next_hold,
    stopped_by: stop?.cause,
  }
}

// This takes the view apart, so a new field won't compile until it's listed here.
spec fn shows_forerun(view: ForerunView, made: Forerun, start: Stance) -> Bool {
  ForerunView { number: _, replay, holds, line, grade, hardest_move, next_hold, stopped_by } = view
  climb_views.shows_climb(replay.value, made.climb, start)
    and replay.value.route == made.route.name
    and holds == made.route.holds
    and line == made.route.line
    and (next_hold, stopped_by) == (made.stop?.next_hold, made.stop?.cause)
    and match made.climb.ascent {
      some(ascent) => grade == ascent.grade
        and hardest_move is some(move)
        and climb_views.shows_move(move, made.climb.steps, start, ascent.hardest)
      none => grade is none and hardest_move is none
    }
}
