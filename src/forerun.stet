// Having one climber try a route for its setter, while she keeps to the line.
import ./line { Line, keeps_to_line }
import ./moves { Climber, Step }
import ./replay { Wall }
import ./report { Climb }
import ./rock { Face }
import ./route { Route, Spot }
import ./search
import ./shortcuts

pub const max_per_night = 3

// The route is kept with her climb, since the setter may replace it afterward. `stop` is none if
// she finished.
pub data Forerun { route: Route, climb: Climb, stop: Stop? }

// `next_hold` is the first hold of the line that she didn't take, or else the finish.
pub data Stop { next_hold: Spot, cause: Cause }

pub type Cause = stamina | strength | reach

fn forerun_of(face: Face, route: Route, climber: Climber) -> Forerun {
  claim result.route == route and result.climb.climber == climber
  claim is_true_forerun(face, result)

  climb = report.send_along_line(face, route, climber)
  if climb.ascent is not none { return Forerun { route, climb, stop: none } }

  stop = Stop {
    next_hold: next_hold(face, route.line, climb.steps),
    cause: cause(face, route, climb),
  }

  Forerun { route, climb, stop }
}

// A forerun, with the face that it was made on. She climbs outside the store, and this is how the
// change that saves her forerun knows that it's a true one.
pub type Trial { pub readonly face: Face, pub readonly forerun: Forerun }
  claim is_true_forerun(@face, @forerun)

pub fn Trial.of(face: Face, route: Route, climber: Climber) -> Trial {
  claim result.forerun.route == route and result.forerun.climb.climber == climber

  Trial { face, forerun: forerun_of(face, route, climber) }
}

fn next_hold(face: Face, spots: [Spot], steps: [Step]) -> Spot {
  claim is_next_hold(face, spots, steps, result)

  missed = spots.first_where(spot => {
    not steps.any(step => step.move.limb.is_hand() and spot.has(step.move.to))
  })

  missed else Spot.of(face.finish)
}

// What she'd need more of to get further than she did.
fn cause(face: Face, route: Route, climb: Climb) -> Cause {
  (wall, line) = (Wall(face, route.holds), Line { face, spots: route.line })
  further = line.progress(climb.stance_after(climb.steps.size, face.start)) + 1
  tireless = Climber { ..climb.climber, stamina: Int.max_value() }
  if search.can_get_to(wall, line, tireless, further) { return :stamina }

  mighty = Climber { ..tireless, strength: Int.max_value() }
  if search.can_get_to(wall, line, mighty, further) { :strength } else { :reach }
}

// It can be replayed on its own route's holds, keeps to that route's line, and says where it ended.
// It's opaque so that the proofs about the store don't look inside a climb.
pub spec fn is_true_forerun(face: Face, made: Forerun) -> Bool {
  opaque
  Forerun { route, climb, stop } = made
  report.is_true_account(face, route, climb)
    and keeps_to_line(face, route.line, climb.steps)
    and (stop is none) == (climb.ascent is not none)
    and if stop is some(it) { is_next_hold(face, route.line, climb.steps, it.next_hold) }
}

spec fn is_next_hold(face: Face, spots: [Spot], steps: [Step], next: Spot) -> Bool {
  missed = spots.first_where(spot => not steps.any(step => shortcuts.takes(step, spot)))
  next == (missed else Spot { x: face.finish.x, y: face.finish.y })
}
