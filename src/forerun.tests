import ./fixtures { bare_face, jug }
import ./moves { climbers }
import ./rock { Hold, Kind }

// Footholds for the start, and then a line of one kind of hold at these heights.
fn ladder_of(kind: Kind, heights: [Int]) -> Route {
  line = heights.map(y => Hold { x: 200, y, kind })
  Route { name: "Arete", holds: [jug(200, 40), jug(200, 80)] + line, line: line.map(Spot.of) }
}

fn stop_at(y: Int, cause: Cause) -> Stop { Stop { next_hold: Spot { x: 200, y }, cause } }

const greta = climbers[2]

test "a climber who finishes takes every hold of the line in turn, and nothing stops her" {
  route = ladder_of(:jug, [170, 210, 250])
  tried = forerun_of(bare_face(290), route, climbers[each(0..climbers.size)])
  ascent = tried.climb.ascent else panic("she got up")
  expect tried.route == route and tried.stop is none
  expect ascent.line_taken == route.line and ascent.shortcuts.is_empty()
}

test "she's stopped by stamina, by strength or by reach" {
  (face, route) = (bare_face(290), ladder_of(:edge, [170, 210, 250]))
  expect forerun_of(face, route, Climber { ..greta, stamina: 0 }).stop == stop_at(170, :stamina)
  expect forerun_of(face, route, Climber { ..greta, strength: 0 }).stop == stop_at(170, :strength)
  expect forerun_of(face, ladder_of(:edge, [170, 500, 210]), greta).stop?.next_hold.y == 500
  expect forerun_of(bare_face(770), route, greta).stop == stop_at(770, :reach)
}

test "if she needs both stamina and strength, she's stopped by strength" {
  spent = Climber { ..greta, stamina: 0, strength: 0 }
  expect forerun_of(bare_face(290), ladder_of(:jug, [170]), spent).stop == stop_at(170, :strength)
}

test "what stops her is what she lacks for the next hold, and not for the finish" {
  tired = Climber { ..greta, stamina: 0 }
  expect forerun_of(bare_face(770), ladder_of(:jug, [170]), tired).stop == stop_at(170, :stamina)
}

test "one hand on the finish is no ascent" {
  // She can catch the finish from the rung, but she's too weak to hang from it.
  face = Face { ..bare_face(210), finish: Hold { x: 200, y: 210, kind: :sloper } }
  tried = forerun_of(face, ladder_of(:rung, [170]), Climber { ..climbers[4], strength: 25 })
  expect tried.climb.steps.last()?.move.to == face.finish
  expect tried.climb.ascent is none and tried.stop == stop_at(210, :strength)
}
