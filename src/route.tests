import ./fixtures { bare_face, brief_for, jug }
import ./rock { WeakPatch }

// This allows one rung and two holds.
const brief = brief_for(Face {
  ..bare_face(770),
  natural_holds: [jug(300, 300), Hold { x: 300, y: 200, kind: :chip }],
  weak_patches: [WeakPatch { x: 100, y: 400, radius: 50 }],
})

fn rung(y: Up) -> Hold { Hold { x: 200, y, kind: :rung } }

fn flaw_in(holds: [Hold], line: [Spot] = [Spot { x: 300, y: 300 }]) -> Flaw? {
  Route { name: "Arete", holds, line }.flaw(brief)
}

test "the whole kit may be used, and no more" {
  expect flaw_in([]) is none
  expect flaw_in([rung(200), jug(200, 240), jug(200, 280)]) is none
  expect flaw_in([rung(200), rung(240)]) == :too_many_rungs
  expect flaw_in([jug(200, 200), jug(200, 240), jug(200, 280)]) == :too_many_holds
  expect flaw_in([Hold { x: 200, y: 200, kind: :ground }]) == :not_in_kit(0)
}

test "a hold needs sound rock with room on it" {
  expect flaw_in([rung(200), jug(100, 420)]) == :blocked(1, :weak_rock)
  expect flaw_in([rung(200), jug(200, 200)]) == :blocked(1, :another_hold)
  expect flaw_in([each(jug(310, 300), jug(200, 150))]) == :blocked(0, :another_hold)
  expect flaw_in([jug(0, 800)]) == :blocked(0, :out_of_bounds)
}

test "the line is made of handholds between the start and the finish, each named once" {
  (placed, natural) = (Spot { x: 200, y: 200 }, Spot { x: 300, y: 300 })
  expect flaw_in([rung(200)], [placed, natural]) is none
  expect flaw_in([rung(200)], []) == :no_line
  expect flaw_in([rung(200)], [placed, natural, placed]) == :repeated_in_line(2)

  (x, y) = each((0, 0), (300, 200), (200, 130), (200, 770))
  expect flaw_in([rung(200)], [placed, Spot { x, y }]) == :not_a_handhold(1)
}
