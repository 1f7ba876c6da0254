import ./fixtures { bare_face, jug }
import ./moves { Limb, Move }

const face = bare_face(770)

fn at(y: Int) -> Spot { Spot { x: 200, y } }

fn step_to(limb: Limb, y: Int) -> Step {
  Step {
    move: Move { limb, to: jug(200, y) },
    stance: face.start,
    strain: 0,
    rests: false,
    fatigue: 0,
  }
}

test "the line taken leaves out feet, repeats, the start and the finish" {
  steps = [
    step_to(:left_hand, 200),
    step_to(:left_foot, 50),
    step_to(:left_hand, 130),
    step_to(:right_hand, 250),
    step_to(:left_hand, 200),
    step_to(:left_hand, 770),
  ]
  expect line_taken(face, steps) == [at(200), at(250)]
}

test "each run of skipped holds is one shortcut" {
  line = [200, 300, 400, 500, 600, 700].map(y => at(y))
  expect shortcuts(face, line, line).is_empty()
  expect shortcuts(face, line, [at(300), at(450), at(600)]) == [
    Shortcut { after: at(130), skipped: [at(200)], before: at(300) },
    Shortcut { after: at(300), skipped: [at(400), at(500)], before: at(600) },
    Shortcut { after: at(600), skipped: [at(700)], before: at(770) },
  ]
  expect shortcuts(face, line, []) == [Shortcut { after: at(130), skipped: line, before: at(770) }]
}
