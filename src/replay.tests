import time { Date }
import ./cliff
import ./fixtures { bare_face, jug }
import ./moves { climbers }

const wall = Wall(bare_face(200), [jug(200, 50)])
const pia = climbers[0]

const way_up = [
  Move { limb: :left_foot, to: jug(200, 50) },
  Move { limb: :right_foot, to: jug(200, 50) },
  Move { limb: :left_hand, to: jug(200, 200) },
  Move { limb: :right_hand, to: jug(200, 200) },
]

test "a replay gives her stance after each move" {
  steps = replay(wall, pia, way_up) else panic("she can climb that")
  expect steps.map(step => step.stance.left_foot.y) == [50, 50, 50, 50]
  expect steps.map(step => step.stance.right_hand.y) == [130, 130, 130, 200]
}

test "a replay refuses a move that's out of reach, or to a hold that isn't there" {
  expect replay(wall, pia, way_up[2..]) is none
  expect replay(wall, climbers[4], way_up[2..]) is not none
  expect replay(wall, pia, [Move { limb: :left_foot, to: jug(200, 40) }]) is none
}

test "fatigue adds up until she's too tired to move" {
  chip = Hold { x: 220, y: 30, kind: :chip }
  (up, down) = (
    Move { limb: :right_foot, to: chip },
    Move { limb: :right_foot, to: wall.face.start.right_foot },
  )
  overhang = Wall(Face { ..wall.face, bands: [rock.Band { from_y: 0, slope: :overhang }] }, [chip])
  weak = Climber { ..pia, stamina: 5 }
  expect replay(overhang, weak, [up, down]) is not none
  expect replay(overhang, weak, [up, down, up]) is none
}

test "every climber can stand at each week's start" (week: Date) {
  start = cliff.invent_brief(week).face.start
  expect climbers.all(climber => climber.fits(start))
}
