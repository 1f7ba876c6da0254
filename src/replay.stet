// Replaying a list of moves from the start. Whatever the search proposes comes through here before
// anyone sees it, so these claims hold for each climb that's reported.
import ./moves { Climber, Move, Step }
import ./rock { Face, Hold, Stance }

// A face, with every hold that's on it. The setter's line isn't here, so no climber can know it.
pub data Wall { face: Face, holds: List<Hold> }

pub fn Wall.new(face: Face, placed: [Hold]) -> Wall { Wall { face, holds: face.holds() + placed } }

// Returns none unless she can make each of the moves in turn.
pub fn replay(wall: Wall, climber: Climber, moves: [Move]) -> List<Step>? {
  claim if result is some(steps) {
    is_fair(wall, climber, steps)
      and steps.size == moves.size
      and every i, step in steps { step.move == moves[i] }
  }

  var steps = List<Step>(), stance = wall.face.start, fatigue: Size = 0
  for done, move in moves {
    invariant steps.size == done and stance == stance_before(wall, steps, done)
    invariant is_fair(wall, climber, steps)

    if not wall.holds.has(move.to) { return none }
    step = try climber.try_move(wall.face, stance, fatigue, move)
    steps.push(step)
    stance = step.stance
    fatigue = step.fatigue
  }

  steps
}

// The rest restates the spec's rules for the claims, without using the code that enforces them.

pub spec fn is_fair(wall: Wall, climber: Climber, steps: [Step]) -> Bool {
  every i, step in steps {
    moves_one_limb(stance_before(wall, steps, i), step.move, step.stance)
      and wall.holds.has(step.move.to)
      and is_within_reach(climber, step.stance)
      and step.strain <= climber.strength
  }
}

spec fn stance_before(wall: Wall, steps: [Step], i: Int) -> Stance {
  steps.get(i - 1)?.stance else wall.face.start
}

// The limb that's named goes to the hold that's named, and the other three stay where they were.
spec fn moves_one_limb(before: Stance, move: Move, after: Stance) -> Bool {
  after != before
    and after.left_hand == (if move.limb is :left_hand { move.to } else { before.left_hand })
    and after.right_hand == (if move.limb is :right_hand { move.to } else { before.right_hand })
    and after.left_foot == (if move.limb is :left_foot { move.to } else { before.left_foot })
    and after.right_foot == (if move.limb is :right_foot { move.to } else { before.right_foot })
}

spec fn is_within_reach(climber: Climber, stance: Stance) -> Bool {
  is_within(climber.reach, stance.left_hand, stance.left_foot)
    and is_within(climber.reach, stance.left_hand, stance.right_foot)
    and is_within(climber.reach, stance.right_hand, stance.left_foot)
    and is_within(climber.reach, stance.right_hand, stance.right_foot)
    and is_within(climber.span, stance.left_hand, stance.right_hand)
    and is_within(climber.stride, stance.left_foot, stance.right_foot)
}

spec fn is_within(length: Int, a: Hold, b: Hold) -> Bool {
  (a.x - b.x) * (a.x - b.x) + (a.y - b.y) * (a.y - b.y) <= length * length
}
