// Replaying a list of moves from the start. Whatever the search proposes comes through here before
// anyone sees it, so these claims hold for each climb that's reported.
import ./moves { Climber, Move, Step }
import ./rock { Face, Hold, Stance }

// A face, with every hold that's on it. The setter's line isn't here, so no climber can know it.
pub data Wall { face: Face, holds: List<Hold> }

pub fn Wall.new(face: Face, placed: [Hold]) -> Wall {
  // No hold is made up, and none is hidden from the climbers.
  claim result.face == face
  claim every hold: Hold { result.holds.has(hold) == is_on_route(face, placed, hold) }

  Wall { face, holds: face.holds() + placed }
}

// Returns none unless she can make each of the moves in turn.
pub fn replay(wall: Wall, climber: Climber, moves: [Move]) -> List<Step>? {
  claim if result is some(steps) {
    is_fair(wall.face, climber, steps)
      and steps.size == moves.size
      and every i, step in steps { step.move == moves[i] and wall.holds.has(step.move.to) }
  }

  var steps = List<Step>(), stance = wall.face.start, fatigue: Size = 0
  for done, move in moves {
    invariant steps.size == done and stance == stance_before(wall.face, steps, done)
    invariant fatigue == fatigue_before(steps, done)
    invariant is_fair(wall.face, climber, steps)

    if not wall.holds.has(move.to) { return none }
    step = try climber.try_move(wall.face, stance, fatigue, move)
    steps.push(step)
    stance = step.stance
    fatigue = step.fatigue
  }

  steps
}

// The search and the plain one that it's tested against share `try_move`. If that refused a fair
// move, both would miss the same easier way.
pub proof fn no_fair_move_is_refused(
  face: Face,
  climber: Climber,
  before: Stance,
  fatigue: Size,
  move: Move,
  after: Stance,
) {
  require moves_one_limb(before, move, after)
  require is_within_reach(climber, after) and is_a_posture(after)

  spec strain = climber.strain(face, before, move)
  claim if strain <= climber.strength and fatigue + strain / 5 <= climber.stamina {
    if climber.try_move(face, before, fatigue, move) returns step { step is not none }
  }
}

// The rest restates the spec's rules for the claims, without using the code that enforces them. It
// takes only `Climber.strain` from there, which defines a move's strain.

// The setter placed this hold, or the week's face came with it.
pub spec fn is_on_route(face: Face, placed: [Hold], hold: Hold) -> Bool {
  placed.has(hold)
    or face.natural_holds.has(hold)
    or hold == face.finish
    or hold == face.start.left_hand
    or hold == face.start.right_hand
    or hold == face.start.left_foot
    or hold == face.start.right_foot
}

pub spec fn is_fair(face: Face, climber: Climber, steps: [Step]) -> Bool {
  every i, step in steps {
    moves_one_limb(stance_before(face, steps, i), step.move, step.stance)
      and is_within_reach(climber, step.stance)
      and is_a_posture(step.stance)
      and step.strain == climber.strain(face, stance_before(face, steps, i), step.move)
      and step.strain <= climber.strength
      and tires_her(climber, fatigue_before(steps, i), step)
      and step.rests == can_rest(face, step.stance)
  }
}

pub spec fn stance_before(face: Face, steps: [Step], i: Int) -> Stance {
  steps.get(i - 1)?.stance else face.start
}

spec fn fatigue_before(steps: [Step], i: Int) -> Int { steps.get(i - 1)?.fatigue else 0 }

// The limb that's named goes to the hold that's named, and the other three stay where they were.
spec fn moves_one_limb(before: Stance, move: Move, after: Stance) -> Bool {
  after != before
    and after.left_hand == (if move.limb is :left_hand { move.to } else { before.left_hand })
    and after.right_hand == (if move.limb is :right_hand { move.to } else { before.right_hand })
    and after.left_foot == (if move.limb is :left_foot { move.to } else { before.left_foot })
    and after.right_foot == (if move.limb is :right_foot { move.to } else { before.right_foot })
}

spec fn is_within_reach(climber: Climber, stance: Stance) -> Bool {
  is_within(climber.reach, stance.left_hand, stance.left_foot)
    and is_within(climber.reach, stance.left_hand, stance.right_foot)
    and is_within(climber.reach, stance.right_hand, stance.left_foot)
    and is_within(climber.reach, stance.right_hand, stance.right_foot)
    and is_within(climber.span, stance.left_hand, stance.right_hand)
    and is_within(climber.stride, stance.left_foot, stance.right_foot)
}

spec fn is_within(length: Int, a: Hold, b: Hold) -> Bool {
  (a.x - b.x) * (a.x - b.x) + (a.y - b.y) * (a.y - b.y) <= length * length
}

// Her hands are on handholds and 50 cm or more above her feet, and neither pair is tangled.
spec fn is_a_posture(stance: Stance) -> Bool {
  Stance { left_hand, right_hand, left_foot, right_foot } = stance
  left_hand.kind is not :chip | :ground
    and right_hand.kind is not :chip | :ground
    and min(left_hand.y, right_hand.y) >= max(left_foot.y, right_foot.y) + 50
    and is_untangled(left_hand, right_hand)
    and is_untangled(left_foot, right_foot)
}

spec fn is_untangled(left: Hold, right: Hold) -> Bool {
  left.x - right.x <= 30 and (left != right or has_room_for_two(left))
}

spec fn has_room_for_two(hold: Hold) -> Bool { hold.kind is not :pocket | :crimp | :chip }

// She needs the stamina for a move even if it takes her to a rest, and only a rest refreshes her.
spec fn tires_her(climber: Climber, before: Int, step: Step) -> Bool {
  tired = before + step.strain / 5
  tired <= climber.stamina and step.fatigue == if step.rests { 0 } else { tired }
}

spec fn can_rest(face: Face, stance: Stance) -> Bool {
  has_room_for_two(stance.left_foot)
    and has_room_for_two(stance.right_foot)
    and (is_restful(face, stance.left_hand) or is_restful(face, stance.right_hand))
}

spec fn is_restful(face: Face, hold: Hold) -> Bool {
  hold.kind is :rung or (hold.kind is :jug and not overhangs(face, hold.y))
}

// An overhanging band begins at or below this height, and the later ones all begin above it.
spec fn overhangs(face: Face, y: Int) -> Bool {
  any i, band in face.bands {
    band.slope is :overhang
      and band.from_y <= y
      and every later in i + 1..face.bands.size { face.bands[later].from_y > y }
  }
}
