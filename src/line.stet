// What it means to keep to the setter's line. The start, the line's holds and the finish are
// numbered in that order, from 0.
import ./moves { Climber, Move, Step }
import ./replay { stance_before }
import ./rock { Face, Hold, Stance }
import ./route { Spot }
import ./shortcuts { takes }

pub data Line { face: Face, spots: List<Spot> }

// A hold that's off the line gets 0, as the start does, so no hand may move to either.
fn Line.number_of(self, hold: Hold) -> Int {
  if hold == @face.start.left_hand or hold == @face.start.right_hand { return 0 }
  if hold == @face.finish { return @spots.size + 1 }
  1 + (@spots.find(Spot.of(hold)) else return 0)
}

fn Line.lead(self, stance: Stance) -> Int {
  max(@number_of(stance.left_hand), @number_of(stance.right_hand))
}

// A hand goes only to a later hold than it leaves, and at most one past her leading hand's.
pub fn Line.allows(self, before: Stance, move: Move) -> Bool {
  claim result == is_in_turn(@face, @spots, before, move)

  not move.limb.is_hand()
    or @number_of(moves.hold_of(before, move.limb)) < @number_of(move.to) <= @lead(before) + 1
}

// Whether each of these steps, from the start on, keeps to the line.
pub fn Line.is_kept(self, steps: [Step]) -> Bool {
  claim result == keeps_to_line(@face, @spots, steps)

  var before = @face.start
  for step in steps {
    if not @allows(before, step.move) { return false }
    before = step.stance
  }

  true
}

// How far she has got. Both hands on the finish is further than one.
pub fn Line.progress(self, stance: Stance) -> Int {
  has_finished = stance.left_hand == @face.finish and stance.right_hand == @face.finish
  if has_finished { @end() } else { @lead(stance) }
}

// The progress of a climber who has finished.
pub fn Line.end(self) -> Int { @spots.size + 2 }

// The rest restates the rule for the claims, without using the code that enforces it.

pub spec fn keeps_to_line(face: Face, spots: [Spot], steps: [Step]) -> Bool {
  every i, step in steps {
    is_in_turn(face, spots, stance_before(face, steps, i), step.move)
  }
}

spec fn is_in_turn(face: Face, spots: [Spot], before: Stance, move: Move) -> Bool {
  (left, right) = (place(face, spots, before.left_hand), place(face, spots, before.right_hand))
  to = place(face, spots, move.to)
  match move.limb {
    :left_hand => left < to and (to <= left + 1 or to <= right + 1)
    :right_hand => right < to and (to <= left + 1 or to <= right + 1)
    :left_foot | :right_foot => true
  }
}

spec fn place(face: Face, spots: [Spot], hold: Hold) -> Int {
  if hold == face.start.left_hand or hold == face.start.right_hand { return 0 }
  if hold == face.finish { return spots.size + 1 }
  if spots.find(Spot { x: hold.x, y: hold.y }) is some(at) { at + 1 } else { 0 }
}

// What the rule is for: by the time that a hand is on the finish, her hands have taken every hold
// of the line, so a forerun can't grade a line by a way that leaves out its crux.
pub proof fn no_hold_is_skipped(face: Face, spots: [Spot], climber: Climber, steps: [Step]) {
  require replay.is_fair(face, climber, steps) and keeps_to_line(face, spots, steps)
  require face.finish != face.start.left_hand and face.finish != face.start.right_hand

  spec end = stance_before(face, steps, steps.size)
  claim if end.left_hand == face.finish or end.right_hand == face.finish {
    every spot in spots { steps.any(step => takes(step, spot)) }
  }

  takes_up_to_her_lead(face, spots, climber, steps, steps.size)
}

proof fn takes_up_to_her_lead(
  face: Face,
  spots: [Spot],
  climber: Climber,
  steps: [Step],
  done: Int,
) {
  require replay.is_fair(face, climber, steps) and keeps_to_line(face, spots, steps)
  require 0 <= done <= steps.size
  decreases done

  spec stance = stance_before(face, steps, done)
  spec lead = max(place(face, spots, stance.left_hand), place(face, spots, stance.right_hand))
  claim every at in 0..min(lead, spots.size) { steps.any(step => takes(step, spots[at])) }

  if done > 0 { takes_up_to_her_lead(face, spots, climber, steps, done - 1) }
}
