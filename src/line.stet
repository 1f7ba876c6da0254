// What it means to keep to the setter's line. The start, the line's holds and the finish are
// numbered in that order, from 0.
import ./moves { Move, Step }
import ./rock { Face, Hold, Stance }
import ./route { Spot }

pub data Line { spots: List<Spot>, finish: Hold }

pub fn Line.new(face: Face, spots: [Spot]) -> Line { Line { spots, finish: face.finish } }

// A hold that's off the line gets 0, as the start does, so no hand may move to either.
fn Line.number_of(self, hold: Hold) -> Int {
  if hold == @finish { return @spots.size + 1 }
  1 + (@spots.find(Spot.of(hold)) else return 0)
}

fn Line.lead(self, stance: Stance) -> Int {
  max(@number_of(stance.left_hand), @number_of(stance.right_hand))
}

// A hand goes only to a later hold than it leaves, and at most one past her leading hand's.
pub fn Line.allows(self, before: Stance, move: Move) -> Bool {
  not move.limb.is_hand()
    or @number_of(moves.hold_of(before, move.limb)) < @number_of(move.to) <= @lead(before) + 1
}

// Whether each of these steps, from `start` on, keeps to the line.
pub fn Line.is_kept(self, start: Stance, steps: [Step]) -> Bool {
  var before = start
  for step in steps {
    if not @allows(before, step.move) { return false }
    before = step.stance
  }

  true
}

// How far she has got. Both hands on the finish is further than one.
pub fn Line.progress(self, stance: Stance) -> Int {
  if stance.left_hand == @finish and stance.right_hand == @finish { @end() } else { @lead(stance) }
}

// The progress of a climber who has finished.
pub fn Line.end(self) -> Int { @spots.size + 2 }
