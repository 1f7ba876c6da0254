// The climbers, the moves that they can make, and what each move costs them.
import json { Json }
import ./rock { Face, Hold, Stance }

// `reach` is the furthest that a hand can be from a foot, `span` from the other hand, and `stride`
// one foot from the other. `strength` is the greatest strain that she can bear in one move, and
// `stamina` is how tired she can get between rests.
pub data Climber {
  name: Text,
  reach: Length,
  span: Length,
  stride: Length,
  strength: Int,
  stamina: Int,
}

pub Climber is Json

pub type Length = Int where 1 <= it <= 300

// The small climbers are strong and the tall ones less so, and so each has a use for the same rock.
pub const climbers: List<Climber> = [
  Climber { name: "pia", reach: 175, span: 125, stride: 95, strength: 56, stamina: 130 },
  Climber { name: "noor", reach: 190, span: 135, stride: 105, strength: 46, stamina: 150 },
  Climber { name: "greta", reach: 205, span: 145, stride: 115, strength: 50, stamina: 100 },
  Climber { name: "imani", reach: 220, span: 155, stride: 125, strength: 46, stamina: 80 },
  Climber { name: "solveig", reach: 240, span: 170, stride: 135, strength: 40, stamina: 70 },
]

pub type Limb = left_hand | right_hand | left_foot | right_foot

pub fn Limb.is_hand(self) -> Bool { self is :left_hand | :right_hand }

pub data Move { limb: Limb, to: Hold }

pub fn hold_of(stance: Stance, limb: Limb) -> Hold {
  match limb {
    :left_hand => stance.left_hand
    :right_hand => stance.right_hand
    :left_foot => stance.left_foot
    :right_foot => stance.right_foot
  }
}

pub fn Move.applied_to(self, stance: Stance) -> Stance {
  match @limb {
    :left_hand => Stance { ..stance, left_hand: @to }
    :right_hand => Stance { ..stance, right_hand: @to }
    :left_foot => Stance { ..stance, left_foot: @to }
    :right_foot => Stance { ..stance, right_foot: @to }
  }
}

// How far a left limb may cross over to the right of its partner.
const max_crossing = 30

// How far her higher foot has to be below her lower hand.
const min_crouch = 50

fn squared_gap(a: Hold, b: Hold) -> Int { a.squared_distance(b.x, b.y) }

fn squared_extent(stance: Stance) -> Int {
  Stance { left_hand, right_hand, left_foot, right_foot } = stance
  max(
    max(squared_gap(left_hand, left_foot), squared_gap(left_hand, right_foot)),
    max(squared_gap(right_hand, left_foot), squared_gap(right_hand, right_foot)),
  )
}

fn crouch(stance: Stance) -> Int {
  min(stance.left_hand.y, stance.right_hand.y) - max(stance.left_foot.y, stance.right_foot.y)
}

fn is_pair(left: Hold, right: Hold, limit: Length) -> Bool {
  squared_gap(left, right) <= limit * limit
    and left.x <= right.x + max_crossing
    and (left != right or left.kind.is_wide)
}

pub fn Climber.fits(self, stance: Stance) -> Bool {
  crouch(stance) >= min_crouch
    and is_pair(stance.left_hand, stance.right_hand, @span)
    and is_pair(stance.left_foot, stance.right_foot, @stride)
    and squared_extent(stance) <= @reach * @reach
    and stance.left_hand.kind.takes_hands
    and stance.right_hand.kind.takes_hands
}

// Returns how hard a move is for someone of her size, whether or not she's strong enough for it.
pub fn Climber.strain(self, face: Face, before: Stance, move: Move) -> Size {
  after = move.applied_to(before)
  slope = face.slope_at(min(after.left_hand.y, after.right_hand.y))
  support_strain(before, move) + @posture_strain(after) + slope.strain
}

// While one limb moves, the other three carry her.
fn support_strain(stance: Stance, move: Move) -> Size {
  (left, right) = (stance.left_hand, stance.right_hand)
  match move.limb {
    :left_hand => hanging_strain(stance, right) + move.to.kind.grip / 2
    :right_hand => hanging_strain(stance, left) + move.to.kind.grip / 2
    :left_foot => (left.kind.grip + right.kind.grip) / 2 + stance.right_foot.kind.footing
    :right_foot => (left.kind.grip + right.kind.grip) / 2 + stance.left_foot.kind.footing
  }
}

// Hanging by one hand is harder if it's out to the side of both feet, since she tends to swing.
fn hanging_strain(stance: Stance, hand: Hold) -> Size {
  (left, right) = (stance.left_foot, stance.right_foot)
  off_balance = max(0, max(min(left.x, right.x) - hand.x, hand.x - max(left.x, right.x)))
  hand.kind.grip + left.kind.footing + right.kind.footing + off_balance / 10
}

// Being stretched out costs the short climbers most, and being bunched up costs the tall ones.
fn Climber.posture_strain(self, stance: Stance) -> Size {
  stretch = max(0, 100 * squared_extent(stance).isqrt() / @reach - 70)
  cramp = max(0, 45 - 100 * crouch(stance) / @reach)
  stretch / 2 + cramp / 2
}

// She can shake out her arms with both feet on wide holds, and a hand on a rung. A jug will do as
// well, except on an overhang.
fn is_rest(face: Face, stance: Stance) -> Bool {
  stance.left_foot.kind.is_wide
    and stance.right_foot.kind.is_wide
    and (is_resting_hold(face, stance.left_hand) or is_resting_hold(face, stance.right_hand))
}

fn is_resting_hold(face: Face, hold: Hold) -> Bool {
  hold.kind is :rung or (hold.kind is :jug and face.slope_at(hold.y) is not :overhang)
}

// A move that has been made, and how it left her. If she `rests` after it, her fatigue is 0.
pub data Step { move: Move, stance: Stance, strain: Size, rests: Bool, fatigue: Size }

// Returns none if she can't make this move, from this stance and as tired as she is.
pub fn Climber.try_move(self, face: Face, before: Stance, fatigue: Size, move: Move) -> Step? {
  stance = move.applied_to(before)
  if hold_of(before, move.limb) == move.to or not @fits(stance) { return none }

  strain = @strain(face, before, move)
  tired = fatigue + strain / 5
  if strain > @strength or tired > @stamina { return none }

  rests = is_rest(face, stance)
  Step { move, stance, strain, rests, fatigue: if rests { 0 } else { tired } }
}
