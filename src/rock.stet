// The rock face and what's on it. Lengths are in centimeters, with x from the left edge and y up
// from the ground.
import json { Json }

pub const width = 400
pub const height = 800

pub type Across = Int where 0 <= it <= width
pub type Up = Int where 0 <= it <= height

// `grip` is how hard it is to hang from, and `footing` how hard it is to stand on. A wide hold has
// room for both hands or both feet.
pub table Kind | grip: Size | footing: Size | is_wide: Bool | takes_hands: Bool {
  rung         | 0          | 0             | true          | true
  jug          | 4          | 1             | true          | true
  edge         | 10         | 2             | true          | true
  pocket       | 14         | 5             | false         | true
  sloper       | 18         | 4             | true          | true
  crimp        | 22         | 3             | false         | true
  chip         | 0          | 4             | false         | false
  ground       | 0          | 0             | true          | false
}

pub data Hold { x: Across, y: Up, kind: Kind }
pub Hold is Json

// Lengths are compared by their squares, so that nothing is rounded.
pub fn Hold.squared_distance(self, x: Across, y: Up) -> Int {
  (@x - x) * (@x - x) + (@y - y) * (@y - y)
}

// Where a climber's hands and feet are.
pub data Stance { left_hand: Hold, right_hand: Hold, left_foot: Hold, right_foot: Hold }

pub type Radius = Int where 1 <= it <= width

// A circle of rock that's too weak to drill.
pub data WeakPatch { x: Across, y: Up, radius: Radius }

// `strain` is added to each move that's made on such rock.
pub table Slope | strain: Size {
  slab          | 0
  vertical      | 3
  overhang      | 7
}

// A band of rock across the whole face, which goes up to the next band.
pub data Band { from_y: Up, slope: Slope }

pub data Face {
  start: Stance,
  finish: Hold,  // An ascent ends with both hands on it.
  natural_holds: List<Hold>,
  weak_patches: List<WeakPatch>,
  bands: List<Band>,  // from the ground up
}

pub Face is Json

// The holds that are there before a setter adds any.
pub fn Face.holds(self) -> List<Hold> {
  var holds = List<Hold>()
  for hold in [@start.left_foot, @start.right_foot, @start.left_hand, @start.right_hand, @finish] {
    holds.push_unique(hold)
  }

  holds + @natural_holds
}

// Rock that's below every band is vertical.
pub fn Face.slope_at(self, y: Up) -> Slope {
  @bands.last_where(band => band.from_y <= y)?.slope else :vertical
}

pub const min_spacing = 30

// Why a hold can't go somewhere.
pub type Obstacle = weak_rock | another_hold | out_of_bounds

// Returns what stops `hold` from being added to a face that has `others` on it, if anything does.
// The top and the bottom are kept clear, so that the finish is the highest hold.
pub fn Face.obstacle_to(self, hold: Hold, others: [Hold]) -> Obstacle? {
  if hold.y < min_spacing or hold.y > @finish.y - min_spacing { return :out_of_bounds }
  if @weak_patches.any(
    patch => hold.squared_distance(patch.x, patch.y) <= patch.radius * patch.radius
  ) {
    return :weak_rock
  }

  if others.any(other => hold.squared_distance(other.x, other.y) < min_spacing * min_spacing) {
    return :another_hold
  }

  none
}
