// The rock face and what's on it. Lengths are in centimeters, with x from the left edge and y up
// from the ground.
import json { Json }

pub const width = 400
pub const height = 800

pub type Across = Int where 0 <= it <= width
pub type Up = Int where 0 <= it <= height

// `grip` is how hard it is to hang from, and `footing` how hard it is to stand on. A wide hold has
// room for both hands or both feet.
pub table Kind | grip: Int | footing: Int | is_wide: Bool | takes_hands: Bool {
  rung         | 0         | 0            | true          | true
  jug          | 4         | 1            | true          | true
  edge         | 10        | 2            | true          | true
  pocket       | 14        | 5            | false         | true
  sloper       | 18        | 4            | true          | true
  crimp        | 22        | 3            | false         | true
  chip         | 0         | 4            | false         | false
  ground       | 0         | 0            | true          | false
}

pub data Hold { x: Across, y: Up, kind: Kind }
pub Hold is Json
