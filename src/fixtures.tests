// Small faces for tests to build on.
import ./cliff { Brief, Kit }
import ./rock { Across, Band, Face, Hold, Stance, Up }

pub fn jug(x: Across, y: Up) -> Hold { Hold { x, y, kind: :jug } }

// Vertical rock with nothing on it but a start at (200, 130), and a finish straight above that.
pub fn bare_face(finish_y: Up) -> Face {
  Face {
    start: Stance {
      left_hand: jug(200, 130),
      right_hand: jug(200, 130),
      left_foot: Hold { x: 180, y: 0, kind: :ground },
      right_foot: Hold { x: 220, y: 0, kind: :ground },
    },
    finish: jug(200, finish_y),
    natural_holds: [],
    weak_patches: [],
    bands: [Band { from_y: 0, slope: :vertical }],
  }
}

pub fn brief_for(face: Face) -> Brief {
  Brief { requested_grade: 5, kit: Kit { rungs: 1, holds: 2 }, face }
}
