// Times, faces and routes for tests to build on.
import random
import time
import ./cliff { Brief, Kit }
import ./rock { Across, Band, Face, Hold, Kind, Stance, Up }
import ./route { Route, Spot }
import ./sample

pub fn moment(text: Str) -> Moment { time.parse(text) else panic("that's a time") }

pub fn jug(x: Across, y: Up) -> Hold { Hold { x, y, kind: :jug } }

// Vertical rock with nothing on it but a start at (200, 130), and a finish straight above that.
pub fn bare_face(finish_y: Up) -> Face {
  Face {
    start: Stance {
      left_hand: jug(200, 130),
      right_hand: jug(200, 130),
      left_foot: Hold { x: 180, y: 0, kind: :ground },
      right_foot: Hold { x: 220, y: 0, kind: :ground },
    },
    finish: jug(200, finish_y),
    natural_holds: [],
    weak_patches: [],
    bands: [Band { from_y: 0, slope: :vertical }],
  }
}

pub fn brief_for(face: Face) -> Brief {
  Brief { requested_grade: 5, kit: Kit { rungs: 1, holds: 2 }, face }
}

const hold_kinds: [Kind] = [:jug, :edge, :pocket, :sloper, :crimp, :chip]

// A route that uses the week's whole kit. It's the sample ladder with some of its jugs changed, and
// the spare holds scattered beside it. The line is a random choice of all its handholds.
pub fn whole_kit_route(brief: Brief, edit rng: random.Rng) -> Route {
  var holds = sample.ladder(brief).holds
  (usual, odds) = (hold_kinds[rng.below(4)], rng.between(2, 8))
  for edit hold in holds {
    if hold.kind is :jug {
      hold.kind = if rng.below(odds) == 0 { any_kind(edit rng) } else { usual }
    }
  }

  while holds.size < brief.kit.rungs + brief.kit.holds {
    near = holds[rng.below(holds.size)]
    x = Across.of(near.x + rng.between(-70, 70)) else continue
    y = Up.of(near.y + rng.between(-30, 30)) else continue
    spare = Hold { x, y, kind: any_kind(edit rng) }
    if brief.face.obstacle_to(spare, brief.face.holds() + holds) is none { holds.push(spare) }
  }

  var line = List<Spot>()
  for hold in (holds + brief.face.natural_holds).sorted_by(it => it.y) {
    if hold.kind is not :chip and (line.is_empty() or rng.below(3) > 0) { line.push(Spot.of(hold)) }
  }

  Route { name: "Whole kit", holds, line }
}

fn any_kind(edit rng: random.Rng) -> Kind { hold_kinds[rng.below(hold_kinds.size)] }
