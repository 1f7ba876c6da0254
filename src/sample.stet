// A plain ladder up a week's face, for a new setter to start from.
import ./cliff { Brief }
import ./rock { Across, Face, Hold, Up }
import ./route { Route, Spot }

const rise = 40  // from one hold of the ladder to the next

pub fn ladder(brief: Brief) -> Route {
  Face { start, finish, .. } = brief.face
  footholds = jugs_between(brief.face, start.left_foot, start.left_hand)
  var handholds = jugs_between(brief.face, start.left_hand, finish)
  for i in 1..=brief.kit.rungs {
    handholds[i * handholds.size / (brief.kit.rungs + 1)].kind = :rung
  }

  Route { name: "The ladder", holds: footholds + handholds, line: handholds.map(it => Spot.of(it)) }
}

// Some jugs, one above another. `swerve` grows with the square of each step sideways.
type Column { jugs: List<Hold>, top_x: Across, swerve: Int }

fn Column.swerve_to(self, x: Across) -> Int { @swerve + (x - @top_x) * (x - @top_x) }

// Returns the straightest column that gets around the weak rock and the natural holds.
fn jugs_between(face: Face, bottom: Hold, top: Hold) -> List<Hold> {
  var columns: List<Column> = [Column { jugs: [], top_x: bottom.x, swerve: 0 }]
  for y in bottom.y + rise..=top.y - rock.min_spacing by rise {
    columns = free_jugs(face, y).map(jug => {
      below = straightest(columns, jug.x)
      Column { jugs: below.jugs + [jug], top_x: jug.x, swerve: below.swerve_to(jug.x) }
    })
  }

  straightest(columns, top.x).jugs
}

fn straightest(columns: [Column], x: Across) -> Column {
  columns.min_by(it => it.swerve_to(x)) else panic("there's sound rock at every height")
}

fn free_jugs(face: Face, y: Up) -> List<Hold> {
  others = face.holds()
  row = List.filled_by(rock.width / 10 + 1, i => Hold { x: 10 * i, y, kind: :jug })
  row.filter(jug => face.obstacle_to(jug, others) is none)
}
