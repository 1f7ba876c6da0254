// A route, as its setter designed it, and the rules of setting.
import json { Json }
import ./cliff { Brief }
import ./replay { is_on_route }
import ./rock { Across, Face, Hold, Obstacle, Up }

pub type RouteName = Text where 1 <= it.char_count() <= 80

// A place on the face. No two holds share one, so it's also how a setter names a hold.
pub data Spot { x: Across, y: Up }
pub Spot is Json

// `holds` are the rungs and holds that the setter placed. `line` is the holds that they mean the
// climbers' hands to take between the start and the finish, in order. It may include natural ones.
pub data Route { name: RouteName, holds: List<Hold>, line: List<Spot> }

// A reason to refuse a route. `at` is a position in its holds, or in its line.
pub type Flaw =
  | too_many_rungs
  | too_many_holds
  | not_in_kit(at: Size)
  | blocked(at: Size, by: Obstacle)
  | no_line
  | not_a_handhold(at: Size)
  | repeated_in_line(at: Size)

// Returns the first rule of setting that the route breaks.
pub fn Route.flaw(self, brief: Brief) -> Flaw? {
  claim (result is none) == (is_allowed(@holds, brief) and is_a_line(@line, @holds, brief.face))

  placement_flaw(@holds, brief) else @line_flaw(brief.face)
}

fn placement_flaw(placed: [Hold], brief: Brief) -> Flaw? {
  claim (result is none) == is_allowed(placed, brief)

  if placed.count(hold => hold.kind is :rung) > brief.kit.rungs { return :too_many_rungs }
  if placed.count(hold => hold.kind is not :rung) > brief.kit.holds { return :too_many_holds }

  var others = brief.face.holds()
  for at, hold in placed {
    invariant every other: Hold {
      others.has(other) == is_on_route(brief.face, placed[..at], other)
    }

    invariant every i in 0..at { has_room(brief.face, placed[..i], placed[i]) }

    if hold.kind is :ground { return :not_in_kit(at) }
    if brief.face.obstacle_to(hold, others) is some(by) { return :blocked(at, by) }
    others.push(hold)
  }

  none
}

// The rules of setting, for the claims.
spec fn is_allowed(placed: [Hold], brief: Brief) -> Bool {
  placed.count(hold => hold.kind is :rung) <= brief.kit.rungs
    and placed.count(hold => hold.kind is not :rung) <= brief.kit.holds
    and every hold in placed {
      every patch in brief.face.weak_patches {
        (hold.x - patch.x) * (hold.x - patch.x) + (hold.y - patch.y) * (hold.y - patch.y)
          > patch.radius * patch.radius
      }
    }
    and every i, hold in placed { has_room(brief.face, placed[..i], hold) }
}

spec fn has_room(face: Face, earlier: [Hold], hold: Hold) -> Bool {
  hold.kind is not :ground and 30 <= hold.y <= face.finish.y - 30 and every other: Hold {
    if is_on_route(face, earlier, other) {
      (hold.x - other.x) * (hold.x - other.x) + (hold.y - other.y) * (hold.y - other.y) >= 30 * 30
    }
  }
}

spec fn is_a_line(line: [Spot], placed: [Hold], face: Face) -> Bool {
  line.size > 0 and every i, spot in line {
    not line[..i].has(spot) and any hold in face.natural_holds + placed {
      hold.x == spot.x and hold.y == spot.y and hold.kind is not :chip | :ground
    }
  }
}

fn Route.line_flaw(self, face: Face) -> Flaw? {
  claim (result is none) == is_a_line(@line, @holds, face)

  if @line.is_empty() { return :no_line }
  handholds = (face.natural_holds + @holds).filter(hold => hold.kind.takes_hands)
  for at, spot in @line {
    if not handholds.any(hold => spot.has(hold)) { return :not_a_handhold(at) }
    if @line[..at].has(spot) { return :repeated_in_line(at) }
  }

  none
}

pub fn Spot.of(hold: Hold) -> Spot { Spot { x: hold.x, y: hold.y } }

pub fn Spot.has(self, hold: Hold) -> Bool { self == Spot.of(hold) }
