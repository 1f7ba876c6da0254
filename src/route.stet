// A route, as its setter designed it, and the rules of setting.
import json { Json }
import ./cliff { Brief }
import ./replay { is_on_route }
import ./rock { Across, Face, Hold, Obstacle, Up }

// A new route's name also has to pass `name_flaw`. That isn't in this type, since routes that were
// saved under other names still have to be read.
pub type RouteName = Text where 1 <= it.char_count() <= 80

pub type NameFlaw = unprintable | blank

// Returns why a name would spoil the standings, which every rival is sent.
pub fn name_flaw(name: Str) -> NameFlaw? {
  // A name that passes isn't blank, and has no control character or line break.
  claim if result is none {
    not name.is_blank() and every code in utf8_chars(name) {
      0x20 <= code <= 0x7e or (code >= 0xa0 and code != 0x2028 and code != 0x2029)
    }
  }

  chars = name.char_list()
  if chars.any(is_unprintable) { return :unprintable }
  if chars.all(is_blank) { return :blank }
  none
}

// `Char.is_unsafe_to_print` would also refuse the direction marks, which a name may have.
fn is_unprintable(c: Char) -> Bool {
  is_control = c is '\u{0}'..='\u{1f}' | '\u{7f}'..='\u{9f}'
  is_separator = c is '\u{2028}' | '\u{2029}'
  sets_direction = c is '\u{202a}'..='\u{202e}' | '\u{2066}'..='\u{2069}'
  is_control or is_separator or sets_direction
}

// `Str.is_blank` leaves out the direction marks, U+200E and U+200F.
fn is_blank(c: Char) -> Bool {
  c.is_space() or c is '\u{200b}'..='\u{200f}' | '\u{2060}' | '\u{feff}'
}

// A place on the face. No two holds share one, so it's also how a setter names a hold.
pub data Spot { x: Across, y: Up }
pub Spot is Json

// `holds` are the rungs and holds that the setter placed. `line` is the holds that they mean the
// climbers' hands to take between the start and the finish, in order. It may include natural ones.
pub data Route { name: RouteName, holds: List<Hold>, line: List<Spot> }

// A reason to refuse a route. `at` is a position in its holds, or in its line.
pub type Flaw =
  | too_many_rungs
  | too_many_holds
  | not_in_kit(at: Size)
  | blocked(at: Size, by: Obstacle)
  | no_line
  | not_a_handhold(at: Size)
  | repeated_in_line(at: Size)

// Returns the first rule of setting that the route breaks.
pub fn Route.flaw(self, brief: Brief) -> Flaw? {
  claim (result is none) == (is_allowed(@holds, brief) and is_a_line(@line, @holds, brief.face))

  placement_flaw(@holds, brief) else @line_flaw(brief.face)
}

fn placement_flaw(placed: [Hold], brief: Brief) -> Flaw? {
  claim (result is none) == is_allowed(placed, brief)

  if placed.count(hold => hold.kind is :rung) > brief.kit.rungs { return :too_many_rungs }
  if placed.count(hold => hold.kind is not :rung) > brief.kit.holds { return :too_many_holds }

  var others = brief.face.holds()
  for at, hold in placed {
    invariant every other: Hold {
      others.has(other) == is_on_route(brief.face, placed[..at], other)
    }

    invariant every i in 0..at { has_room(brief.face, placed[..i], placed[i]) }

    if hold.kind is :ground { return :not_in_kit(at) }
    if brief.face.obstacle_to(hold, others) is some(by) { return :blocked(at, by) }
    others.push(hold)
  }

  none
}

// The rules of setting, for the claims.
spec fn is_allowed(placed: [Hold], brief: Brief) -> Bool {
  placed.count(hold => hold.kind is :rung) <= brief.kit.rungs
    and placed.count(hold => hold.kind is not :rung) <= brief.kit.holds
    and every hold in placed {
      every patch in brief.face.weak_patches {
        (hold.x - patch.x) * (hold.x - patch.x) + (hold.y - patch.y) * (hold.y - patch.y)
          > patch.radius * patch.radius
      }
    }
    and every i, hold in placed { has_room(brief.face, placed[..i], hold) }
}

spec fn has_room(face: Face, earlier: [Hold], hold: Hold) -> Bool {
  hold.kind is not :ground and 30 <= hold.y <= face.finish.y - 30 and every other: Hold {
    if is_on_route(face, earlier, other) {
      (hold.x - other.x) * (hold.x - other.x) + (hold.y - other.y) * (hold.y - other.y) >= 30 * 30
    }
  }
}

spec fn is_a_line(line: [Spot], placed: [Hold], face: Face) -> Bool {
  line.size > 0 and every i, spot in line {
    not line[..i].has(spot) and any hold in face.natural_holds + placed {
      hold.x == spot.x and hold.y == spot.y and hold.kind is not :chip | :ground
    }
  }
}

fn Route.line_flaw(self, face: Face) -> Flaw? {
  claim (result is none) == is_a_line(@line, @holds, face)

  if @line.is_empty() { return :no_line }
  handholds = (face.natural_holds + @holds).filter(hold => hold.kind.takes_hands)
  for at, spot in @line {
    if not handholds.any(hold => spot.has(hold)) { return :not_a_handhold(at) }
    if @line[..at].has(spot) { return :repeated_in_line(at) }
  }

  none
}

pub fn Spot.of(hold: Hold) -> Spot { Spot { x: hold.x, y: hold.y } }

pub fn Spot.has(self, hold: Hold) -> Bool { self == Spot.of(hold) }
