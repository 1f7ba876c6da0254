// A setter's own client, which checks what the server sends against the rules in README.md. It has
// its own types and imports none of the server's code, so that no slip can be in both.
import json { Json }
import server/scenarios { TestClient }

pub data Spot is Json { x: Int, y: Int }
pub data Hold is Json { x: Int, y: Int, kind: Text }
pub data Stance is Json { left_hand: Hold, right_hand: Hold, left_foot: Hold, right_foot: Hold }
pub data Patch is Json { x: Int, y: Int, radius: Int }
pub data Band is Json { from_y: Int, slope: Text }

pub data Face is Json {
  start: Stance,
  finish: Hold,
  natural_holds: List<Hold>,
  weak_patches: List<Patch>,
  bands: List<Band>,
}

pub data Week is Json { requested_grade: Int, face: Face }
pub data Route is Json { week: Text, name: Text, holds: List<Hold>, line: List<Spot> }

pub data Climber is Json {
  name: Text,
  reach: Int,
  span: Int,
  stride: Int,
  strength: Int,
  stamina: Int,
}

pub data Move is Json {
  number: Int,
  limb: Text,
  from: Hold,
  to: Hold,
  strain: Int,
  rests: Bool,
  fatigue: Int,
  stance: Stance,
}

pub data Replay is Json {
  route: Text,
  climber: Climber,
  is_ascent: Bool,
  start: Stance,
  moves: List<Move>,
}

pub data Shortcut is Json { after: Spot, skipped: List<Spot>, before: Spot }

pub data Ascent is Json {
  climber: Text,
  grade: Int,
  moves: Int,
  hardest_move: Move,
  line_strain: Int?,
  line_taken: List<Spot>,
  shortcuts: List<Shortcut>,
}

pub data Retreat is Json { climber: Text, moves: Int, high_point: Stance }

pub data Report is Json {
  route: Text,
  requested_grade: Int,
  grade: Int?,
  line_grade: Int?,
  points: Int,
  ascents: List<Ascent>,
  retreats: List<Retreat>,
}

pub data Forerun is Json {
  number: Int,
  route: Text,
  climber: Climber,
  is_ascent: Bool,
  start: Stance,
  moves: List<Move>,
  holds: List<Hold>,
  line: List<Spot>,
  grade: Int?,
  hardest_move: Move?,
  next_hold: Spot?,
  stopped_by: Text?,
}

pub data Standing is Json { rank: Int, setter: Text, route: Text, grade: Int?, points: Int }

// All that a setter can find out about a route that has been climbed.
pub data Audit { week: Week, route: Route, replays: List<Replay>, report: Report }

// Replays each climb up the route that was sent, works out the report from those moves alone, and
// expects the server's to be the same.
pub fn audit(setter: TestClient, path: Str, route: Route) -> Audit {
  expect json.decode<Route>(setter.get(path).body) == route
  week = json.decode<Week>(setter.get("/weeks/{route.week}").body)
  climbers = json.decode<List<Climber>>(setter.get("/climbers").json_at("climbers"))
  replays =
    climbers.map(it => json.decode_strict<Replay>(setter.get("{path}/climbs/{it.name}").body))
  expect replays.map(it => it.climber) == climbers
  for replay in replays { follow(week.face, route, replay) }

  report = json.decode_strict<Report>(setter.get("{path}/report").body)
  expect without_line(report) == report_from(week, route, replays)
  expect_line_is_no_easier(report)
  expect setter.get(path).json_at("grade") == json.encode(report.grade)
  Audit { week, route, replays, report }
}

// Replays a forerun on the route that was sent, and expects it to keep to that route's line, and to
// say just what its moves show.
pub fn audit_forerun(setter: TestClient, route: Route, body: Str) -> Forerun {
  forerun = json.decode_strict<Forerun>(body)
  replay = json.decode<Replay>(body)
  face = json.decode<Week>(setter.get("/weeks/{route.week}").body).face
  expect forerun.holds == route.holds and forerun.line == route.line
  expect json.decode<List<Climber>>(setter.get("/climbers").json_at("climbers")).has(replay.climber)
  follow(face, route, replay)

  whole = [face.start.left_hand.spot()] + route.line + [face.finish.spot()]
  var lead = 0
  for move in replay.moves.filter(it => it.limb.ends_with("hand")) {
    from = whole.find(move.from.spot()) else panic("her hands stay on the line")
    to = whole.find(move.to.spot()) else panic("her hands stay on the line")
    expect from < to <= lead + 1
    lead = max(lead, to)
  }

  ascent = if replay.is_ascent { ascent_from(face, route.line, replay) } else { none }
  expect forerun.grade == ascent?.grade and forerun.hardest_move == ascent?.hardest_move
  expect forerun.next_hold
    == if replay.is_ascent { none } else { whole[min(lead + 1, whole.size - 1)] }
  expect (forerun.stopped_by is none) == replay.is_ascent
  forerun
}

// The replays don't show how the climbers did when they kept to the line.
fn without_line(report: Report) -> Report {
  ascents = report.ascents.map(it => Ascent { ..it, line_strain: none })
  Report { ..report, line_grade: none, ascents }
}

// A way along the line is one of the ways up, so nobody finds it easier than her own.
fn expect_line_is_no_easier(report: Report) {
  for ascent in report.ascents {
    if ascent.line_strain is some(strain) { expect strain >= ascent.hardest_move.strain }
  }

  line_grades = report.ascents.filter_map(it => 1 + (try it.line_strain) / 5)
  expect report.line_grade == line_grades.min()
}

pub fn Hold.spot(self) -> Spot { Spot { x: @x, y: @y } }

pub fn Stance.holds(self) -> List<Hold> { [@left_hand, @right_hand, @left_foot, @right_foot] }

const limbs: List<Text> = ["left_hand", "right_hand", "left_foot", "right_foot"]

fn follow(face: Face, route: Route, replay: Replay) {
  expect replay.route == route.name and replay.start == face.start
  on_the_rock = face.start.holds() + [face.finish] + face.natural_holds + route.holds
  var held = face.start.holds(), fatigue = 0
  for at, move in replay.moves {
    limb = limbs.find(move.limb) else panic("that's a limb")
    expect move.number == at + 1 and move.from == held[limb]
    expect move.to != move.from and on_the_rock.has(move.to)
    expect move.strain
      == holding_strain(held, limb, move.to) + ending_strain(face, replay.climber, move.stance)
    held[limb] = move.to
    expect move.stance.holds() == held and can_hold(replay.climber, move.stance)

    fatigue += move.strain / 5
    expect move.strain <= replay.climber.strength and fatigue <= replay.climber.stamina
    expect move.rests == can_rest(face, move.stance)
    if move.rests { fatigue = 0 }
    expect move.fatigue == fatigue
  }

  expect replay.is_ascent == (held[0] == face.finish and held[1] == face.finish)
}

fn is_within(length: Int, a: Hold, b: Hold) -> Bool {
  (a.x - b.x).pow(2) + (a.y - b.y).pow(2) <= length.pow(2)
}

fn can_hold(climber: Climber, stance: Stance) -> Bool {
  (hands, feet) = (stance.holds()[..2].map(it => it), stance.holds()[2..].map(it => it))
  hands.all(hand => hand.kind != "chip" and hand.kind != "ground")
    and hands.all(hand => feet.all(foot => is_within(climber.reach, hand, foot)))
    and is_within(climber.span, hands[0], hands[1])
    and is_within(climber.stride, feet[0], feet[1])
}

// The strain to hang from a hold, and the strain to stand on it.
table strains(kind: Str) -> (Int, Int) {
  "jug"    => (4, 1)
  "edge"   => (10, 2)
  "pocket" => (14, 5)
  "sloper" => (18, 4)
  "crimp"  => (22, 3)
  "chip"   => (0, 4)
  else     => (0, 0)
}

// `held` is in the order of `limbs`, and `limb` is the position of the one that moves.
fn holding_strain(held: [Hold], limb: Int, to: Hold) -> Int {
  (hang, stand) = (held.map(it => strains(it.kind).0), held.map(it => strains(it.kind).1))
  if limb >= 2 { return (hang[0] + hang[1]) / 2 + stand[5 - limb] }

  other = 1 - limb
  offsets = held[2..].map(foot => held[other].x - foot.x)
  swing = if offsets[0] * offsets[1] > 0 { min(offsets[0].abs(), offsets[1].abs()) } else { 0 }
  hang[other] + strains(to.kind).0 / 2 + stand[2] + stand[3] + swing / 10
}

// What the slope and her posture add to a move that ends in this stance.
fn ending_strain(face: Face, climber: Climber, stance: Stance) -> Int {
  var longest = 0, shortest_rise = Int.max_value()
  for hand in [stance.left_hand, stance.right_hand] {
    for foot in [stance.left_foot, stance.right_foot] {
      longest = max(longest, ((hand.x - foot.x).pow(2) + (hand.y - foot.y).pow(2)).isqrt())
      shortest_rise = min(shortest_rise, hand.y - foot.y)
    }
  }

  slope = match slope_at(face, min(stance.left_hand.y, stance.right_hand.y)) {
    "slab" => 0
    "vertical" => 3
    else => 7
  }

  (stretch, crouch) = (100 * longest / climber.reach, 100 * shortest_rise / climber.reach)
  slope + max(stretch - 70, 0) / 2 + max(45 - crouch, 0) / 2
}

fn slope_at(face: Face, y: Int) -> Text {
  band = face.bands.filter(it => it.from_y <= y).max_by(it => it.from_y)
  band?.slope else panic("the first band begins at the ground")
}

fn can_rest(face: Face, stance: Stance) -> Bool {
  feet_are_good = [stance.left_foot, stance.right_foot].all(
    foot => foot.kind is "ground" | "rung" | "jug" | "edge" | "sloper"
  )
  feet_are_good and [stance.left_hand, stance.right_hand].any(hand => {
    hand.kind == "rung" or (hand.kind == "jug" and slope_at(face, hand.y) != "overhang")
  })
}

fn report_from(week: Week, route: Route, replays: [Replay]) -> Report {
  ascents = replays.filter(it => it.is_ascent).map(it => ascent_from(week.face, route.line, it))
  retreats = replays.filter(it => not it.is_ascent).map(it => Retreat {
    climber: it.climber.name,
    moves: it.moves.size,
    high_point: it.moves.last()?.stance else it.start,
  })

  grade = ascents.map(it => it.grade).min()
  var points = 0
  if grade is some(found) {
    points += max(0, 300 - 100 * (found - week.requested_grade).abs())
  }

  for ascent in ascents {
    (meant, taken) = (Set.of(route.line), Set.of(ascent.line_taken))
    points += 10 + 10 * meant.intersection(taken).size / meant.union(taken).size
  }

  requested_grade = week.requested_grade
  Report { route: route.name, requested_grade, grade, line_grade: none, points, ascents, retreats }
}

fn ascent_from(face: Face, line: [Spot], replay: Replay) -> Ascent {
  (start, finish) = (face.start.left_hand.spot(), face.finish.spot())
  var hardest_move = replay.moves[0], line_taken = List<Spot>()
  for move in replay.moves {
    if move.strain > hardest_move.strain { hardest_move = move }
    spot = move.to.spot()
    if move.limb.ends_with("hand") and spot != start and spot != finish {
      line_taken.push_unique(spot)
    }
  }

  // There's a shortcut wherever two holds that she kept to aren't next to each other in the line.
  whole = [start] + line + [finish]
  kept = List
    .filled_by(whole.size, i => i)
    .filter(i => i == 0 or i == whole.size - 1 or line_taken.has(whole[i]))
  gaps = List.filled_by(kept.size - 1, i => Shortcut {
    after: whole[kept[i]],
    skipped: whole[kept[i] + 1..kept[i + 1]],
    before: whole[kept[i + 1]],
  })

  Ascent {
    climber: replay.climber.name,
    grade: 1 + hardest_move.strain / 5,
    moves: replay.moves.size,
    hardest_move,
    line_strain: none,
    line_taken,
    shortcuts: gaps.filter(it => not it.skipped.is_empty()),
  }
}
