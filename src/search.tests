import random
import ./cliff
import ./fixtures { bare_face, jug, whole_kit_route }
import ./forerun { Cause, Trial }
import ./moves { Step, climbers }
import ./rock { Band, Face, Hold, Kind, Slope }
import ./route { Route, Spot }
import ./sample

fn steps_up(wall: Wall, climber: Climber) -> List<Step> {
  replay.replay(wall, climber, easiest_way(wall, climber)) else panic("her way can be replayed")
}

fn tops_out(wall: Wall, climber: Climber) -> Bool {
  end = steps_up(wall, climber).last()?.stance else return false
  end.left_hand == wall.face.finish and end.right_hand == wall.face.finish
}

fn column(kind: Kind, heights: [Int], x: Int = 200) -> List<Hold> {
  heights.map(y => Hold { x, y, kind })
}

test "only the tall climbers can cross a long gap" {
  wall = Wall(bare_face(260), [jug(200, 50)])
  expect climbers.filter(it => tops_out(wall, it)).map(it => it.name) == ["imani", "solveig"]
}

test "a climber who can't finish gets as high as she can" {
  wall = Wall(bare_face(770), column(:jug, [50, 170, 210, 500]))
  end = steps_up(wall, climbers[0]).last()?.stance
  expect end?.left_hand == jug(200, 210) and end?.right_hand == jug(200, 210)
  expect easiest_way(Wall(bare_face(770), []), climbers[0]).is_empty()
}

test "she goes around hard holds if there are easy ones" {
  easy = column(:jug, [40, 80, 170, 210, 250, 290], x: 160)
  steps = steps_up(Wall(bare_face(330), column(:crimp, [170, 210, 250, 290]) + easy), climbers[2])
  expect steps.last()?.stance.left_hand == jug(200, 330)
  expect not steps.any(step => step.move.limb.is_hand() and step.move.to.kind is :crimp)
}

test "she goes out of her way to rest when she couldn't finish otherwise" {
  edges = column(:edge, [40, 80] + List.filled_by(15, i => 170 + 40 * i))
  rung = Hold { x: 280, y: 450, kind: :rung }
  (fit, unfit) = (Climber { ..climbers[2], stamina: 999 }, Climber { ..climbers[2], stamina: 70 })
  expect tops_out(Wall(bare_face(770), edges), fit)
  expect not tops_out(Wall(bare_face(770), edges), unfit)

  wall = Wall(bare_face(770), edges + [rung])
  expect tops_out(wall, unfit)
  expect steps_up(wall, unfit).any(step => step.move.to == rung and step.rests)
}

// A slow and plain search, which shares only the rules for a single move. It returns the greatest
// progress that she can make without a move harder than `limit`, and the least total strain to it.
fn plain_search(
  wall: Wall,
  climber: Climber,
  limit: Int,
  allows: fn(Stance, Step) -> Bool,
  progress: fn(Stance) -> Int,
) -> (Int, Int) {
  var totals = Map<(Stance, Int), Int>(), changed = Deque<(Stance, Int)>()
  totals[(wall.face.start, 0)] = 0
  changed.push_back((wall.face.start, 0))
  while changed.pop_front() is some((stance, fatigue)) {
    so_far = totals.get((stance, fatigue)) else panic("it has been reached")
    for limb in Limb.all {
      for to in wall.holds {
        step = climber.try_move(wall.face, stance, fatigue, Move { limb, to }) else continue
        if not allows(stance, step) { continue }
        state = (step.stance, Int(step.fatigue))
        total = so_far + step.strain
        if step.strain > limit or (totals.get(state) is some(known) and known <= total) { continue }
        totals[state] = total
        changed.push_back(state)
      }
    }
  }

  ends = totals.map(((stance, _), total) => (progress(stance), total))
  ends.min_by(((far, total)) => (-far, total)) else panic("she can stay at the start")
}

// A short face with a few holds of any kind, scattered near the line from its start to its finish.
fn scattered_wall(edit rng: random.Rng) -> Wall {
  bands = [0, 200].map(from_y => Band { from_y, slope: Slope.all[rng.below(3)] })
  face = Face { ..bare_face(rng.between(220, 340)), bands }
  var holds = face.holds()
  for _ in 0..10 {
    hold = Hold { x: rng.between(140, 260), y: rng.between(30, 310), kind: Kind.all[rng.below(7)] }
    if face.obstacle_to(hold, holds) is none { holds.push(hold) }
  }

  Wall { face, holds }
}

fn expect_best(
  wall: Wall,
  climber: Climber,
  steps: [Step],
  allows: fn(Stance, Step) -> Bool,
  progress: fn(Stance) -> Int,
) {
  var end = wall.face.start
  for step in steps {
    expect allows(end, step)
    end = step.stance
  }

  (far, total) = (progress(end), steps.sum(step => step.strain))
  hardest = steps.map(step => step.strain).max() else 0
  expect plain_search(wall, climber, climber.strength, allows, progress).0 == far
  expect plain_search(wall, climber, hardest, allows, progress) == (far, total)
  if not steps.is_empty() {
    expect plain_search(wall, climber, hardest - 1, allows, progress).0 < far
  }
}

fn expect_no_better_way(wall: Wall, climber: Climber) {
  expect_best(
    wall,
    climber,
    steps_up(wall, climber),
    allows: (_, _) => true,
    progress: stance => stance.left_hand.y + stance.right_hand.y,
  )
}

test "no way is higher, easier or less work than the one she finds" (seed: u32) {
  set_time_limit(120s)
  var rng = random.new(seed)
  wall = scattered_wall(edit rng)
  climber = Climber { ..climbers[rng.below(climbers.size)], stamina: rng.between(6, 30) }
  expect_no_better_way(wall, climber)
}

fn real_wall(edit rng: random.Rng) -> Wall {
  brief = cliff.invent_brief(cliff.week_at(Moment.epoch() + 168h * rng.below(5000)))
  route = whole_kit_route(brief, edit rng)
  expect route.flaw(brief) is none
  Wall(brief.face, route.holds)
}

// Each seed takes about 3 s. Try some hundreds after a change to the search.
test "she finds the best way on a week's real face, with its whole kit" {
  set_time_limit(5m)
  seed = each(0..10)
  var rng = random.new(seed)
  (wall, climber) = (real_wall(edit rng), climbers[seed % climbers.size])
  expect_no_better_way(wall, climber)

  // Her stamina seldom decides her way, so she tries again with too little for that one.
  most_tired = steps_up(wall, climber).map(step => step.fatigue).max() else 0
  expect_no_better_way(wall, Climber { ..climber, stamina: most_tired - 1 })
}

test "every climber finds the best way up a real face that tires the tallest" {
  set_time_limit(5m)
  var rng = random.new(15)
  (wall, climber) = (real_wall(edit rng), climbers[each(0..climbers.size)])
  expect tops_out(wall, climber)
  expect_no_better_way(wall, climber)
  if climber.name == "solveig" {
    expect steps_up(wall, climber) != steps_up(wall, Climber { ..climber, stamina: 999 })
  }
}

fn steps_along(wall: Wall, spots: [Spot], climber: Climber) -> List<Step> {
  replay.replay(wall, climber, easiest_way_along(wall, Line { face: wall.face, spots }, climber))
    else panic("her way can be replayed")
}

// The heights of the holds that her hands take, in turn, each given once.
fn heights_taken(steps: [Step]) -> List<Int> {
  var heights = List<Int>()
  for step in steps {
    if step.move.limb.is_hand() { heights.push_unique(step.move.to.y) }
  }

  heights
}

test "keeping to the line, she takes hard holds that she could go around" {
  (hard, easy) = (column(:edge, [170, 210, 250]), column(:jug, [40, 80, 170, 210, 250], x: 160))
  steps = steps_along(Wall(bare_face(290), hard + easy), hard.map(it => Spot.of(it)), climbers[2])
  expect heights_taken(steps) == [170, 210, 250, 290]
  expect steps.all(step => not step.move.limb.is_hand() or step.move.to.x == 200)
  expect steps.any(step => easy.has(step.move.to))
}

test "she follows a line that leads down, and stops where it leaves her reach" {
  wall = Wall(bare_face(770), column(:jug, [40, 170, 210, 250, 500]))
  spots = [210, 170, 500, 250].map(y => Spot { x: 200, y })
  steps = steps_along(wall, spots, climbers[2])
  expect heights_taken(steps) == [210, 170] and steps.last()?.move.to == jug(200, 170)
}

// The start, the line's holds and the finish.
fn whole_line(face: Face, spots: [Spot]) -> List<Spot> {
  [Spot.of(face.start.left_hand)] + spots + [Spot.of(face.finish)]
}

// The positions in `whole` of her trailing hand and her leading one.
fn hands_on(whole: [Spot], stance: Stance) -> (Int, Int)? {
  left = try whole.find(Spot.of(stance.left_hand))
  right = try whole.find(Spot.of(stance.right_hand))
  (min(left, right), max(left, right))
}

fn plain_keeps_to(whole: [Spot], before: Stance, step: Step) -> Bool {
  if step.move.limb is :left_foot | :right_foot { return true }
  (_, lead) = hands_on(whole, before) else return false
  left = whole.find(Spot.of(moves.hold_of(before, step.move.limb))) else return false
  whole[left + 1..min(lead + 2, whole.size)].has(Spot.of(step.move.to))
}

fn plain_progress(whole: [Spot], stance: Stance) -> Int {
  (trailing, lead) = hands_on(whole, stance) else panic("her hands are on the line")
  if trailing == whole.size - 1 { lead + 1 } else { lead }
}

fn expect_no_better_way_along(wall: Wall, spots: [Spot], climber: Climber) {
  (steps, whole) = (steps_along(wall, spots, climber), whole_line(wall.face, spots))
  expect_best(
    wall,
    climber,
    steps,
    allows: (before, step) => plain_keeps_to(whole, before, step),
    progress: stance => plain_progress(whole, stance),
  )
}

test "no way along a line is further, easier or less work than the one she finds" (seed: u32) {
  set_time_limit(120s)
  var rng = random.new(seed)
  wall = scattered_wall(edit rng)
  climber = Climber { ..climbers[rng.below(climbers.size)], stamina: rng.between(6, 60) }
  expect_no_better_way_along(wall, scattered_line(wall, edit rng), climber)
}

// It mostly leads up, but may double back.
fn scattered_line(wall: Wall, edit rng: random.Rng) -> List<Spot> {
  handholds = wall.holds[wall.face.holds().size..].filter(it => it.kind.takes_hands and it.y >= 100)
  var spots = handholds.sorted_by(it => it.y).map(it => Spot.of(it))
  if rng.below(3) == 0 { rng.shuffle(edit spots) }
  if spots.size > 1 and rng.below(2) == 0 { _ = spots.remove(rng.below(spots.size)) }
  spots
}

// How far along the line she can get if she never tires.
fn tireless_progress(wall: Wall, whole: [Spot], climber: Climber) -> Int {
  var seen = Set.of([wall.face.start]), open: List<Stance> = [wall.face.start]
  while open.pop() is some(stance) {
    for limb in Limb.all {
      for to in wall.holds {
        step = climber.try_move(wall.face, stance, 0, Move { limb, to }) else continue
        if seen.has(step.stance) or not plain_keeps_to(whole, stance, step) { continue }
        seen.add(step.stance)
        open.push(step.stance)
      }
    }
  }

  seen.map(stance => plain_progress(whole, stance)).max() else panic("she can stay at the start")
}

test "a forerun is stopped by what the plain search says she lacks" {
  set_time_limit(120s)
  var causes = Set<Cause>()
  for seed in 0..150 {
    var rng = random.new(seed)
    wall = scattered_wall(edit rng)
    placed = wall.holds[wall.face.holds().size..]
    route = Route { name: "Scattered", holds: placed, line: scattered_line(wall, edit rng) }
    (stamina, strength) = (rng.between(6, 60), rng.between(15, 56))
    climber = Climber { ..climbers[seed % climbers.size], stamina, strength }
    made = Trial.of(wall.face, route, climber).forerun
    stop = made.stop else continue

    whole = whole_line(wall.face, route.line)
    far = plain_progress(whole, made.climb.steps.last()?.stance else wall.face.start)
    limits = [strength, 9999]
    gains = limits.map(it => {
      tireless_progress(wall, whole, Climber { ..climber, stamina: 9999, strength: it }) > far
    })

    expect stop.cause == if gains[0] { :stamina } else if gains[1] { :strength } else { :reach }
    causes.add(stop.cause)
  }

  expect causes.size == 3
}

test "she finds the best way along a line on a week's real face, with its whole kit" {
  set_time_limit(5m)
  seed = each(0..10)
  var rng = random.new(seed)
  brief = cliff.invent_brief(cliff.week_at(Moment.epoch() + 168h * rng.below(5000)))
  wall = Wall(brief.face, whole_kit_route(brief, edit rng).holds)
  expect_no_better_way_along(wall, sample.ladder(brief).line, climbers[seed % climbers.size])
}
