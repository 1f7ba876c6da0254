import random
import ./cliff
import ./fixtures { bare_face, jug, whole_kit_route }
import ./moves { Step, climbers }
import ./rock { Band, Face, Hold, Kind, Slope }

fn steps_up(wall: Wall, climber: Climber) -> List<Step> {
  replay.replay(wall, climber, easiest_way(wall, climber)) else panic("her way can be replayed")
}

fn tops_out(wall: Wall, climber: Climber) -> Bool {
  end = steps_up(wall, climber).last()?.stance else return false
  end.left_hand == wall.face.finish and end.right_hand == wall.face.finish
}

fn column(kind: Kind, heights: [Int], x: Int = 200) -> List<Hold> {
  heights.map(y => Hold { x, y, kind })
}

test "only the tall climbers can cross a long gap" {
  wall = Wall(bare_face(260), [jug(200, 50)])
  expect climbers.filter(it => tops_out(wall, it)).map(it => it.name) == ["imani", "solveig"]
}

test "a climber who can't finish gets as high as she can" {
  wall = Wall(bare_face(770), column(:jug, [50, 170, 210, 500]))
  end = steps_up(wall, climbers[0]).last()?.stance
  expect end?.left_hand == jug(200, 210) and end?.right_hand == jug(200, 210)
  expect easiest_way(Wall(bare_face(770), []), climbers[0]).is_empty()
}

test "she goes around hard holds if there are easy ones" {
  easy = column(:jug, [40, 80, 170, 210, 250, 290], x: 160)
  steps = steps_up(Wall(bare_face(330), column(:crimp, [170, 210, 250, 290]) + easy), climbers[2])
  expect steps.last()?.stance.left_hand == jug(200, 330)
  expect not steps.any(step => step.move.limb.is_hand() and step.move.to.kind is :crimp)
}

test "she goes out of her way to rest when she couldn't finish otherwise" {
  edges = column(:edge, [40, 80] + List.filled_by(15, i => 170 + 40 * i))
  rung = Hold { x: 280, y: 450, kind: :rung }
  (fit, unfit) = (Climber { ..climbers[2], stamina: 999 }, Climber { ..climbers[2], stamina: 70 })
  expect tops_out(Wall(bare_face(770), edges), fit)
  expect not tops_out(Wall(bare_face(770), edges), unfit)

  wall = Wall(bare_face(770), edges + [rung])
  expect tops_out(wall, unfit)
  expect steps_up(wall, unfit).any(step => step.move.to == rung and step.rests)
}

// A slow and plain search, which shares only the rules for a single move. It returns the greatest
// height that she can reach without a move harder than `limit`, and the least total strain to it.
fn plain_search(wall: Wall, climber: Climber, limit: Int) -> (Int, Int) {
  var totals = Map<(Stance, Int), Int>(), changed = Deque<(Stance, Int)>()
  totals[(wall.face.start, 0)] = 0
  changed.push_back((wall.face.start, 0))
  while changed.pop_front() is some((stance, fatigue)) {
    so_far = totals.get((stance, fatigue)) else panic("it has been reached")
    for limb in Limb.all {
      for to in wall.holds {
        step = climber.try_move(wall.face, stance, fatigue, Move { limb, to }) else continue
        state = (step.stance, Int(step.fatigue))
        total = so_far + step.strain
        if step.strain > limit or (totals.get(state) is some(known) and known <= total) { continue }
        totals[state] = total
        changed.push_back(state)
      }
    }
  }

  ends = totals.map(((stance, _), total) => (stance.left_hand.y + stance.right_hand.y, total))
  ends.min_by(((height, total)) => (-height, total)) else panic("she can stay at the start")
}

// A short face with a few holds of any kind, scattered near the line from its start to its finish.
fn scattered_wall(edit rng: random.Rng) -> Wall {
  bands = [0, 200].map(from_y => Band { from_y, slope: Slope.all[rng.below(3)] })
  face = Face { ..bare_face(rng.between(220, 340)), bands }
  var holds = face.holds()
  for _ in 0..10 {
    hold = Hold { x: rng.between(140, 260), y: rng.between(30, 310), kind: Kind.all[rng.below(7)] }
    if face.obstacle_to(hold, holds) is none { holds.push(hold) }
  }

  Wall { face, holds }
}

fn expect_no_better_way(wall: Wall, climber: Climber) {
  steps = steps_up(wall, climber)
  end = steps.last()?.stance else wall.face.start
  height = end.left_hand.y + end.right_hand.y
  hardest = steps.map(step => step.strain).max() else 0

  expect plain_search(wall, climber, climber.strength).0 == height
  expect plain_search(wall, climber, hardest) == (height, steps.sum(step => step.strain))
  if not steps.is_empty() { expect plain_search(wall, climber, hardest - 1).0 < height }
}

test "no way is higher, easier or less work than the one she finds" (seed: u32) {
  set_time_limit(120s)
  var rng = random.new(seed)
  wall = scattered_wall(edit rng)
  climber = Climber { ..climbers[rng.below(climbers.size)], stamina: rng.between(6, 30) }
  expect_no_better_way(wall, climber)
}

fn real_wall(edit rng: random.Rng) -> Wall {
  brief = cliff.invent_brief(cliff.week_at(Moment.epoch() + 168h * rng.below(5000)))
  route = whole_kit_route(brief, edit rng)
  expect route.flaw(brief) is none
  Wall(brief.face, route.holds)
}

// Each seed takes about 3 s. Try some hundreds after a change to the search.
test "she finds the best way on a week's real face, with its whole kit" {
  set_time_limit(5m)
  seed = each(0..10)
  var rng = random.new(seed)
  (wall, climber) = (real_wall(edit rng), climbers[seed % climbers.size])
  expect_no_better_way(wall, climber)

  // Her stamina seldom decides her way, so she tries again with too little for that one.
  most_tired = steps_up(wall, climber).map(step => step.fatigue).max() else 0
  expect_no_better_way(wall, Climber { ..climber, stamina: most_tired - 1 })
}

test "every climber finds the best way up a real face that tires the tallest" {
  set_time_limit(5m)
  var rng = random.new(15)
  (wall, climber) = (real_wall(edit rng), climbers[each(0..climbers.size)])
  expect tops_out(wall, climber)
  expect_no_better_way(wall, climber)
  if climber.name == "solveig" {
    expect steps_up(wall, climber) != steps_up(wall, Climber { ..climber, stamina: 999 })
  }
}
