// How a climber works out her way up.
//
// She explores stances, cheapest first. It isn't enough to visit each once, since a dearer way to a
// stance may pass a rest and leave her fresh enough to finish. So she goes on from a stance again
// whenever she reaches it less tired than before.
import ./line { Line }
import ./moves { Climber, Limb, Move }
import ./replay { Wall }
import ./rock { Stance }

// Returns her way to the finish, or else to the highest stance that she can reach.
pub fn easiest_way(wall: Wall, climber: Climber) -> List<Move> { way_on(wall, :free, climber) }

// Returns her way as far along the line as she can get, while she keeps to it.
pub fn easiest_way_along(wall: Wall, line: Line, climber: Climber) -> List<Move> {
  way_on(wall, :along(line), climber)
}

// Whether any way along the line makes this much progress.
pub fn can_get_to(wall: Wall, line: Line, climber: Climber, goal: Int) -> Bool {
  explore(wall, :along(line), climber, :hardest_move, goal).progress >= goal
}

// Of all the ways that go furthest, this has the easiest hardest move, and of those, the least
// strain in total.
fn way_on(wall: Wall, course: Course, climber: Climber) -> List<Move> {
  // One pass can't find both. It would keep a long way around for being easier than a direct one,
  // even when a later move is harder than either.
  scouted = explore(wall, course, climber, :hardest_move, goal: course.end(wall))
  sparing = Climber { ..climber, strength: scouted.cost }
  explore(wall, course, sparing, :total_strain, goal: scouted.progress).moves
}

// Which moves she'll consider, and what counts as getting further.
type Course = free | along(Line)

fn Course.allows(self, before: Stance, move: Move) -> Bool {
  match self {
    :free => true
    :along(line) => line.allows(before, move)
  }
}

// The finish is the highest hold, so her hands are highest just when both are on it.
fn Course.progress(self, stance: Stance) -> Int {
  match self {
    :free => stance.left_hand.y + stance.right_hand.y
    :along(line) => line.progress(stance)
  }
}

fn Course.end(self, wall: Wall) -> Int {
  match self {
    :free => 2 * wall.face.finish.y
    :along(line) => line.end()
  }
}

// What a pass keeps as low as it can.
type Measure = hardest_move | total_strain

fn Measure.add(self, cost: Size, strain: Size) -> Size {
  match self {
    :hardest_move => max(cost, strain)
    :total_strain => cost + strain
  }
}

// A stance, as each limb's position in the wall's list of holds, in the order of `Limb.all`.
type Places = [u8; 4]

// One way of getting to a stance. `from` is the position in the trail of the arrival before it.
type Arrival { places: Places, cost: Size, fatigue: Size, from: Size? }

fn is_cheaper(a: Arrival, b: Arrival) -> Bool { (a.cost, a.fatigue) < (b.cost, b.fatigue) }

// The arrivals that she has yet to go on from.
type Frontier {
  queue: Heap<Arrival> = Heap(),
  cheapest: Map<Places, Arrival> = Map(),  // of all that have been queued for each stance
  freshest: Map<Places, Size> = Map(),     // the least fatigue with which she has gone on from each
}

fn Frontier.add(edit self, arrival: Arrival) {
  if @has_been_fresher(arrival) { return }
  match @cheapest.get(arrival.places) {
    some(known) if not is_cheaper(arrival, known) => if known.fatigue <= arrival.fatigue { return }
    else => @cheapest[arrival.places] = arrival
  }

  @queue.push(arrival, is_cheaper)
}

fn Frontier.next(edit self) -> Arrival? {
  loop {
    arrival = try @queue.pop(is_cheaper)
    if @has_been_fresher(arrival) { continue }
    @freshest[arrival.places] = arrival.fatigue
    return arrival
  }
}

// Whatever has left the queue cost no more than this arrival, so only fatigue needs comparing.
fn Frontier.has_been_fresher(self, arrival: Arrival) -> Bool {
  @freshest.get(arrival.places) is some(fatigue) and fatigue <= arrival.fatigue
}

type Way { moves: List<Move>, progress: Int, cost: Size }

// Returns the cheapest way to a stance that's as far as `goal`, or else to the furthest there is.
fn explore(wall: Wall, course: Course, climber: Climber, measure: Measure, goal: Int) -> Way {
  var frontier = Frontier {}, trail = List<Arrival>(), furthest: Size = 0
  var progress = Int.min_value()
  frontier.add(Arrival {
    places: places_of(wall, wall.face.start),
    cost: 0,
    fatigue: 0,
    from: none,
  })

  while progress < goal {
    arrival = frontier.next() else break
    (at, stance) = (trail.size, stance_at(wall, arrival.places))
    trail.push(arrival)
    if course.progress(stance) > progress { (furthest, progress) = (at, course.progress(stance)) }

    for limb in Limb.all {
      for place, to in wall.holds {
        move = Move { limb, to }
        step = climber.try_move(wall.face, stance, arrival.fatigue, move) else continue
        if not course.allows(stance, move) { continue }
        var places = arrival.places
        places[Int(limb)] = u8(place)
        cost = measure.add(arrival.cost, step.strain)
        frontier.add(Arrival { places, cost, fatigue: step.fatigue, from: at })
      }
    }
  }

  Way { moves: moves_to(wall, trail, furthest), progress, cost: trail[furthest].cost }
}

fn moves_to(wall: Wall, trail: [Arrival], end: Size) -> List<Move> {
  var found = List<Move>(), after = trail[end]
  while after.from is some(from) {
    before = trail[from]
    limb = Limb.all.first_where(it => before.places[Int(it)] != after.places[Int(it)])
      else panic("each arrival is one move from the last")
    found.push(Move { limb, to: wall.holds[after.places[Int(limb)]] })
    after = before
  }

  found.reversed()
}

fn places_of(wall: Wall, stance: Stance) -> Places {
  var places: Places = [0; 4]
  for limb in Limb.all {
    place = wall.holds.find(moves.hold_of(stance, limb)) else panic("the start is on the wall")
    places[Int(limb)] = u8(place)
  }

  places
}

fn stance_at(wall: Wall, places: Places) -> Stance {
  Stance {
    left_hand: wall.holds[places[0]],
    right_hand: wall.holds[places[1]],
    left_foot: wall.holds[places[2]],
    right_foot: wall.holds[places[3]],
  }
}
