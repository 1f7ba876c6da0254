// How a climber works out her way up.
//
// She explores stances, cheapest first. It isn't enough to visit each once, since a dearer way to a
// stance may pass a rest and leave her fresh enough to finish. So she goes on from a stance again
// whenever she reaches it less tired than before.
import ./moves { Climber, Limb, Move }
import ./replay { Wall }
import ./rock { Stance }

// Returns her way to the finish, or else to the highest stance that she can reach. Of all the ways
// there, it has the easiest hardest move, and of those, the least strain in total.
pub fn easiest_way(wall: Wall, climber: Climber) -> List<Move> {
  // One pass can't find both. It would keep a long way around for being easier than a direct one,
  // even when a later move is harder than either.
  scouted = explore(wall, climber, :hardest_move, goal: 2 * wall.face.finish.y)
  sparing = Climber { ..climber, strength: scouted.cost }
  explore(wall, sparing, :total_strain, goal: scouted.height).moves
}

// What a pass keeps as low as it can.
type Measure = hardest_move | total_strain

fn Measure.add(self, cost: Size, strain: Size) -> Size {
  match self {
    :hardest_move => max(cost, strain)
    :total_strain => cost + strain
  }
}

// The finish is the highest hold, so this is greatest just when both hands are on it.
fn height_of(stance: Stance) -> Int { stance.left_hand.y + stance.right_hand.y }

// A stance, as each limb's position in the wall's list of holds, in the order of `Limb.all`.
type Places = [u8; 4]

// One way of getting to a stance. `from` is the position in the trail of the arrival before it.
type Arrival { places: Places, cost: Size, fatigue: Size, from: Size? }

fn is_cheaper(a: Arrival, b: Arrival) -> Bool { (a.cost, a.fatigue) < (b.cost, b.fatigue) }

// The arrivals that she has yet to go on from.
type Frontier {
  queue: Heap<Arrival> = Heap(),
  cheapest: Map<Places, Arrival> = Map(),  // of all that have been queued for each stance
  freshest: Map<Places, Size> = Map(),     // the least fatigue with which she has gone on from each
}

fn Frontier.add(edit self, arrival: Arrival) {
  if @has_been_fresher(arrival) { return }
  match @cheapest.get(arrival.places) {
    some(known) if not is_cheaper(arrival, known) => if known.fatigue <= arrival.fatigue { return }
    else => @cheapest[arrival.places] = arrival
  }

  @queue.push(arrival, is_cheaper)
}

fn Frontier.next(edit self) -> Arrival? {
  loop {
    arrival = try @queue.pop(is_cheaper)
    if @has_been_fresher(arrival) { continue }
    @freshest[arrival.places] = arrival.fatigue
    return arrival
  }
}

// Whatever has left the queue cost no more than this arrival, so only fatigue needs comparing.
fn Frontier.has_been_fresher(self, arrival: Arrival) -> Bool {
  @freshest.get(arrival.places) is some(fatigue) and fatigue <= arrival.fatigue
}

type Way { moves: List<Move>, height: Int, cost: Size }

// Returns the cheapest way to a stance at the height `goal`, or else to the highest there is.
fn explore(wall: Wall, climber: Climber, measure: Measure, goal: Int) -> Way {
  var frontier = Frontier {}, trail = List<Arrival>(), highest: Size = 0
  var height = Int.min_value()
  frontier.add(Arrival {
    places: places_of(wall, wall.face.start),
    cost: 0,
    fatigue: 0,
    from: none,
  })

  while height < goal {
    arrival = frontier.next() else break
    (at, stance) = (trail.size, stance_at(wall, arrival.places))
    trail.push(arrival)
    if height_of(stance) > height { (highest, height) = (at, height_of(stance)) }

    for limb in Limb.all {
      for place, to in wall.holds {
        step = climber.try_move(wall.face, stance, arrival.fatigue, Move { limb, to }) else continue
        var places = arrival.places
        places[Int(limb)] = u8(place)
        cost = measure.add(arrival.cost, step.strain)
        frontier.add(Arrival { places, cost, fatigue: step.fatigue, from: at })
      }
    }
  }

  Way { moves: moves_to(wall, trail, highest), height, cost: trail[highest].cost }
}

fn moves_to(wall: Wall, trail: [Arrival], end: Size) -> List<Move> {
  var found = List<Move>(), after = trail[end]
  while after.from is some(from) {
    before = trail[from]
    limb = Limb.all.first_where(it => before.places[Int(it)] != after.places[Int(it)])
      else panic("each arrival is one move from the last")
    found.push(Move { limb, to: wall.holds[after.places[Int(limb)]] })
    after = before
  }

  found.reversed()
}

fn places_of(wall: Wall, stance: Stance) -> Places {
  var places: Places = [0; 4]
  for limb in Limb.all {
    place = wall.holds.find(moves.hold_of(stance, limb)) else panic("the start is on the wall")
    places[Int(limb)] = u8(place)
  }

  places
}

fn stance_at(wall: Wall, places: Places) -> Stance {
  Stance {
    left_hand: wall.holds[places[0]],
    right_hand: wall.holds[places[1]],
    left_foot: wall.holds[places[2]],
    right_foot: wall.holds[places[3]],
  }
}
