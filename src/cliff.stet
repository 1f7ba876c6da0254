// The invented cliff, which has a new face and a new request each week.
import random
import time { Date }
import ./rock { Across, Band, Face, Hold, Kind, Slope, Stance, WeakPatch }

pub type Grade = Int where it >= 1

// How many of each a setter may place.
pub data Kit { rungs: Size, holds: Size }

// What the setters are asked for in one week, and what they have to work with.
pub data Brief { requested_grade: Grade, kit: Kit, face: Face }

// Weeks begin on Monday, in UTC, and are named by that date.
pub fn week_at(now: Moment) -> Date { time.date(now).monday() }

pub fn week_end(week: Date) -> Moment { week.start_of_day() + 168h }

// The seconds from one nightfall to the next. It divides a day, so a week's last is at its end.
pub type NightGap = Int where it >= 1 and 86_400 % it == 0

pub fn next_nightfall(now: Moment, gap: NightGap) -> Moment {
  claim now < result <= now + 24h

  Moment.from_ms((now.ms().floor_div(1000 * gap) + 1) * 1000 * gap)
}

const start_y = 130
const finish_y = 770
const band_height = 200
const natural_hold_count = 14
const natural_kinds: [Kind] = [:jug, :edge, :edge, :pocket, :sloper, :crimp, :chip]

// The same week always gets the same brief.
pub fn invent_brief(week: Date) -> Brief {
  var rng = random.new(week.day_number())
  Brief {
    requested_grade: rng.between(6, 9),  // A plain ladder of jugs is usually a 4 or a 5.
    kit: Kit { rungs: rng.between(2, 4), holds: rng.between(16, 20) },
    face: invent_face(edit rng),
  }
}

fn invent_face(edit rng: random.Rng) -> Face {
  var slopes: List<Slope> = [:slab, :vertical, :vertical, :overhang]
  rng.shuffle(edit slopes)
  var face = Face {
    start: start_at(round_between(edit rng, 80, 320)),
    finish: Hold { x: round_between(edit rng, 80, 320), y: finish_y, kind: :jug },
    natural_holds: [],
    weak_patches: [],
    bands: List.filled_by(slopes.size, i => Band { from_y: i * band_height, slope: slopes[i] }),
  }

  // The patches are spread up the face, and stay clear of the start and the finish.
  for y in [250, 350, 450, 550, 650] {
    radius = round_between(edit rng, 40, 70)
    x = round_between(edit rng, radius, rock.width - radius)
    face.weak_patches.push(WeakPatch { x, y: y + round_between(edit rng, -20, 20), radius })
  }

  while face.natural_holds.size < natural_hold_count {
    hold = Hold {
      x: round_between(edit rng, 20, 380),
      y: round_between(edit rng, 40, finish_y),
      kind: natural_kinds[rng.below(natural_kinds.size)],
    }

    if face.obstacle_to(hold, face.holds()) is none { face.natural_holds.push(hold) }
  }

  face
}

fn start_at(x: Across) -> Stance {
  jug = Hold { x, y: start_y, kind: :jug }
  Stance {
    left_hand: jug,
    right_hand: jug,
    left_foot: Hold { x: x - 20, y: 0, kind: :ground },
    right_foot: Hold { x: x + 20, y: 0, kind: :ground },
  }
}

// Returns a multiple of 10, since setters have to type these numbers.
fn round_between(edit rng: random.Rng, low: Int, high: Int) -> Int {
  10 * rng.between(low / 10, high / 10)
}
