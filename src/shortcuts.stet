// Comparing an ascent with the line that the setter intended. Only hands count: a hold that she
// just stood on was skipped.
import json { Json }
import ./moves { Step }
import ./rock { Face, Hold }
import ./route { Spot }

// A run of the line's holds that she did without. `after` and `before` are the holds on either side
// of it that she did take, which may be the start and the finish.
pub data Shortcut { after: Spot, skipped: List<Spot>, before: Spot }
pub Shortcut is Json

// Returns the holds that her hands took between the start and the finish, each once and in order.
pub fn line_taken(face: Face, steps: [Step]) -> List<Spot> {
  claim is_line_taken(face, steps, result)

  var taken = List<Spot>()
  for step in steps {
    spot = Spot.of(step.move.to)
    if step.move.limb.is_hand() and is_between_ends(face, spot) { taken.push_unique(spot) }
  }

  taken
}

fn is_between_ends(face: Face, spot: Spot) -> Bool {
  not (spot.has(face.start.left_hand) or spot.has(face.start.right_hand) or spot.has(face.finish))
}

pub spec fn is_line_taken(face: Face, steps: [Step], taken: [Spot]) -> Bool {
  every spot: Spot {
    taken.has(spot) == (not is_an_end(face, spot) and steps.any(step => takes(step, spot)))
  }
}

spec fn is_an_end(face: Face, spot: Spot) -> Bool {
  is_at(face.start.left_hand, spot)
    or is_at(face.start.right_hand, spot)
    or is_at(face.finish, spot)
}

pub spec fn takes(step: Step, spot: Spot) -> Bool {
  step.move.limb is :left_hand | :right_hand and is_at(step.move.to, spot)
}

spec fn is_at(hold: Hold, spot: Spot) -> Bool { hold.x == spot.x and hold.y == spot.y }

pub fn shortcuts(face: Face, intended: [Spot], taken: [Spot]) -> List<Shortcut> {
  claim result.flat_map(it => it.skipped) == intended.filter(spot => not taken.has(spot))
  claim every shortcut in result { not shortcut.skipped.is_empty() }

  var found = List<Shortcut>(), skipped = List<Spot>(), after = Spot.of(face.start.left_hand)
  for done, spot in intended {
    invariant found.flat_map(it => it.skipped) + skipped
      == intended[..done].filter(it => not taken.has(it))

    if not taken.has(spot) {
      skipped.push(spot)
      continue
    }

    if not skipped.is_empty() { found.push(Shortcut { after, skipped, before: spot }) }
    (skipped, after) = ([], spot)
  }

  if not skipped.is_empty() {
    found.push(Shortcut { after, skipped, before: Spot.of(face.finish) })
  }

  found
}
