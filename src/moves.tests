import ./fixtures { bare_face, jug }
import ./rock { Band, Kind, Slope }

const face = bare_face(770)
const ada = Climber { name: "ada", reach: 200, span: 100, stride: 80, strength: 99, stamina: 99 }

// Both hands are on one hold, 120 cm above both feet.
fn standing(hands: Kind = :jug, feet: Kind = :jug) -> Stance {
  (high, low) = (Hold { x: 200, y: 220, kind: hands }, Hold { x: 200, y: 100, kind: feet })
  Stance { left_hand: high, right_hand: high, left_foot: low, right_foot: low }
}

fn step(
  limb: Limb,
  to: Hold,
  from: Stance = standing(),
  who: Climber = ada,
  fatigue: Size = 0,
) -> Step? {
  who.try_move(face, from, fatigue, Move { limb, to })
}

test "she can go exactly as far as her reach, her span and her stride" {
  expect step(:left_hand, jug(200, 300)) is not none and step(:left_hand, jug(200, 301)) is none
  expect step(:left_hand, jug(100, 220)) is not none and step(:left_hand, jug(99, 220)) is none
  expect step(:right_foot, jug(280, 100)) is not none and step(:right_foot, jug(281, 100)) is none
}

test "her limbs cross only a little, and her feet stay below her hands" {
  expect step(:left_hand, jug(230, 220)) is not none and step(:left_hand, jug(231, 220)) is none
  expect step(:left_foot, jug(200, 170)) is not none and step(:left_foot, jug(200, 171)) is none
}

test "a chip is only for a foot, and only a wide hold can be shared" {
  expect step(:left_hand, Hold { x: 200, y: 260, kind: :chip }) is none
  expect step(:left_foot, Hold { x: 200, y: 140, kind: :chip }) is not none

  kind = each(Kind.crimp, Kind.edge)
  hold = Hold { x: 200, y: 260, kind }
  expect (step(:right_hand, hold, Stance { ..standing(), left_hand: hold }) is none)
    == (kind is :crimp)
}

test "staying where she is isn't a move" { expect step(:left_hand, jug(200, 220)) is none }

test "strain adds up the holds, the slope, her posture and her balance" {
  // 4 to hang from a jug, 2 to catch one, 1 for each foot and 3 for vertical rock.
  expect step(:left_hand, jug(170, 220))?.strain == 11
  expect step(:left_hand, jug(170, 220), standing(hands: :sloper))?.strain == 11 + 14
  expect step(:left_hand, jug(200, 300))?.strain == 11 + 15  // at full stretch
  expect step(:left_hand, jug(220, 220), Stance { ..standing(), right_hand: jug(250, 220) })?.strain
    == 11 + 5

  // 4 for two hands on a jug, 1 for the other foot and 3 for the rock.
  expect step(:left_foot, jug(200, 130))?.strain == 8
  expect step(:left_foot, jug(200, 170))?.strain == 8 + 10  // bunched up
}

fn strain_for(who: Climber, limb: Limb, to: Hold) -> Int {
  who.strain(face, standing(), Move { limb, to })
}

test "a long move is easier for the tallest, and a high step for the shortest" {
  (short, tall) = (climbers[0], climbers[4])
  expect strain_for(tall, :left_hand, jug(200, 270)) < strain_for(short, :left_hand, jug(200, 270))
  expect strain_for(short, :left_foot, jug(200, 160)) < strain_for(tall, :left_foot, jug(200, 160))
}

test "a move can't be beyond her strength or her stamina" {
  to = jug(170, 220)  // This has a strain of 11, which tires her by 2.
  expect step(:left_hand, to, who: Climber { ..ada, strength: 11 }) is not none
  expect step(:left_hand, to, who: Climber { ..ada, strength: 10 }) is none
  expect step(:left_hand, to, fatigue: 97) is not none and step(:left_hand, to, fatigue: 98) is none
}

test "she rests on a rung, or on a jug unless it overhangs, if her feet are good" {
  (kind, slope, feet, rests) = each(
    (Kind.rung, Slope.overhang, Kind.edge, true),
    (Kind.jug, Slope.vertical, Kind.edge, true),
    (Kind.jug, Slope.overhang, Kind.edge, false),
    (Kind.edge, Slope.slab, Kind.edge, false),
    (Kind.rung, Slope.slab, Kind.chip, false),
  )
  rock = Face { ..face, bands: [Band { from_y: 0, slope }] }
  from = Stance { ..standing(hands: :edge), left_foot: Hold { x: 170, y: 100, kind: feet } }
  made = ada.try_move(rock, from, 20, Move { limb: :left_hand, to: Hold { x: 170, y: 220, kind } })
    else panic("she can make that move")
  expect made.rests == rests
  expect made.fatigue == if rests { 0 } else { 20 + made.strain / 5 }
}
