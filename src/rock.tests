import ./fixtures { bare_face, jug }

const bare = Face {
  ..bare_face(770),
  weak_patches: [WeakPatch { x: 100, y: 400, radius: 50 }],
  bands: [Band { from_y: 0, slope: :slab }, Band { from_y: 300, slope: :overhang }],
}

test "a patch's rim is weak, and the rock just outside it is sound" {
  expect bare.obstacle_to(jug(100, 400), []) == :weak_rock
  expect bare.obstacle_to(jug(130, 440), []) == :weak_rock
  expect bare.obstacle_to(jug(131, 440), []) is none
}

test "holds are at least 30 cm apart" {
  expect bare.obstacle_to(jug(218, 154), bare.holds()) is none
  expect bare.obstacle_to(jug(218, 153), bare.holds()) == :another_hold
}

test "the ground and the top are kept clear" {
  expect bare.obstacle_to(jug(0, each(29, 741)), []) == :out_of_bounds
  expect bare.obstacle_to(jug(0, each(30, 740)), []) is none
}

expect bare.slope_at(299) == :slab and bare.slope_at(300) == :overhang
expect bare.holds().size == 4
