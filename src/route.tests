import unicode
import ./fixtures { bare_face, brief_for, jug }
import ./rock { WeakPatch }

// This allows one rung and two holds.
const brief = brief_for(Face {
  ..bare_face(770),
  natural_holds: [jug(300, 300), Hold { x: 300, y: 200, kind: :chip }],
  weak_patches: [WeakPatch { x: 100, y: 400, radius: 50 }],
})

fn rung(y: Up) -> Hold { Hold { x: 200, y, kind: :rung } }

fn flaw_in(holds: [Hold], line: [Spot] = [Spot { x: 300, y: 300 }]) -> Flaw? {
  Route { name: "Arete", holds, line }.flaw(brief)
}

test "the whole kit may be used, and no more" {
  expect flaw_in([]) is none
  expect flaw_in([rung(200), jug(200, 240), jug(200, 280)]) is none
  expect flaw_in([rung(200), rung(240)]) == :too_many_rungs
  expect flaw_in([jug(200, 200), jug(200, 240), jug(200, 280)]) == :too_many_holds
  expect flaw_in([Hold { x: 200, y: 200, kind: :ground }]) == :not_in_kit(0)
}

test "a hold needs sound rock with room on it" {
  expect flaw_in([rung(200), jug(100, 420)]) == :blocked(1, :weak_rock)
  expect flaw_in([rung(200), jug(200, 200)]) == :blocked(1, :another_hold)
  expect flaw_in([each(jug(310, 300), jug(200, 150))]) == :blocked(0, :another_hold)
  expect flaw_in([jug(0, 800)]) == :blocked(0, :out_of_bounds)
}

test "the line is made of handholds between the start and the finish, each named once" {
  (placed, natural) = (Spot { x: 200, y: 200 }, Spot { x: 300, y: 300 })
  expect flaw_in([rung(200)], [placed, natural]) is none
  expect flaw_in([rung(200)], []) == :no_line
  expect flaw_in([rung(200)], [placed, natural, placed]) == :repeated_in_line(2)

  (x, y) = each((0, 0), (300, 200), (200, 130), (200, 770))
  expect flaw_in([rung(200)], [placed, Spot { x, y }]) == :not_a_handhold(1)
}

fn codes_with(property: Str) -> List<Int> {
  ranges = unicode.property_ranges(property) else panic("Unicode has that property")
  ranges.chunks(2)
    .list()
    .flat_map(range => List.filled_by(range[1] - range[0] + 1, i => range[0] + i))
}

// These come from Unicode's own tables, and share nothing with `name_flaw`. Its Bidi_Control
// includes three direction marks, which a name may have.
const unprintable_codes = Set.of(["Cc", "Zl", "Zp", "Bidi_Control"].flat_map(it => codes_with(it)))
  .difference(Set.of([0x61c, 0x200e, 0x200f]))

const blank_codes =
  Set.of(codes_with("White_Space") + [0x200b, 0x200c, 0x200d, 0x200e, 0x200f, 0x2060, 0xfeff])

fn expected_flaw(codes: [Int]) -> NameFlaw? {
  if codes.any(code => unprintable_codes.has(code)) { return :unprintable }
  if codes.all(code => blank_codes.has(code)) { return :blank }
  none
}

test "each character is judged as Unicode's tables say, alone and inside a name" {
  for code in 0..=0x10ffff {
    c = Char.of(u32(code)) else continue
    expect name_flaw("{c}") == expected_flaw([code])
    expect (name_flaw("a{c}b") is none) == not unprintable_codes.has(code)
  }
}

type Pick = blank | control | letter

test "so is any mix of blanks, controls and letters" (picks: List<(Pick, u8)>) {
  var name = "", codes = List<Int>()
  for (pick, at) in picks {
    choices: List<Int> = match pick {
      :blank => blank_codes.keys()
      :control => unprintable_codes.keys()
      :letter => [0x61, 0x5ca9, 0x1f9d7]
    }

    code = choices[Int(at) % choices.size]
    codes.push(code)
    name.push_char(Char.of(u32(code)) else panic("that's a character"))
    expect name_flaw(name) == expected_flaw(codes)
  }
}
