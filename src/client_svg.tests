// The same client's check of the pictures. Like client.tests, it uses none of the server's code.
import ./client { Audit, Face, Hold, Replay, Spot }

// An SVG element, from its name up to the next tag.
data Element { source: Text }

fn elements(svg: Str, name: Str, having: Str) -> List<Element> {
  found = svg.replace("'", `"`).split('<').filter(it => it.starts_with("{name} "))
  found.filter(it => it.contains(having)).map(source => Element { source })
}

fn Element.text_of(self, attribute: Str) -> Text {
  rest = @source.cut_text(" {attribute}=\"").1 else panic("it has that attribute")
  rest.cut('"').0
}

fn number(text: Str) -> Int { text.to_int() else panic("that's a number") }

// The top of the picture is 800 cm up the face.
fn on_face(x: Str, y: Str) -> Spot { Spot { x: number(x), y: 800 - number(y) } }

fn Element.spot(self, x: Str, y: Str) -> Spot { on_face(@text_of(x), @text_of(y)) }

fn centers(svg: Str, name: Str, having: Str) -> List<Spot> {
  elements(svg, name, having).map(it => it.spot("cx", "cy"))
}

// A picture has a title, a panel for each climber or one for the bare face, and a key.
data Sheet { title: Text, panels: List<Text>, key: Text }

fn Sheet.of(svg: Str) -> Sheet {
  parts = svg.split_text("<g transform=").map(part => copy part)
  Sheet { title: parts[0], panels: parts[1..parts.size - 1], key: parts[parts.size - 1] }
}

// The color that the key gives to each kind of hold.
fn Sheet.color_of(self, kind: Str) -> Text {
  marks = elements(@key.cut_text(">{kind}<").0, "ellipse", "")
  (marks.last() else panic("the key has that kind")).text_of("fill")
}

// `outline` is white for the holds that the setter placed.
fn Sheet.expect_holds(self, panel: Str, outline: Str, holds: [Hold]) {
  marks = elements(panel, "ellipse", "stroke=\"{outline}\"")
  expect Set.of(marks.map(it => it.spot("cx", "cy"))) == Set.of(holds.map(it => it.spot()))
  for hold in holds.filter(it => it.kind != "ground") {
    mark = marks.first_where(it => it.spot("cx", "cy") == hold.spot()) else panic("it's drawn")
    expect mark.text_of("fill") == @color_of(hold.kind)
  }
}

fn Sheet.expect_face(self, panel: Str, face: Face) {
  @expect_holds(panel, "none", face.start.holds() + [face.finish] + face.natural_holds)
  patches = elements(panel, "circle", "fill-opacity")
  expect patches.map(it => (it.spot("cx", "cy"), number(it.text_of("r"))))
    == face.weak_patches.map(it => (Spot { x: it.x, y: it.y }, it.radius))
}

fn expect_path(panel: Str, color: Str, spots: [Spot]) {
  lines = elements(panel, "line", "stroke=\"{color}\"")
  expect lines.map(it => it.spot("x1", "y1")) == spots[..spots.size - 1]
  expect lines.map(it => it.spot("x2", "y2")) == spots[1..]
}

pub fn expect_picture_of_face(svg: Str, face: Face) {
  sheet = Sheet.of(svg)
  expect sheet.panels.size == 1
  sheet.expect_face(sheet.panels[0], face)
}

pub fn expect_picture_of_report(svg: Str, audit: Audit) {
  sheet = Sheet.of(svg)
  verdict = if audit.report.grade is some(grade) { "grade {grade}" } else { "nobody got up" }
  expect sheet.title.contains(
    ">{audit.route.name}: {verdict} (wanted {audit.week.requested_grade})<"
  )
  expect sheet.panels.size == audit.replays.size
  for i, panel in sheet.panels {
    sheet.expect_face(panel, audit.week.face)
    sheet.expect_holds(panel, "#ffffff", audit.route.holds)
    expect_climb(panel, audit, audit.replays[i])
  }
}

fn expect_climb(panel: Str, audit: Audit, replay: Replay) {
  (name, start) = (replay.climber.name, replay.start.left_hand.spot())
  expect_path(panel, "#ffffff", [start] + audit.route.line + [audit.week.face.finish.spot()])
  hand_moves = replay.moves.filter(it => it.limb.ends_with("hand"))
  expect_path(panel, "#e8630a", [start] + hand_moves.map(it => it.to.spot()))

  ascent = audit.report.ascents.first_where(it => it.climber == name)
  (caption, stance) = match ascent {
    some(up) =>
      ("grade {up.grade}, at move {up.hardest_move.number} of {up.moves}", up.hardest_move.stance)
    none => ("turned back here", replay.moves.last()?.stance else replay.start)
  }

  expect panel.contains(">{name}: {caption}<")
  expect centers(panel, "circle", `stroke="#d62f2f"`)
    == (ascent?.shortcuts else []).flat_map(it => it.skipped)

  // Each of her limbs is a line that ends at its hold.
  ends = elements(panel, "polyline", "").map(limb => {
    points = limb.text_of("points")
    (x, y) = (points.cut_last(' ').1 else panic("it has several points")).cut(',')
    on_face(x, y else panic("a point has two parts"))
  })

  expect ends == stance.holds().map(it => it.spot())
}
