// Drawing a face, and the climbers on a route, as SVG. One unit is a centimeter of rock.
import markup
import server/http { Response }
import ./cliff { Brief, Kit }
import ./report { Climb, Report }
import ./rock { Face, Hold, Kind, Slope, Stance }
import ./route { Route, Spot }

const margin = 40
const heading_height = 110
const footer_height = 110
const panel_width = rock.width + margin

pub fn respond(svg: Html) -> Response { http.bytes(200, "image/svg+xml", svg.xml().into_bytes()) }

pub fn of_brief(brief: Brief) -> Html {
  Kit { rungs, holds } = brief.kit
  caption = "{rungs} rungs and {holds} holds to place"
  sheet("Wanted: grade {brief.requested_grade}", [panel(0, caption, rock_face(brief.face))], [])
}

// Shows each climber at her hardest move, or at her high point if she didn't get up.
pub fn of_report(brief: Brief, route: Route, report: Report) -> Html {
  verdict = if report.grade is some(grade) { "grade {grade}" } else { "nobody got up" }
  panels =
    List.filled_by(report.climbs.size, i => climb_panel(i, brief.face, route, report.climbs[i]))
  sheet("{route.name}: {verdict} (wanted {brief.requested_grade})", panels, [line_key()])
}

fn sheet(title: Str, panels: List<Html>, notes: List<Html>) -> Html {
  (width, height) =
    (margin + panels.size * panel_width, heading_height + rock.height + footer_height)
  """
    <svg xmlns="http://www.w3.org/2000/svg" width="{width}" height="{height}" font-family="sans-serif" font-size="13">
    <rect width="{width}" height="{height}" fill="#f7f4ed"/>
    <text x="{margin}" y="45" font-size="28" fill="#2b2b2b">{title}</text>
    {panels}
    <g transform="translate({margin} {height - 45})">{hold_key()}{notes}</g>
    </svg>
    """
}

fn panel(position: Int, caption: Str, drawing: Html) -> Html {
  """
    <g transform="translate({margin + position * panel_width} {heading_height})">
    <text x="0" y="-16" font-size="17" fill="#2b2b2b">{caption}</text>{drawing}</g>
    """
}

fn climb_panel(position: Int, face: Face, route: Route, climb: Climb) -> Html {
  (shown, outcome) = match climb.ascent {
    some(it) => (it.hardest + 1, "grade {it.grade}, at move {it.hardest + 1} of {climb.steps.size}")
    none => (climb.steps.size, "turned back here")
  }

  start = Spot.of(face.start.left_hand)
  intended = [start] + route.line + [Spot.of(face.finish)]
  taken = [start] + climb.steps.filter(it => it.move.limb.is_hand()).map(it => Spot.of(it.move.to))
  skipped = (climb.ascent?.shortcuts else []).flat_map(it => it.skipped)
  drawing = Html.join([
    rock_face(face),
    path(intended, is_intended: true),
    path(taken, is_intended: false),
    Html.join(route.holds.map(hold => hold_mark(hold, is_placed: true))),
    Html.join(skipped.map(spot => skip_mark(spot.x, down(spot.y)))),
    figure(climb.stance_after(shown, face.start)),
  ])
  panel(position, "{climb.climber.name}: {outcome}", drawing)
}

// SVG's y runs downward.
fn down(y: Int) -> Int { rock.height - y }

table shade(slope: Slope) -> Literal {
  :slab     => "#e4dccb"
  :vertical => "#d2c7b1"
  :overhang => "#b5a88f"
}

fn rock_face(face: Face) -> Html {
  var parts = List<Html>()
  for band in face.bands {  // Each band covers the top of the one below it.
    parts.push("""
      <rect width="{rock.width}" height="{down(band.from_y)}" fill="{shade(band.slope)}"/>
      <text x="6" y="{down(band.from_y) - 6}" fill="#6d624d">{band.slope.name}</text>
      """)
  }

  for y in 0..=rock.height by 100 {
    parts.push("""
      <line x1="0" y1="{down(y)}" x2="{rock.width}" y2="{down(y)}" stroke="#f0ebdf"/>
      <text x="-5" y="{down(y) + 4}" text-anchor="end" font-size="11" fill="#6d624d">{y}</text>
      """)
  }

  for x in 0..=rock.width by 100 {
    parts.push("""
      <line x1="{x}" y1="0" x2="{x}" y2="{rock.height}" stroke="#f0ebdf"/>
      <text x="{x}" y="{rock.height + 20}" text-anchor="middle" font-size="11" fill="#6d624d">{x}</text>
      """)
  }

  for patch in face.weak_patches {
    parts.push("""
      <circle cx="{patch.x}" cy="{down(patch.y)}" r="{patch.radius}" fill="#b5533c" fill-opacity="0.3"/>
      <text x="{patch.x}" y="{down(patch.y) + 4}" text-anchor="middle" fill="#8a3b29">weak</text>
      """)
  }

  for hold in face.holds() { parts.push(hold_mark(hold, is_placed: false)) }
  for (hold, label) in [(face.start.right_hand, "start"), (face.finish, "finish")] {
    parts.push("<text x='{hold.x + 16}' y='{down(hold.y) + 4}' fill='#2b2b2b'>{label}</text>")
  }

  Html.join(parts)
}

// A hold is an ellipse, with these half widths and half heights.
table look(kind: Kind) -> (Literal, Int, Int) {
  :rung   => ("#37474f", 15, 4)
  :jug    => ("#2e9e4f", 10, 8)
  :edge   => ("#1f78c8", 11, 5)
  :pocket => ("#8e44ad", 6, 6)
  :sloper => ("#f0b400", 11, 9)
  :crimp  => ("#d62f2f", 7, 3)
  :chip   => ("#5d4037", 4, 4)
  :ground => ("#6d624d", 14, 3)
}

fn hold_mark(hold: Hold, is_placed: Bool) -> Html {
  mark(hold.kind, hold.x, down(hold.y), is_placed)
}

fn mark(kind: Kind, x: Int, y: Int, is_placed: Bool) -> Html {
  (color, across, up) = look(kind)
  outline: Literal = if is_placed { "#ffffff" } else { "none" }
  "<ellipse cx='{x}' cy='{y}' rx='{across}' ry='{up}' fill='{color}' stroke='{outline}' stroke-width='2'/>"
}

fn skip_mark(x: Int, y: Int) -> Html {
  "<circle cx='{x}' cy='{y}' r='16' fill='none' stroke='#d62f2f' stroke-width='2'/>"
}

fn path(spots: [Spot], is_intended: Bool) -> Html {
  lines = List.filled_by(spots.size - 1, i => {
    stroke(spots[i].x, down(spots[i].y), spots[i + 1].x, down(spots[i + 1].y), is_intended)
  })

  Html.join(lines)
}

fn stroke(x1: Int, y1: Int, x2: Int, y2: Int, is_intended: Bool) -> Html {
  color: Literal = if is_intended { "#ffffff" } else { "#e8630a" }
  width = if is_intended { 6 } else { 2 }
  "<line x1='{x1}' y1='{y1}' x2='{x2}' y2='{y2}' stroke='{color}' stroke-width='{width}'/>"
}

// The rules know only her hands and feet, so her body is simply drawn between them.
fn figure(stance: Stance) -> Html {
  Stance { left_hand, right_hand, left_foot, right_foot } = stance
  (hands_x, hands_y) = ((left_hand.x + right_hand.x) / 2, down((left_hand.y + right_hand.y) / 2))
  (feet_x, feet_y) = ((left_foot.x + right_foot.x) / 2, down((left_foot.y + right_foot.y) / 2))
  (neck_x, neck_y) = ((3 * hands_x + feet_x) / 4, (3 * hands_y + feet_y) / 4)
  (hip_x, hip_y) = ((2 * hands_x + 3 * feet_x) / 5, (2 * hands_y + 3 * feet_y) / 5)
  """
    <g fill="none" stroke="#1c2541" stroke-width="5" stroke-linecap="round" stroke-linejoin="round">
    {limb(neck_x, neck_y, left_hand, -22)}{limb(neck_x, neck_y, right_hand, 22)}
    {limb(hip_x, hip_y, left_foot, -18)}{limb(hip_x, hip_y, right_foot, 18)}
    <line x1="{neck_x}" y1="{neck_y}" x2="{hip_x}" y2="{hip_y}" stroke-width="12"/>
    </g>
    <circle cx="{neck_x}" cy="{neck_y - 16}" r="10" fill="#1c2541"/>
    """
}

// `bend` moves her elbow or her knee out to the side.
fn limb(x: Int, y: Int, to: Hold, bend: Int) -> Html {
  (joint_x, joint_y) = ((x + to.x) / 2 + bend, (y + down(to.y)) / 2)
  "<polyline points='{x},{y} {joint_x},{joint_y} {to.x},{down(to.y)}'/>"
}

fn hold_key() -> Html {
  kinds = Kind.all.filter(kind => kind is not :ground)
  Html.join(List.filled_by(kinds.size, i => {
    x = 20 + 60 * i
    "{mark(kinds[i], x, 0, false)}<text x='{x}' y='26' text-anchor='middle'>{kinds[i].name}</text>"
  }))
}

fn line_key() -> Html {
  """
    <rect x="450" y="-10" width="60" height="20" fill="#d2c7b1"/>
    {stroke(455, 0, 505, 0, true)}<text x="480" y="26" text-anchor="middle">your line</text>
    {stroke(545, 0, 595, 0, false)}<text x="570" y="26" text-anchor="middle">her hands</text>
    {skip_mark(660, -4)}<text x="660" y="26" text-anchor="middle">skipped</text>
    """
}
