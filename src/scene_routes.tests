// Routes for the scenes to enter. Each is for the week that the scene's clock is in.
import json
import random
import server/scenarios { anonymous }
import ./client { Hold, Route, Spot }
import ./cliff
import ./fixtures

pub fn sample_named(name: Str) -> Route {
  Route { ..json.decode<Route>(anonymous().get("/weeks/current/sample").body), name }
}

// One jug, which is also the line. Nobody gets up it.
pub fn one_hold_at(x: Int, y: Int, name: Str = "Arete") -> Route {
  jug = Hold { x, y, kind: "jug" }
  Route { week: "{cliff.week_at(Clock.now())}", name, holds: [jug], line: [jug.spot()] }
}

// Adds a chip, and one hold of each kind but the jug, in a row that's too high to reach.
pub fn with_other_kinds(route: Route) -> Route {
  kinds = ["chip", "rung", "edge", "pocket", "sloper", "crimp"]
  row = List.filled_by(kinds.size, i => Hold { x: 200 + 30 * i, y: 740, kind: kinds[i] })
  Route { ..route, holds: row + route.holds }
}

pub fn whole_kit(seed: Int) -> Route {
  var rng = random.new(seed)
  week = cliff.week_at(Clock.now())
  drawn = fixtures.whole_kit_route(cliff.invent_brief(week), edit rng)
  Route {
    week: "{week}",
    name: "Route {seed}",
    holds: drawn.holds.map(it => Hold { x: it.x, y: it.y, kind: it.kind.name }),
    line: drawn.line.map(it => Spot { x: it.x, y: it.y }),
  }
}

pub fn with_kinds(route: Route, kind: fn(Hold) -> Text) -> Route {
  Route { ..route, holds: route.holds.map(it => Hold { ..it, kind: kind(it) }) }
}

pub fn slopers(sample: Route) -> Route {
  with_kinds(sample, it => if it.kind == "jug" { "sloper" } else { it.kind })
}

// The sample's first holds, which are quick to climb.
pub fn low_route(sample: Route, line_size: Size = 2) -> Route {
  Route { ..sample, holds: sample.holds[..5], line: sample.line[..line_size] }
}
