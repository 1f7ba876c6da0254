// These tests run the real server, and enter routes under odd names.
import json
import server/scenarios { Reply }
import ./client
import ./scene_routes { sample_named }
import ./scenes {
  enter, enter_route, sign_up, standings_for, wait_for_report, with_server, with_short_nights,
}

with scenarios

const unprintable_message = "the name has a control character, line break or direction control"
const blank_message = "the name is blank"

fn expect_bad_name(reply: Reply, message: Str) {
  expect reply.status() == 400 and reply.text_at("error") == "bad_name"
  expect reply.text_at("message") == message
}

test "a name with a control character or a line break is refused" {
  with_server(() => {
    ann = sign_up("ann")
    names = [
      "Slab\n1 ann 400",
      "a\u{0}b",
      "\u{1b}[2JSlab",
      "a\tb",
      "a\u{85}b",
      "a\u{2028}b",
      "\u{202e}Slab",
      "a\u{2069}",
      "\n",
    ]
    for name in names {
      expect_bad_name(enter_route(ann, sample_named(name)), unprintable_message)
    }

    expect ann.get("/routes").int_at("routes.size") == 0
  })
}

test "a name that's blank is refused" {
  with_server(() => {
    ann = sign_up("ann")
    for name in ["   ", "\u{a0}", "\u{3000}\u{200b}", "\u{feff}", "\u{200e}\u{200f}"] {
      expect_bad_name(enter_route(ann, sample_named(name)), blank_message)
    }

    expect ann.get("/routes").int_at("routes.size") == 0
  })
}

test "a name of any other kind is kept as it was sent" {
  with_server(() => {
    ann = sign_up("ann")
    climber = "\u{1f9d7}\u{200d}\u{2640}\u{fe0f}"
    for name in [" Slab ", "岩", "a\u{a0}b", "a\u{202f}b", "Arête {climber}", "\u{200f}צוק"] {
      entered = enter_route(ann, sample_named(name))
      expect entered.status() == 200 and entered.text_at("name") == name
      expect ann.get("/routes").text_at("routes.0.name") == name
    }
  })
}

test "a name that's refused leaves tonight's route to be climbed" {
  with_short_nights(() => {
    (ann, first) = (sign_up("ann"), sample_named("First"))
    path = enter(ann, first)
    second = client.Route { ..first, name: "Sec\nond", line: first.line[1..] }
    expect_bad_name(enter_route(ann, second), unprintable_message)

    expect wait_for_report(ann, path).text_at("route") == "First"
    routes = ann.get("/routes").json_at("routes")
    expect json.decode<List<client.Route>>(routes) == [first]
    expect standings_for(ann).map(it => (it.rank, it.setter, it.route)) == [(1, "ann", "First")]
  })
}

test "a name is judged before the week, the holds and the line" {
  with_server(() => {
    (ann, sample) = (sign_up("ann"), sample_named("Late"))
    off_the_face = client.Hold { x: 401, y: 170, kind: "jug" }
    for (route, status, code) in [
      (client.Route { ..sample, week: "2027-02-22", line: [] }, 409, "week_not_open"),
      (client.Route { ..sample, holds: sample.holds + sample.holds }, 422, "too_many_rungs"),
      (client.Route { ..sample, line: [] }, 422, "bad_line"),
      (client.Route { ..sample, week: "soon" }, 400, "bad_request"),
      (client.Route { ..sample, holds: [off_the_face] }, 400, "bad_request"),
      (client.Route { ..sample, line: [client.Spot { x: 80, y: -1 }] }, 400, "bad_request"),
    ] {
      refusal = enter_route(ann, route)
      expect refusal.status() == status and refusal.text_at("error") == code
      expect_bad_name(enter_route(ann, client.Route { ..route, name: " " }), blank_message)
    }
  })
}

test "a name of the wrong length is a bad request, whatever is in it" {
  with_server(() => {
    ann = sign_up("ann")
    for name in ["", "n".repeat(81), " ".repeat(81), "\n".repeat(81)] {
      refusal = enter_route(ann, sample_named(name))
      expect refusal.status() == 400 and refusal.text_at("error") == "bad_request"
      expect refusal.text_at("field") == "name"
    }

    expect enter_route(ann, sample_named("n".repeat(80))).status() == 200
    expect_bad_name(enter_route(ann, sample_named("\u{3000}".repeat(80))), blank_message)
  })
}
