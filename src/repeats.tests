// These tests run the real server, and repeat foreruns under idempotency keys. test/bursts.py times
// what such repeats cost a rival.
import tasks
import server/scenarios { Reply, TestClient, kill, start, wait }
import ./client
import ./scene_routes { low_route }
import ./scenes {
  ask_for, enter, enter_route, left, nightfall_of, refusal_of, set_clock, sign_up, with_sample,
}

with scenarios

fn ask_under(key: Str, setter: TestClient, path: Str, climber: Str) -> Reply {
  ask_for(setter.with_header("idempotency-key", key), path, climber)
}

// A forerun's body, or a refusal's status and code.
fn outcome(reply: Reply) -> Text {
  if reply.status() == 201 { reply.body } else { refusal_of(reply) }
}

// The slowest route that's known for this week.
fn cluster(sample: client.Route) -> client.Route {
  spots = [
    (240, 120),
    (300, 122),
    (213, 134),
    (327, 136),
    (240, 150),
    (300, 152),
    (270, 160),
    (240, 180),
    (300, 182),
    (270, 190),
    (240, 210),
    (300, 212),
    (270, 220),
    (270, 250),
    (270, 40),
    (300, 52),
    (243, 60),
    (273, 70),
    (303, 82),
    (219, 98),
    (279, 100),
    (324, 104),
  ]

  rungs = [(213, 134), (270, 40), (324, 104)]
  holds = spots.map(((x, y)) => {
    client.Hold { x, y, kind: if rungs.has((x, y)) { "rung" } else { "edge" } }
  })

  client.Route { ..sample, holds, line: holds.map(it => it.spot()) }
}

// ann asks 200 times under "k", 16 s before nightfall, and bo asks for a forerun a second later.
// Returns what she got, which has to be the same each time.
fn burst_beside_bo(ann: TestClient, path: Str, climber: Str, sample: client.Route) -> Text {
  bo = sign_up("bo")
  own = enter(bo, sample)
  set_clock(nightfall_of(bo, own) - 16s)
  (replies, bos) = tasks.all(
    () => tasks.map_index(200, _ => outcome(ask_under("k", ann, path, climber))),
    () => {
      wait(1s)
      ask_for(bo, own, "pia")
    },
  )

  expect bos.status() == 201 and replies.all(it => it == replies[0])
  expect ann.get("{path}/foreruns").int_at("foreruns.size") == 1 and left(ann, path) == 2
  replies[0]
}

test "a burst under a used key gets the first reply, or key_reused for another climber" {
  set_time_limit(5m)
  with_sample((ann, sample) => {
    path = enter(ann, cluster(sample))
    first = ask_under("k", ann, path, "solveig")
    (climber, expected) = each(("solveig", first.body), ("imani", Text("409 key_reused")))
    expect first.status() == 201 and burst_beside_bo(ann, path, climber, sample) == expected
  })
}

test "a burst under a new key makes one forerun" {
  set_time_limit(5m)
  with_sample((ann, sample) => {
    path = enter(ann, cluster(sample))
    made = burst_beside_bo(ann, path, "solveig", sample)
    expect client.audit_forerun(ann, cluster(sample), made).number == 1
  })
}

test "a burst of repeats gets the first reply after the route is replaced" {
  set_time_limit(5m)
  with_sample((ann, sample) => {
    path = enter(ann, sample)
    first = ask_under("k", ann, path, "solveig")
    expect enter(ann, cluster(sample)) == path
    expect burst_beside_bo(ann, path, "solveig", sample) == first.body
    expect client.audit_forerun(ann, sample, first.body).number == 1
  })
}

test "a repeat gets the first reply with none left and after a restart, until a withdrawal" {
  with_sample((ann, sample) => {
    path = enter(ann, sample)
    made = ["k", "l", "m"].map(key => ask_under(key, ann, path, "solveig"))
    expect made.map(it => it.int_at("number")) == [1, 2, 3]
    expect refusal_of(ask_under("n", ann, path, "solveig")) == "409 no_foreruns_left"

    for _ in 0..2 {
      again = ask_under("k", ann, path, "solveig")
      expect again.status() == 201 and again.body == made[0].body
      kill()
      start([])
    }

    expect ann.delete(path).status() == 204
    expect ask_under("k", ann, path, "solveig").status() == 404
  })
}

test "a key that entered a route can't be used for anything else, but a rival's key is his own" {
  with_sample((ann, sample) => {
    keyed = ann.with_header("idempotency-key", "k")
    path = enter(keyed, client.Route { ..sample, name: "First" })
    reused = [
      enter_route(keyed, client.Route { ..sample, name: "Second" }),
      ask_for(keyed, path, "pia"),
      keyed.delete(path),
    ]

    expect reused.all(it => refusal_of(it) == "409 key_reused")
    expect ann.get(path).text_at("name") == "First" and left(ann, path) == 3

    bo = sign_up("bo")
    expect ask_under("k", bo, enter(bo, sample), "pia").status() == 201
  })
}

test "a key lasts a day, and after that a repeat is a new request" {
  with_sample((ann, sample) => {
    path = enter(ann, sample)
    first = ask_under("k", ann, path, "pia")
    wait(23h)
    expect first.status() == 201 and outcome(ask_under("k", ann, path, "pia")) == first.body
    wait(2h)
    expect refusal_of(ask_under("k", ann, path, "pia")) == "409 too_late"
  })
}

// This runs many times, with a crash, a power loss or a bad disk at each write in turn.
test "whatever fails, and in whatever order they arrive, requests under one key use one forerun" {
  set_time_limit(5m)
  with_sample((ann, sample) => {
    path = enter(ann, low_route(sample))
    for number in 1..=2 { expect ask_for(ann, path, "pia").int_at("number") == number }
    replies = simulate(() => tasks.map_index(5, _ => ask_under("k", ann, path, "pia")))
    last = ask_under("k", ann, path, "pia")
    expect last.int_at("number") == 3 and left(ann, path) == 0
    expect replies.all(it => it.end is not :status(404 | 409))
    expect replies.filter(it => it.end is :status(201)).all(it => it.body == last.body)
  })
}

type Key = k | l | m | n
type Name = pia | noor

// `repeat` sends whichever request first succeeded under that key.
type Step = ask(Key, Name) | repeat(Key) | enter | withdraw | restart | nightfall

data Asked { path: Text, climber: Name }

// What the rules say of one night's route, and the first reply under each key.
data Night {
  path: Text,
  used: Int = 0,
  has_fallen: Bool = false,
  withdrawn: Set<Text> = Set(),
  firsts: Map<Key, (Asked, Text)> = Map(),
}

// Returns none if the request should make a new forerun.
fn Night.expected(self, key: Key, asked: Asked) -> Text? {
  first = @firsts.get(key)
  if first is some((earlier, _)) and earlier != asked { return "409 key_reused" }
  if @withdrawn.has(asked.path) { return "404 not_found" }
  if first is some((_, body)) { return body }
  if @has_fallen { return "409 too_late" }
  if @used == 3 { "409 no_foreruns_left" } else { none }
}

fn Night.ask_at_once(edit self, setter: TestClient, key: Key, asked: Asked) {
  replies = tasks.map_index(5, _ => ask_under(key.name, setter, asked.path, asked.climber.name))
  if @expected(key, asked) is none {
    expect replies[0].status() == 201 and replies[0].text_at("climber.name") == asked.climber.name
    @firsts[key] = (asked, replies[0].body)
    @used += 1
  }

  expect replies.all(it => outcome(it) == @expected(key, asked))
}

test "a key makes one forerun, whatever happens between its repeats" (steps: [Step; 12]) {
  set_time_limit(5m)
  with_sample((ann, sample) => {
    var night = Night { path: enter(ann, low_route(sample)) }
    for at, step in steps {
      match step {
        :ask(key, climber) => night.ask_at_once(ann, key, Asked { path: night.path, climber })
        :repeat(key) => if night.firsts.get(key) is some((asked, _)) {
          night.ask_at_once(ann, key, asked)
        }
        :enter => if not night.has_fallen {
          night.path = enter(ann, client.Route { ..low_route(sample), name: "Route {at}" })
        }
        :withdraw => if ann.delete(night.path).status() == 204 { night.withdrawn.add(night.path) }
        :restart => {
          kill()
          start([])
        }
        :nightfall => {
          wait(1h)
          night.has_fallen = true
        }
      }

      if not (night.has_fallen or night.withdrawn.has(night.path)) {
        expect left(ann, night.path) == 3 - night.used
      }
    }
  })
}
