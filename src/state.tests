// These tests break each rule in `State.rules` on purpose. The handlers never do, so nothing else
// would notice if a rule were weakened or removed.

import ./rock { Hold }
import ./sample

const week = cliff.week_at(Moment.epoch())
const evening = Moment.epoch()
const midnight = evening + 1h

// Returns whether the rules let `user_id` make this edit, starting from a State in which Ann has
// one entry for midnight, with a report and 100 points.
fn is_allowed(user_id: Str, make_edit: fn(edit State), now: Moment = evening) -> Bool {
  var before = State {}
  _ = before.keep_brief(week)
  save(edit before, "ann", "1", an_entry())
  save_report(edit before, "ann", "1", 5)
  save_standing(edit before, "ann", 100)
  var after = copy before, tx = saved_state.fake_tx(user_id, now)
  make_edit(edit after)
  saved_state.run_rules(before, after, edit tx)
  tx.broken_rule is none
}

fn an_entry() -> Entry {
  Entry { week, nightfall: midnight, route: sample.ladder(cliff.invent_brief(week)) }
}

fn save(edit state: State, setter: Str, id: Str, entry: Entry) {
  state.entries.put((setter, id), Private(setter, entry))
}

test "a week's brief never changes" {
  expect not is_allowed("ann", state => state.briefs.remove(week))
}

test "a saved brief is used in place of an invented one" {
  var state = State {}
  saved = Brief { ..cliff.invent_brief(week), requested_grade: 99 }
  state.briefs.put(week, saved)
  expect state.brief(week) == saved and state.keep_brief(week) == saved
}

test "a setter can change only their own routes" {
  expect is_allowed("ann", state => state.entries.remove(("ann", "1")))
  expect not is_allowed("bo", state => state.entries.remove(("ann", "1")))
  expect not is_allowed("bo", state => save(edit state, "ann", "2", an_entry()))
}

test "a route belongs to its setter" {
  expect not is_allowed("bo", state => state.entries.put(("bo", "1"), Private("ann", an_entry())))
}

test "a route can't change after nightfall" {
  var renamed = an_entry()
  renamed.route.name = "Arete"
  expect is_allowed("ann", state => save(edit state, "ann", "1", renamed))
  expect not is_allowed("ann", state => save(edit state, "ann", "1", renamed), now: midnight)
  expect not is_allowed("bo", state => save(edit state, "bo", "1", renamed), now: midnight)

  postponed = Entry { ..an_entry(), nightfall: midnight + 24h }
  expect not is_allowed("ann", state => save(edit state, "ann", "1", postponed))
  expect not is_allowed("ann", state => {
    save(edit state, "ann", "2", postponed)
    state.entries.remove(("ann", "1"))
  })
}

test "a route keeps to its week's rules of setting" {
  patch = cliff.invent_brief(week).face.weak_patches[0]
  var entry = an_entry()
  expect is_allowed("bo", state => save(edit state, "bo", "1", entry))
  entry.route.holds[0] = Hold { x: patch.x, y: patch.y, kind: :jug }
  expect not is_allowed("bo", state => save(edit state, "bo", "1", entry))
  expect not is_allowed("ann", state => save(edit state, "ann", "1", entry))
}

fn save_report(edit state: State, setter: Str, id: Str, grade: Grade) {
  state.reports.put((setter, id), Private(setter, Report { grade, climbs: [] }))
}

test "a report is its setter's, and never changes" {
  expect is_allowed("ann", state => {
    save(edit state, "ann", "2", Entry { ..an_entry(), nightfall: midnight + 24h })
    save_report(edit state, "ann", "2", 5)
  })

  expect not is_allowed("ann", state => save_report(edit state, "ann", "2", 5))
  expect not is_allowed("ann", state => save_report(edit state, "ann", "1", 6))
  expect not is_allowed("ann", state => state.reports.remove(("ann", "1")))
}

fn save_standing(edit state: State, setter: Str, points: Size) {
  standing = Standing {
    setter_name: setter,
    route_name: "Arete",
    nightfall: midnight,
    grade: 5,
    points,
  }

  state.standings.put((setter, week), standing)
}

test "a standing is its setter's, and never gets worse" {
  expect is_allowed("ann", state => save_standing(edit state, "ann", 101))
  expect not is_allowed("bo", state => save_standing(edit state, "ann", 101))
  expect not is_allowed("ann", state => save_standing(edit state, "ann", 99))
  expect not is_allowed("ann", state => state.standings.remove(("ann", week)))
}

test "a removed member's routes are deleted, and nobody else's are" {
  var state = State {}, tx = saved_state.fake_tx("ann", Moment.epoch())
  for setter in ["ann", "bo"] {
    save(edit state, setter, "1", an_entry())
    save_report(edit state, setter, "1", 5)
    save_standing(edit state, setter, 100)
  }

  state.remove_member(edit tx, "ann")
  expect state.entries.size() == 1 and state.entries.has(("bo", "1"))
  expect state.reports.size() == 1 and state.reports.has(("bo", "1"))
  expect state.standings.size() == 1 and state.standings.has(("bo", week))
}
