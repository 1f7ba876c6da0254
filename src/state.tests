// These tests break each rule in `State.rules` on purpose. The handlers never do, so nothing else
// would notice if a rule were weakened or removed. Each expects its own rule to be the one that
// refuses the edit, so that another can't cover for it.

import server/members
import ./moves { climbers }
import ./report { Climb }
import ./rock { Hold }
import ./sample

const week = cliff.week_at(Moment.epoch())
const evening = Moment.epoch()
const midnight = evening + 1h

// The stored data, with the setters' accounts. An account's id is drawn at random, so the tests
// name a setter and `ids` has her id.
type Crag { state: State, accounts: members.Members, ids: Map<Text, Text> }

// Ann and Bo have accounts, and nothing else is saved.
fn empty_crag() -> Crag {
  var tx = saved_state.fake_tx("", evening), ids = Map<Text, Text>()
  for name in ["ann", "bo"] {
    ids[name] = members.add_account(edit tx, name, members.no_password(), database).id
  }

  Crag { state: State {}, accounts: tx.members, ids }
}

// Ann's route "1" is waiting for midnight. Her "out" is being climbed, and her "done" has been,
// which gave it grade 5 and her 100 points. Her "1" has had two foreruns, and on the night of "out"
// she withdrew a route that had had two.
fn usual_crag() -> Crag {
  var crag = empty_crag()
  _ = crag.state.keep_brief(week)
  crag.save("ann", "1", an_entry())
  crag.save("ann", "out", entry_out(:climbing))
  crag.save("ann", "done", entry_done(:climbed(5)))
  crag.save_report("ann", "done", 5)
  crag.save_standing("ann", 100, midnight - 48h)
  crag.save_foreruns("ann", "1", [0, 1])
  crag.save_count("ann", 2, midnight - 24h)
  crag
}

// A setter's rows are still there for a moment after her account is deleted.
fn Crag.without_accounts(self) -> Crag {
  Crag { state: copy @state, accounts: saved_state.fake_tx("", evening).members, ids: @ids }
}

// Returns the rule that stops `setter` from making this edit, if one does.
fn Crag.refusal(self, setter: Str, make_edit: fn(edit Crag), now: Moment = evening) -> Text? {
  var after = copy self, tx = saved_state.fake_tx(@ids[setter], now)
  tx.members = copy @accounts
  make_edit(edit after)
  saved_state.run_rules(@state, after.state, edit tx)
  (tx.broken_rule?.text()).map(line => copy Str(line))
}

// The same on the usual crag. It tries the edit with accounts and without, and expects one answer.
fn refusal(setter: Str, make_edit: fn(edit Crag), now: Moment = evening) -> Text? {
  crag = usual_crag()
  rule = crag.refusal(setter, make_edit, now)
  expect crag.without_accounts().refusal(setter, make_edit, now) == rule
  rule
}

fn an_entry() -> Entry {
  Entry { week, nightfall: midnight, route: sample.ladder(cliff.invent_brief(week)) }
}

fn entry_out(progress: Progress) -> Entry {
  Entry { ..an_entry(), nightfall: midnight - 24h, progress }
}

fn entry_done(progress: Progress) -> Entry {
  Entry { ..an_entry(), nightfall: midnight - 48h, progress }
}

fn Crag.key(self, setter: Str, id: Str) -> EntryKey { (@ids[setter], id) }

fn Crag.save(edit self, setter: Str, id: Str, entry: Entry) {
  @state.entries.put(@key(setter, id), Private(@ids[setter], entry))
}

fn Crag.save_report(edit self, setter: Str, id: Str, grade: Grade, points: Size = 100) {
  @state.reports.put(@key(setter, id), Private(@ids[setter], Report { grade, climbs: [], points }))
}

fn Crag.save_standing(edit self, setter: Str, points: Size, nightfall: Moment = midnight - 24h) {
  standing = Standing { setter_name: setter, route_name: "The ladder", nightfall, grade: 5, points }
  @state.standings.put((@ids[setter], week), standing)
}

// `by` has the position of each forerun's climber.
fn foreruns_by(by: [Int]) -> List<Forerun> {
  by.map(at => Forerun {
    route: an_entry().route,
    climb: Climb { climber: climbers[at], steps: [], ascent: none },
    stop: none,
  })
}

fn Crag.save_foreruns(edit self, setter: Str, id: Str, by: [Int]) {
  @state.foreruns.put(@key(setter, id), Private(@ids[setter], foreruns_by(by)))
}

fn Crag.save_count(edit self, setter: Str, count: Size, nightfall: Moment = midnight) {
  @state.withdrawn_foreruns.put((@ids[setter], nightfall), Private(@ids[setter], count))
}

// Marks Ann's route "out" as climbed at grade 5, and saves its report.
fn Crag.finish_outing(edit self, points: Size = 100) {
  @save("ann", "out", entry_out(:climbed(5)))
  @save_report("ann", "out", 5, points)
}

// Withdraws Ann's route "1", which has had two foreruns.
fn withdraw_first(edit crag: Crag) {
  crag.state.entries.remove(crag.key("ann", "1"))
  crag.state.foreruns.remove(crag.key("ann", "1"))
  crag.save_count("ann", 2)
}

fn remove_anns_routes(edit crag: Crag) {
  _ = crag.state.entries.remove_range(:under(crag.ids["ann"]))
}

test "a week's brief never changes" {
  expect refusal("ann", crag => crag.state.briefs.remove(week)) == "a week's brief never changes"
}

test "a saved brief is used in place of an invented one" {
  var state = State {}
  saved = Brief { ..cliff.invent_brief(week), requested_grade: 99 }
  state.briefs.put(week, saved)
  expect state.brief(week) == saved and state.keep_brief(week) == saved
}

test "a setter can change only their own routes" {
  rule = "a setter can change only their own routes"
  expect refusal("bo", remove_anns_routes) == rule
  expect refusal("bo", withdraw_first) == rule
  expect refusal("bo", crag => crag.save("ann", "2", an_entry())) == rule
}

test "a route belongs to its setter" {
  expect "a route belongs to its setter" == refusal("bo", crag => {
    crag.state.entries.put(crag.key("bo", "1"), Private(crag.ids["ann"], an_entry()))
  })
}

test "a new route is for this week, and the coming night" {
  rule = "a new route is for this week, and the coming night"
  tonight = Entry { ..an_entry(), nightfall: evening + 24h }
  expect refusal("bo", crag => crag.save("bo", "1", tonight)) is none
  expect refusal("bo", crag => crag.save("bo", "1", tonight), now: evening - 1ms) == rule

  // Withdrawing a route is no way to postpone it.
  expect rule == refusal("ann", crag => {
    crag.save("ann", "2", Entry { ..an_entry(), nightfall: midnight + 24h })
    withdraw_first(edit crag)
  })

  // It's the first moment of the next week, or the last of the one before.
  now = each(cliff.week_end(week), week.start_of_day() - 1ms)
  entry = Entry { ..an_entry(), nightfall: now + 1h }
  expect refusal("bo", crag => crag.save("bo", "1", entry), now) == rule
}

test "a route can't change after nightfall" {
  rule = "a route can't change after nightfall"
  var renamed = an_entry()
  renamed.route.name = "Arete"
  expect refusal("ann", crag => crag.save("ann", "1", renamed)) is none
  expect refusal("ann", crag => crag.save("ann", "1", renamed), now: midnight) == rule
  expect refusal("bo", crag => crag.save("bo", "1", renamed), now: midnight) == rule

  postponed = Entry { ..an_entry(), nightfall: midnight + 24h }
  expect refusal("ann", crag => crag.save("ann", "1", postponed)) == rule

  // The clock has been set back to before the climbers went out.
  swapped = Entry { ..entry_out(:climbing), route: renamed.route }
  expect refusal("ann", crag => crag.save("ann", "out", swapped), now: evening - 72h) == rule
}

test "a route goes only before nightfall, or with its account" {
  rule = "a route goes only before nightfall, or with its account"
  expect refusal("ann", withdraw_first, now: midnight - 1ms) is none
  expect refusal("ann", withdraw_first, now: midnight) == rule
  expect usual_crag().refusal("ann", remove_anns_routes) == rule
  expect usual_crag().without_accounts().refusal("ann", remove_anns_routes) is none

  // At nightfall it can't be swapped for a later one either.
  expect rule == refusal("ann", now: midnight, crag => {
    crag.save("ann", "2", Entry { ..an_entry(), nightfall: midnight + 24h })
    crag.state.entries.remove(crag.key("ann", "1"))
  })

  // The clock has been set back to before the climbers went out.
  id = each("out", "done")
  expect refusal("ann", crag => crag.state.entries.remove(crag.key("ann", id)), now: evening - 72h)
    == rule
}

test "a route is climbed once, and stays climbed" {
  rule = "a route is climbed once, and stays climbed"
  sent_out = Entry { ..an_entry(), progress: :climbing }
  expect refusal("ann", crag => crag.save("ann", "1", sent_out), now: midnight) is none
  expect refusal("ann", crag => crag.save("ann", "out", entry_out(:waiting))) == rule

  progress = each(Progress.waiting, Progress.climbing, Progress.climbed(6), Progress.climbed(none))
  expect refusal("ann", crag => crag.save("ann", "done", entry_done(progress))) == rule
}

test "a route keeps to its week's rules of setting" {
  rule = "a route keeps to its week's rules of setting"
  patch = cliff.invent_brief(week).face.weak_patches[0]
  var entry = an_entry()
  expect refusal("bo", crag => crag.save("bo", "1", entry)) is none
  entry.route.holds[0] = Hold { x: patch.x, y: patch.y, kind: :jug }
  expect refusal("bo", crag => crag.save("bo", "1", entry)) == rule
  expect refusal("ann", crag => crag.save("ann", "1", entry)) == rule
}

test "a route is entered under a name that's fit to show" {
  rule = "a route is entered under a name that's fit to show"
  var entry = an_entry()
  entry.route.name = each(" ", "Sec\nond")
  expect refusal("bo", crag => crag.save("bo", "1", entry)) == rule
  expect refusal("ann", crag => crag.save("ann", "1", entry)) == rule
}

test "a report is its setter's, and never changes" {
  rule = "a report is its setter's, and never changes"
  expect refusal("ann", crag => crag.finish_outing()) is none
  expect refusal("ann", crag => crag.save_report("ann", "2", 5)) == rule
  expect refusal("bo", crag => crag.save_report("ann", "out", 5)) == rule
  expect refusal("ann", crag => crag.save_report("ann", "done", 6)) == rule
  expect refusal("ann", crag => crag.save_report("ann", "done", 5, points: 99)) == rule
  expect refusal("ann", crag => crag.state.reports.remove(crag.key("ann", "done"))) == rule
}

test "a climbed route has its report's grade" {
  rule = "a climbed route has its report's grade"
  expect refusal("ann", crag => crag.save("ann", "out", entry_out(:climbed(5)))) == rule
  (id, other_grade) = (each("1", "out"), each(none, 6))
  expect refusal("ann", crag => crag.save_report("ann", id, 5)) == rule
  expect rule == refusal("ann", crag => {
    crag.finish_outing()
    crag.save("ann", "out", entry_out(:climbed(other_grade)))
  })
}

test "a standing is its setter's, and never gets worse" {
  rule = "a standing is its setter's, and never gets worse"
  expect refusal("ann", crag => {
    crag.finish_outing(points: 101)
    crag.save_standing("ann", 101)
  }) is none

  expect refusal("bo", crag => crag.save_standing("ann", 101)) == rule
  expect refusal("ann", crag => crag.save_standing("ann", 99)) == rule
  expect refusal("ann", crag => crag.state.standings.remove((crag.ids["ann"], week))) == rule

  // A later route only ties with it.
  expect rule == refusal("ann", crag => {
    crag.finish_outing()
    crag.save_standing("ann", 100)
  })
}

type Slip = points | grade | name | night | other_week

test "a standing is its setter's best report" {
  rule = "a standing is its setter's best report"
  expect refusal("ann", crag => crag.finish_outing(points: 99)) is none
  expect refusal("ann", crag => crag.finish_outing(points: 101)) == rule
  expect refusal("ann", crag => crag.save_standing("ann", 101)) == rule
  expect refusal("bo", crag => crag.save_standing("bo", 0)) == rule

  slip = each(Slip.all)
  expect rule == refusal("ann", crag => {
    crag.finish_outing(points: 101)
    crag.save_standing("ann", 101)
    var key = (copy crag.ids["ann"], week)
    var standing = crag.state.standings.get(key) else panic("it was just saved")
    match slip {
      :points => standing.points = 102
      :grade => standing.grade = 6
      :name => standing.route_name = "Arete"
      :night => standing.nightfall = midnight - 48h
      :other_week => key.1 = cliff.week_at(evening + 168h)
    }

    crag.state.standings.put(key, standing)
  })
}

test "a forerun is its setter's, and never changes" {
  rule = "a forerun is its setter's, and never changes"
  expect refusal("ann", crag => crag.save_foreruns("ann", "1", [0, 1, 2])) is none
  expect refusal("bo", crag => crag.save_foreruns("ann", "1", [0, 1, 2])) == rule
  expect refusal("ann", crag => crag.save_foreruns("ann", "2", [0])) == rule
  expect refusal("ann", crag => crag.state.foreruns.remove(crag.key("ann", "1"))) == rule
  for by in [[0], [0, 2], [1, 0, 2]] {
    expect refusal("ann", crag => crag.save_foreruns("ann", "1", by)) == rule
  }

  expect rule == refusal("ann", crag => {
    given_away = Private(crag.ids["bo"], foreruns_by([0, 1, 2]))
    crag.state.foreruns.put(crag.key("ann", "1"), given_away)
  })
}

test "a night has three foreruns, all before nightfall" {
  rule = "a night has three foreruns, all before nightfall"
  expect refusal("ann", crag => crag.save_foreruns("ann", "1", [0, 1, 2]), now: midnight) == rule

  // The clock has been set back to before the climbers went out.
  expect refusal("ann", crag => crag.save_foreruns("ann", "out", [0]), now: evening - 72h) == rule

  // One more went with a route that she withdrew.
  expect rule == refusal("ann", crag => {
    crag.save_count("ann", 1)
    crag.save_foreruns("ann", "1", [0, 1, 2])
  })

  var spent = usual_crag()
  spent.save_foreruns("ann", "1", [0, 1, 2])
  expect spent.refusal("ann", crag => crag.save_foreruns("ann", "1", [0, 1, 2, 3])) == rule
}

type Refund = uncounted | too_few | other_night | foreruns_stay | lowered | removed

test "a withdrawal gives no foreruns back" {
  rule = "a withdrawal gives no foreruns back"
  expect refusal("bo", crag => crag.save_count("ann", 3)) == rule

  refund = each(Refund.all)
  expect rule == refusal("ann", crag => {
    withdraw_first(edit crag)
    match refund {
      :uncounted => crag.state.withdrawn_foreruns.remove((crag.ids["ann"], midnight))
      :too_few => crag.save_count("ann", 1)
      :other_night => {
        crag.state.withdrawn_foreruns.remove((crag.ids["ann"], midnight))
        crag.save_count("ann", 2, midnight + 24h)
      }
      :foreruns_stay => crag.save_foreruns("ann", "1", [0, 1])
      :lowered => crag.save_count("ann", 1, midnight - 24h)
      :removed => crag.state.withdrawn_foreruns.remove((crag.ids["ann"], midnight - 24h))
    }
  })
}

test "a forerun changes no route, report or standing" {
  var renamed = an_entry()
  renamed.route.name = "Arete"
  is_renamed = each(true, false)
  expect "a forerun changes no route, report or standing" == refusal("ann", crag => {
    crag.save_foreruns("ann", "1", [0, 1, 2])
    if is_renamed { crag.save("ann", "1", renamed) } else { crag.finish_outing() }
  })
}

test "a removed member's routes are deleted, and nobody else's are" {
  var crag = empty_crag()
  for setter in ["ann", "bo"] {
    crag.save(setter, "1", an_entry())
    crag.save_report(setter, "1", 5)
    crag.save_standing(setter, 100)
    crag.save_foreruns(setter, "1", [0])
    crag.save_count(setter, 1)
  }

  (ann, bo) = (crag.ids["ann"], crag.ids["bo"])
  var state = copy crag.state, tx = saved_state.fake_tx(ann, evening)
  state.remove_member(edit tx, ann)
  expect state.entries.size() == 1 and state.entries.has((bo, "1"))
  expect state.reports.size() == 1 and state.reports.has((bo, "1"))
  expect state.foreruns.size() == 1 and state.foreruns.has((bo, "1"))
  expect state.withdrawn_foreruns.size() == 1 and state.withdrawn_foreruns.has((bo, midnight))
  expect state.standings.size() == 1 and state.standings.has((bo, week))
}
