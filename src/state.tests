// These tests break each rule in `State.rules` on purpose. The handlers never do, so nothing else
// would notice if a rule were weakened or removed. Each expects its own rule to be the one that
// refuses the edit, so that another can't cover for it.

import server/members
import ./moves { climbers }
import ./report { Climb }
import ./rock { Hold }
import ./sample

const week = cliff.week_at(Moment.epoch())
const evening = Moment.epoch()
const midnight = evening + 1h

// Ann's route "1" is waiting for midnight. Her "out" is being climbed, and her "done" has been,
// which gave it grade 5 and her 100 points. Her "1" has had two foreruns, and on the night of "out"
// she withdrew a route that had had two.
fn usual_state(ann: Str = "ann") -> State {
  var state = State {}
  _ = state.keep_brief(week)
  save(edit state, ann, "1", an_entry())
  save(edit state, ann, "out", entry_out(:climbing))
  save(edit state, ann, "done", entry_done(:climbed(5)))
  save_report(edit state, ann, "done", 5)
  save_standing(edit state, ann, 100, midnight - 48h)
  save_foreruns(edit state, ann, "1", [0, 1])
  save_count(edit state, ann, 2, midnight - 24h)
  state
}

// Returns the rule that stops `user_id` from making this edit to the usual state, if one does.
fn refusal(user_id: Str, make_edit: fn(edit State), now: Moment = evening) -> Text? {
  before = usual_state()
  var after = copy before, tx = saved_state.fake_tx(user_id, now)
  make_edit(edit after)
  saved_state.run_rules(before, after, edit tx)
  (tx.broken_rule?.text()).map(line => copy Str(line))
}

// In `refusal` nobody has an account, so the rules take every setter for one who has left. Here Ann
// has one, and makes the edit, which is given her account's id.
fn members_refusal(make_edit: fn(edit State, Str), now: Moment = evening) -> Text? {
  var joining = saved_state.fake_tx("", now)
  ann = members.add_account(edit joining, "ann", members.no_password(), database).id
  before = usual_state(ann)
  var after = copy before, tx = saved_state.fake_tx(ann, now)
  tx.members = joining.members
  make_edit(edit after, ann)
  saved_state.run_rules(before, after, edit tx)
  (tx.broken_rule?.text()).map(line => copy Str(line))
}

fn an_entry() -> Entry {
  Entry { week, nightfall: midnight, route: sample.ladder(cliff.invent_brief(week)) }
}

fn entry_out(progress: Progress) -> Entry {
  Entry { ..an_entry(), nightfall: midnight - 24h, progress }
}

fn entry_done(progress: Progress) -> Entry {
  Entry { ..an_entry(), nightfall: midnight - 48h, progress }
}

fn save(edit state: State, setter: Str, id: Str, entry: Entry) {
  state.entries.put((setter, id), Private(setter, entry))
}

fn save_report(edit state: State, setter: Str, id: Str, grade: Grade, points: Size = 100) {
  state.reports.put((setter, id), Private(setter, Report { grade, climbs: [], points }))
}

fn save_standing(edit state: State, setter: Str, points: Size, nightfall: Moment = midnight - 24h) {
  standing = Standing { setter_name: setter, route_name: "The ladder", nightfall, grade: 5, points }
  state.standings.put((setter, week), standing)
}

// `by` has the position of each forerun's climber.
fn foreruns_by(by: [Int]) -> List<Forerun> {
  by.map(at => Forerun {
    route: an_entry().route,
    climb: Climb { climber: climbers[at], steps: [], ascent: none },
    stop: none,
  })
}

fn save_foreruns(edit state: State, setter: Str, id: Str, by: [Int]) {
  state.foreruns.put((setter, id), Private(setter, foreruns_by(by)))
}

fn save_count(edit state: State, setter: Str, count: Size, nightfall: Moment = midnight) {
  state.withdrawn_foreruns.put((setter, nightfall), Private(setter, count))
}

// Marks Ann's route "out" as climbed at grade 5, and saves its report.
fn finish_outing(edit state: State, points: Size = 100) {
  save(edit state, "ann", "out", entry_out(:climbed(5)))
  save_report(edit state, "ann", "out", 5, points)
}

test "a week's brief never changes" {
  expect refusal("ann", state => state.briefs.remove(week)) == "a week's brief never changes"
}

test "a saved brief is used in place of an invented one" {
  var state = State {}
  saved = Brief { ..cliff.invent_brief(week), requested_grade: 99 }
  state.briefs.put(week, saved)
  expect state.brief(week) == saved and state.keep_brief(week) == saved
}

fn remove_anns_routes(edit state: State) { _ = state.entries.remove_range(:under("ann")) }

test "a setter can change only their own routes" {
  rule = "a setter can change only their own routes"
  expect refusal("ann", remove_anns_routes) is none
  expect refusal("bo", remove_anns_routes) == rule
  expect refusal("bo", state => withdraw_first(edit state, "ann")) == rule
  expect refusal("bo", state => save(edit state, "ann", "2", an_entry())) == rule
}

test "a route belongs to its setter" {
  expect refusal("bo", state => state.entries.put(("bo", "1"), Private("ann", an_entry())))
    == "a route belongs to its setter"
}

fn withdraw_first(edit state: State, setter: Str) {
  state.entries.remove((setter, "1"))
  state.foreruns.remove((setter, "1"))
  save_count(edit state, setter, 2)
}

test "a route goes only before nightfall, or with its account" {
  rule = "a route goes only before nightfall, or with its account"
  expect members_refusal(withdraw_first, now: midnight - 1ms) is none
  expect members_refusal(withdraw_first, now: midnight) == rule
  expect rule == members_refusal((state, ann) => { _ = state.entries.remove_range(:under(ann)) })

  // Nor can it be swapped for a later one at nightfall.
  expect rule == refusal("ann", now: midnight, state => {
    save(edit state, "ann", "2", Entry { ..an_entry(), nightfall: midnight + 24h })
    state.entries.remove(("ann", "1"))
  })

  // The clock has been set back to before the climbers went out.
  id = each("out", "done")
  expect members_refusal((state, ann) => state.entries.remove((ann, id)), now: evening - 72h)
    == rule
}

test "a route can't change after nightfall" {
  rule = "a route can't change after nightfall"
  var renamed = an_entry()
  renamed.route.name = "Arete"
  expect refusal("ann", state => save(edit state, "ann", "1", renamed)) is none
  expect refusal("ann", state => save(edit state, "ann", "1", renamed), now: midnight) == rule
  expect refusal("bo", state => save(edit state, "bo", "1", renamed), now: midnight) == rule

  postponed = Entry { ..an_entry(), nightfall: midnight + 24h }
  expect refusal("ann", state => save(edit state, "ann", "1", postponed)) == rule

  // The clock has been set back to before the climbers went out.
  swapped = Entry { ..entry_out(:climbing), route: renamed.route }
  expect refusal("ann", state => save(edit state, "ann", "out", swapped), now: evening - 72h)
    == rule
}

test "a new route is for this week, and the coming night" {
  rule = "a new route is for this week, and the coming night"
  tonight = Entry { ..an_entry(), nightfall: evening + 24h }
  expect refusal("bo", state => save(edit state, "bo", "1", tonight)) is none
  expect refusal("bo", state => save(edit state, "bo", "1", tonight), now: evening - 1ms) == rule

  // Withdrawing a route is no way to postpone it.
  expect rule == refusal("ann", state => {
    save(edit state, "ann", "2", Entry { ..an_entry(), nightfall: midnight + 24h })
    withdraw_first(edit state, "ann")
  })

  // It's the first moment of the next week, or the last of the one before.
  now = each(cliff.week_end(week), week.start_of_day() - 1ms)
  entry = Entry { ..an_entry(), nightfall: now + 1h }
  expect refusal("bo", state => save(edit state, "bo", "1", entry), now) == rule
}

test "a route is climbed once, and stays climbed" {
  rule = "a route is climbed once, and stays climbed"
  sent_out = Entry { ..an_entry(), progress: :climbing }
  expect refusal("ann", state => save(edit state, "ann", "1", sent_out), now: midnight) is none
  expect refusal("ann", state => save(edit state, "ann", "out", entry_out(:waiting))) == rule

  progress = each(Progress.waiting, Progress.climbing, Progress.climbed(6), Progress.climbed(none))
  expect refusal("ann", state => save(edit state, "ann", "done", entry_done(progress))) == rule
}

test "a route keeps to its week's rules of setting" {
  rule = "a route keeps to its week's rules of setting"
  patch = cliff.invent_brief(week).face.weak_patches[0]
  var entry = an_entry()
  expect refusal("bo", state => save(edit state, "bo", "1", entry)) is none
  entry.route.holds[0] = Hold { x: patch.x, y: patch.y, kind: :jug }
  expect refusal("bo", state => save(edit state, "bo", "1", entry)) == rule
  expect refusal("ann", state => save(edit state, "ann", "1", entry)) == rule
}

test "a route is entered under a name that's fit to show" {
  rule = "a route is entered under a name that's fit to show"
  var entry = an_entry()
  entry.route.name = each(" ", "Sec\nond")
  expect refusal("bo", state => save(edit state, "bo", "1", entry)) == rule
  expect refusal("ann", state => save(edit state, "ann", "1", entry)) == rule
}

test "a report is its setter's, and never changes" {
  rule = "a report is its setter's, and never changes"
  expect refusal("ann", state => finish_outing(edit state)) is none
  expect refusal("ann", state => save_report(edit state, "ann", "2", 5)) == rule
  expect refusal("bo", state => save_report(edit state, "ann", "out", 5)) == rule
  expect refusal("ann", state => save_report(edit state, "ann", "done", 6)) == rule
  expect refusal("ann", state => save_report(edit state, "ann", "done", 5, points: 99)) == rule
  expect refusal("ann", state => state.reports.remove(("ann", "done"))) == rule
}

test "a climbed route has its report's grade" {
  rule = "a climbed route has its report's grade"
  expect refusal("ann", state => save(edit state, "ann", "out", entry_out(:climbed(5)))) == rule
  expect refusal("ann", state => save_report(edit state, "ann", each("1", "out"), 5)) == rule
  expect rule == refusal("ann", state => {
    finish_outing(edit state)
    save(edit state, "ann", "out", entry_out(:climbed(each(none, 6))))
  })
}

test "a standing is its setter's, and never gets worse" {
  rule = "a standing is its setter's, and never gets worse"
  expect refusal("ann", state => {
    finish_outing(edit state, points: 101)
    save_standing(edit state, "ann", 101)
  }) is none

  expect refusal("bo", state => save_standing(edit state, "ann", 101)) == rule
  expect refusal("ann", state => save_standing(edit state, "ann", 99)) == rule
  expect refusal("ann", state => state.standings.remove(("ann", week))) == rule

  // A later route only ties with it.
  expect rule == refusal("ann", state => {
    finish_outing(edit state)
    save_standing(edit state, "ann", 100)
  })
}

type Slip = points | grade | name | night | other_week

test "a standing is its setter's best report" {
  rule = "a standing is its setter's best report"
  expect refusal("ann", state => finish_outing(edit state, points: 99)) is none
  expect refusal("ann", state => finish_outing(edit state, points: 101)) == rule
  expect refusal("ann", state => save_standing(edit state, "ann", 101)) == rule
  expect refusal("bo", state => save_standing(edit state, "bo", 0)) == rule

  slip = each(Slip.all)
  expect rule == refusal("ann", state => {
    finish_outing(edit state, points: 101)
    save_standing(edit state, "ann", 101)
    var key = ("ann", week), standing = state.standings.get(key) else panic("it was just saved")
    match slip {
      :points => standing.points = 102
      :grade => standing.grade = 6
      :name => standing.route_name = "Arete"
      :night => standing.nightfall = midnight - 48h
      :other_week => key.1 = cliff.week_at(evening + 168h)
    }

    state.standings.put(key, standing)
  })
}

test "a forerun is its setter's, and never changes" {
  rule = "a forerun is its setter's, and never changes"
  expect refusal("ann", state => save_foreruns(edit state, "ann", "1", [0, 1, 2])) is none
  expect refusal("bo", state => save_foreruns(edit state, "ann", "1", [0, 1, 2])) == rule
  expect refusal("ann", state => save_foreruns(edit state, "ann", "2", [0])) == rule
  expect refusal("ann", state => state.foreruns.remove(("ann", "1"))) == rule
  for by in [[0], [0, 2], [1, 0, 2]] {
    expect refusal("ann", state => save_foreruns(edit state, "ann", "1", by)) == rule
  }

  given_away = Private("bo", foreruns_by([0, 1, 2]))
  expect refusal("ann", state => state.foreruns.put(("ann", "1"), given_away)) == rule
}

test "a night has three foreruns, all before nightfall" {
  rule = "a night has three foreruns, all before nightfall"
  expect refusal("ann", state => save_foreruns(edit state, "ann", "1", [0, 1, 2]), now: midnight)
    == rule

  // The clock has been set back to before the climbers went out.
  expect refusal("ann", state => save_foreruns(edit state, "ann", "out", [0]), now: evening - 72h)
    == rule

  // One more went with a route that she withdrew.
  expect rule == refusal("ann", state => {
    save_count(edit state, "ann", 1)
    save_foreruns(edit state, "ann", "1", [0, 1, 2])
  })

  var before = usual_state(), tx = saved_state.fake_tx("ann", evening)
  save_foreruns(edit before, "ann", "1", [0, 1, 2])
  var after = copy before
  save_foreruns(edit after, "ann", "1", [0, 1, 2, 3])
  saved_state.run_rules(before, after, edit tx)
  expect tx.broken_rule?.text() == rule
}

type Refund = uncounted | too_few | other_night | foreruns_stay | lowered | removed

test "a withdrawal gives no foreruns back" {
  rule = "a withdrawal gives no foreruns back"
  expect refusal("bo", state => save_count(edit state, "ann", 3)) == rule

  refund = each(Refund.all)
  expect rule == members_refusal((state, ann) => {
    withdraw_first(edit state, ann)
    match refund {
      :uncounted => state.withdrawn_foreruns.remove((ann, midnight))
      :too_few => save_count(edit state, ann, 1)
      :other_night => {
        state.withdrawn_foreruns.remove((ann, midnight))
        save_count(edit state, ann, 2, midnight + 24h)
      }
      :foreruns_stay => save_foreruns(edit state, ann, "1", [0, 1])
      :lowered => save_count(edit state, ann, 1, midnight - 24h)
      :removed => state.withdrawn_foreruns.remove((ann, midnight - 24h))
    }
  })
}

test "a forerun changes no route, report or standing" {
  var renamed = an_entry()
  renamed.route.name = "Arete"
  is_renamed = each(true, false)
  expect "a forerun changes no route, report or standing" == refusal("ann", state => {
    save_foreruns(edit state, "ann", "1", [0, 1, 2])
    if is_renamed { save(edit state, "ann", "1", renamed) } else { finish_outing(edit state) }
  })
}

test "a removed member's routes are deleted, and nobody else's are" {
  var state = State {}, tx = saved_state.fake_tx("ann", Moment.epoch())
  for setter in ["ann", "bo"] {
    save(edit state, setter, "1", an_entry())
    save_report(edit state, setter, "1", 5)
    save_standing(edit state, setter, 100)
    save_foreruns(edit state, setter, "1", [0])
    save_count(edit state, setter, 1)
  }

  state.remove_member(edit tx, "ann")
  expect state.entries.size() == 1 and state.entries.has(("bo", "1"))
  expect state.reports.size() == 1 and state.reports.has(("bo", "1"))
  expect state.foreruns.size() == 1 and state.foreruns.has(("bo", "1"))
  expect state.withdrawn_foreruns.size() == 1 and state.withdrawn_foreruns.has(("bo", midnight))
  expect state.standings.size() == 1 and state.standings.has(("bo", week))
}
