// The rules that `State.rules` lists, in the same order. This code opens any setter's rows, so
// nothing else may call it.
part of state

// Reads a row as the setter in its key, who is its owner.
fn opened<T>(row: Private<T>?, setter: Str) -> read T? { row?.read(private_rows.read_as(setter)) }

// Whether `rule` holds of each route that was added, edited or removed. It's given the route as it
// was and as it is now, with none for one that wasn't there or no longer is.
inline fn all_route_changes(
  before: State,
  after: State,
  rule: fn(EntryKey, read Entry?, read Entry?) -> Bool,
) -> Bool {
  after.entries.all_changes(before.entries, (key, old_row, new_row) => {
    rule(key, opened(old_row, key.0), opened(new_row, key.0))
  })
}

// The setter's account is gone, and so are all of their routes.
fn has_left(after: State, tx: Tx, setter: Str) -> Bool {
  tx.members.get(setter) is none and after.entries.count_under(setter) == 0
}

// Briefs

inline fn keep_briefs_fixed(before: State, after: State, edit tx: Tx) {
  fixed = after.briefs.all_old_rows(before.briefs, _ => false)
  kept = tx.keeps_rule("a week's brief never changes", fixed)
  proved require kept
}

// Whose a route is

inline fn keep_to_own_routes(before: State, after: State, edit tx: Tx) {
  only_own = after.entries.all_changes(before.entries, ((setter, _), _, _) => setter == tx.user_id)
  kept = tx.keeps_rule("a setter can change only their own routes", only_own)
  proved require kept
}

// An entry's owner decides who can read it.
inline fn keep_true_owners(before: State, after: State, edit tx: Tx) {
  true_owner =
    after.entries.all_new_values(before.entries, row => row.owner, id => id == tx.user_id)
  kept = tx.keeps_rule("a route belongs to its setter", true_owner)
  proved require kept
}

// When a route may be added, changed, removed and climbed

// Otherwise a late route could change the standings of a week that has ended.
inline fn keep_new_routes_for_tonight(before: State, after: State, edit tx: Tx) {
  for_tonight = all_route_changes(before, after, (_, old_entry, new_entry) => {
    entry = new_entry else return true
    old_entry is not none
      or (entry.week == time.date(tx.now).monday() and entry.nightfall <= tx.now + 24h)
  })

  kept = tx.keeps_rule("a new route is for this week, and the coming night", for_tonight)
  proved require kept
}

// A route that's removed is left to the next rule.
inline fn keep_changes_in_time(before: State, after: State, edit tx: Tx) {
  in_time = all_route_changes(before, after, (_, old_entry, new_entry) => {
    entry = new_entry else return true
    earlier = old_entry else return entry.can_change(tx.now)
    entry.week == earlier.week
      and entry.nightfall == earlier.nightfall
      and (entry.route == earlier.route or earlier.can_change(tx.now))
  })

  kept = tx.keeps_rule("a route can't change after nightfall", in_time)
  proved require kept
}

inline fn keep_removals_in_time(before: State, after: State, edit tx: Tx) {
  may_go = all_route_changes(before, after, ((setter, _), old_entry, new_entry) => {
    new_entry is not none
      or (old_entry is some(entry) and entry.can_change(tx.now))
      or has_left(after, tx, setter)
  })

  kept = tx.keeps_rule("a route goes only before nightfall, or with its account", may_go)
  proved require kept
}

inline fn keep_progress_forward(before: State, after: State, edit tx: Tx) {
  in_order = all_route_changes(before, after, (_, old_entry, new_entry) => {
    goes_forward(old_entry?.progress, new_entry?.progress)
  })

  kept = tx.keeps_rule("a route is climbed once, and stays climbed", in_order)
  proved require kept
}

fn goes_forward(before: Progress?, after: Progress?) -> Bool {
  match (before, after) {
    (some(:climbed(_)), some(_)) => after == before
    (some(:climbing), some(:waiting)) => false
    else => true
  }
}

// What may be in a route

inline fn keep_routes_well_set(before: State, after: State, edit tx: Tx) {
  allowed = all_route_changes(before, after, (_, old_entry, new_entry) => {
    entry = new_entry else return true
    old_entry?.route == entry.route
      or (after.briefs.get(entry.week) is some(brief) and entry.route.flaw(brief) is none)
  })

  kept = tx.keeps_rule("a route keeps to its week's rules of setting", allowed)
  proved require kept
}

// The standings take their names from routes. One that's older than this rule keeps its own.
inline fn keep_routes_well_named(before: State, after: State, edit tx: Tx) {
  well_named = all_route_changes(before, after, (_, old_entry, new_entry) => {
    entry = new_entry else return true
    old_entry?.route == entry.route or route.name_flaw(entry.route.name) is none
  })

  kept = tx.keeps_rule("a route is entered under a name that's fit to show", well_named)
  proved require kept
}

// Reports

// A report is added for one of the setter's routes, and goes only when that does.
inline fn keep_reports_fixed(before: State, after: State, edit tx: Tx) {
  fixed = after.reports.all_changes(before.reports, (key, old_row, new_row) => {
    key.0 == tx.user_id and match new_row {
      some(row) => old_row is none and row.owner == key.0 and after.entries.has(key)
      none => not after.entries.has(key)
    }
  })

  kept = tx.keeps_rule("a report is its setter's, and never changes", fixed)
  proved require kept
}

// A route becomes climbed in the change that saves its report, and in no other.
inline fn keep_grades_as_reported(before: State, after: State, edit tx: Tx) {
  has_report = all_route_changes(before, after, (key, old_entry, new_entry) => {
    new_entry?.progress is not some(:climbed(_))
      or new_entry?.progress == old_entry?.progress
      or after.has_reported_grade(key)
  })

  has_route = after.reports.all_changes(before.reports, (key, _, new_row) => {
    new_row is none or after.has_reported_grade(key)
  })

  kept = tx.keeps_rule("a climbed route has its report's grade", has_report and has_route)
  proved require kept
}

fn State.has_reported_grade(self, key: EntryKey) -> Bool {
  @reported(key) is some((entry, report)) and entry.progress == :climbed(report.grade)
}

// Returns a route and its report, if both are there.
fn State.reported(self, key: EntryKey) -> (Entry, Report)? {
  (try opened(@entries.get(key), key.0), try opened(@reports.get(key), key.0))
}

// Standings

inline fn keep_standings_from_falling(before: State, after: State, edit tx: Tx) {
  improved = after.standings.all_changes(before.standings, ((setter, _), old_row, new_row) => {
    setter == tx.user_id and match (old_row, new_row) {
      (some(was), some(now)) => is_as_good(now, was.points, was.nightfall)
      (some(_), none) => has_left(after, tx, setter)
      (none, _) => true
    }
  })

  kept = tx.keeps_rule("a standing is its setter's, and never gets worse", improved)
  proved require kept
}

// A standing is that of a climbed route, and no new report is better than its setter's.
inline fn keep_standings_at_best(before: State, after: State, edit tx: Tx) {
  earned = after.standings.all_changes(before.standings, (key, _, new_row) => {
    after.has_earned(key, new_row else return true)
  })

  counted = after.reports.all_changes(before.reports, (key, _, _) => {
    (entry, report) = after.reported(key) else return true
    after.standings.get((key.0, entry.week)) is some(best)
      and report.points is some(points)
      and is_as_good(best, points, entry.nightfall)
  })

  kept = tx.keeps_rule("a standing is its setter's best report", earned and counted)
  proved require kept
}

fn State.has_earned(self, key: StandingKey, standing: Standing) -> Bool {
  (setter, week) = key
  (entry_key, _) = @entries.find(it => it.by_night, (setter, standing.nightfall)) else return false
  (entry, report) = @reported(entry_key) else return false
  entry.week == week
    and entry.route.name == standing.route_name
    and report.grade == standing.grade
    and report.points == standing.points
}

// This doesn't call `Standing.beats`, or a slip there would change the rules too.
fn is_as_good(standing: Standing, points: Size, nightfall: Moment) -> Bool {
  if standing.points == points { standing.nightfall <= nightfall } else { standing.points > points }
}

// Foreruns

// Foreruns are added one at a time to one of the setter's routes, and go only when that does.
inline fn keep_foreruns_fixed(before: State, after: State, edit tx: Tx) {
  fixed = after.foreruns.all_changes(before.foreruns, (key, old_row, new_row) => {
    key.0 == tx.user_id and match new_row {
      some(_) => after.entries.has(key) and adds_one(opened(old_row, key.0), opened(new_row, key.0))
      none => not after.entries.has(key)
    }
  })

  kept = tx.keeps_rule("a forerun is its setter's, and never changes", fixed)
  proved require kept
}

fn adds_one(before: [Forerun]?, after: [Forerun]?) -> Bool {
  new = after else return false
  was = before else return new.size == 1
  new.size == was.size + 1 and new[..was.size] == was
}

// A setter has one entry for a night. This has its own 3, so that a slip elsewhere is caught.
inline fn keep_foreruns_rationed(before: State, after: State, edit tx: Tx) {
  rationed = after.foreruns.all_changes(before.foreruns, (key, _, new_row) => {
    made = opened(new_row, key.0) else return true
    entry = opened(after.entries.get(key), key.0) else return false
    made.size <= 3 - after.withdrawn_count((key.0, entry.nightfall)) and entry.can_change(tx.now)
  })

  kept = tx.keeps_rule("a night has three foreruns, all before nightfall", rationed)
  proved require kept
}

// A withdrawn route's foreruns go with it, and are added to a count that never falls.
inline fn keep_withdrawn_foreruns_spent(before: State, after: State, edit tx: Tx) {
  carried_over = all_route_changes(before, after, (key, old_entry, new_entry) => {
    if new_entry is not none or has_left(after, tx, key.0) { return true }
    night = (key.0, old_entry?.nightfall else return false)
    made = opened(before.foreruns.get(key), key.0)?.size else 0
    not after.foreruns.has(key)
      and after.withdrawn_count(night) - before.withdrawn_count(night) == made
  })

  never_falls = after.withdrawn_foreruns.all_changes(
    before.withdrawn_foreruns,
    (night, _, new_row) => {
      night.0 == tx.user_id and match new_row {
        some(_) => after.withdrawn_count(night) > before.withdrawn_count(night)
        none => has_left(after, tx, night.0)
      }
    },
  )

  kept = tx.keeps_rule("a withdrawal gives no foreruns back", carried_over and never_falls)
  proved require kept
}

fn State.withdrawn_count(self, night: NightKey) -> Size {
  opened(@withdrawn_foreruns.get(night), night.0) else 0
}

inline fn keep_foreruns_apart(before: State, after: State, edit tx: Tx) {
  adds_none = after.foreruns.all_changes(before.foreruns, (_, _, new_row) => new_row is none)
  rest_unchanged = after.entries.all_changes(before.entries, (_, _, _) => false)
    and after.reports.all_changes(before.reports, (_, _, _) => false)
    and after.standings.all_changes(before.standings, (_, _, _) => false)
  kept =
    tx.keeps_rule("a forerun changes no route, report or standing", adds_none or rest_unchanged)
  proved require kept
}

// The rules that are only proved

// Each new report is what the climbers make of that very route, on its week's face.
spec fn reports_are_true(before: State, after: State) -> Bool {
  every key: EntryKey {
    if before.reports.row(key) is none and after.reports.row(key) is some(saved) {
      reader = private_rows.read_as(key.0)
      after.entries.row(key)?.read(reader) is some(entry)
        and saved.read(reader) is some(made)
        and after.briefs.row(entry.week) is some(brief)
        and report.is_report_on(brief, entry.route, made)
    }
  }
}

// Each new forerun keeps to the route that's saved with it, on its week's face. Only the last of a
// row can be new.
spec fn foreruns_are_true(before: State, after: State) -> Bool {
  every key: EntryKey {
    if after.foreruns.row(key) is some(saved) and before.foreruns.row(key) != saved {
      reader = private_rows.read_as(key.0)
      after.entries.row(key)?.read(reader) is some(entry)
        and after.briefs.row(entry.week) is some(brief)
        and saved.read(reader)?.last() is some(newest)
        and forerun.is_true_forerun(brief.face, newest)
    }
  }
}
