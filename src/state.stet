// The stored data, and the rules that every change to it follows.
import time { Date }
import server/private_rows { Private }
import server/saved_state { Tx }
import server/store
import ./cliff { Brief, Grade }
import ./forerun { Forerun }
import ./report { Report }
import ./route { Route }

pub type Progress = waiting | climbing | climbed(Grade?)

// The route that a setter has left for one night's climbers.
pub data Entry { week: Date, nightfall: Moment, route: Route, progress: Progress = :waiting }

// It takes both tests, since the night's work may begin late, and the clock may be set back.
pub fn Entry.can_change(self, now: Moment) -> Bool { now < @nightfall and @progress is :waiting }

pub type EntryKey = (Text, Text)  // the setter, and the entry's id

pub data EntryIndexes { by_night: store.Index<(Text, Moment)>, due: store.Due }

pub EntryIndexes is store.Indexes<EntryKey, Private<Entry>> {
  fn add_keys(edit self, key: EntryKey, stored: Private<Entry>) {
    entry = stored.read_for_index(@by_night)
    @by_night.add_unique((key.0, entry.nightfall))
    if entry.progress is :waiting { @due.add(entry.nightfall) }
  }
}

// A setter's best route of a week. Every setter may see this much of it.
pub data Standing {
  setter_name: Text,
  route_name: Text,
  nightfall: Moment,
  grade: Grade?,
  points: Size,
}

// Reports may be saved in any order, so a tie goes to the earlier night and not the earlier save.
pub fn Standing.beats(self, other: Standing) -> Bool {
  @points > other.points or (@points == other.points and @nightfall < other.nightfall)
}

pub type StandingKey = (Text, Date)  // the setter and the week

pub data StandingIndexes { best_first: store.Index<(Date, Int, Moment)> }

pub StandingIndexes is store.Indexes<StandingKey, Standing> {
  fn add_keys(edit self, key: StandingKey, standing: Standing) {
    @best_first.add((key.1, -standing.points, standing.nightfall))
  }
}

pub type NightKey = (Text, Moment)  // the setter and the nightfall

pub type State {
  briefs: store.Table<Date, Brief> = store.Table(),  // by week
  pub entries: store.Table<EntryKey, Private<Entry>, store.InMemory, EntryIndexes> = store.Table(),
  pub standings: store.Table<StandingKey, Standing, store.InMemory, StandingIndexes> =
    store.Table(),

  // These have every move of every climber, and are kept for good, so they're on disk.
  pub reports: store.Table<EntryKey, Private<Report>, store.OnDisk> = store.Table(),

  // Each entry's, oldest first. An entry keeps its key when its route is replaced.
  pub foreruns: store.Table<EntryKey, Private<List<Forerun>>, store.OnDisk> = store.Table(),

  // How many of a night's foreruns went with routes that were withdrawn. They still count.
  pub withdrawn_foreruns: store.Table<NightKey, Private<Size>> = store.Table(),
}

pub State is store.Tables

pub const database = saved_state.Database<State>.new()

pub fn State.saved_brief(self, week: Date) -> Brief? { @briefs.get(week) }

pub fn State.brief(self, week: Date) -> Brief {
  claim if @saved_brief(week) is some(saved) { result == saved }

  @saved_brief(week) else cliff.invent_brief(week)
}

// A brief is saved with its week's first route, so that a release which invents other faces can't
// move the rock under anyone's holds.
pub fn State.keep_brief(edit self, week: Date) -> Brief {
  brief = @brief(week)
  if not @briefs.has(week) { @briefs.insert(week, brief) }
  brief
}

// Deletes what a removed member has saved. The library calls it as that member.
pub fn State.remove_member(edit self, edit tx: Tx, _member_id: Str) {
  // A new table won't compile until it's listed here.
  State { briefs: _, entries: _, standings: _, reports: _, foreruns: _, withdrawn_foreruns: _ } =
    self
  if tx.members.get(tx.user_id) is not none { panic("a member's rows go after their account") }
  _ = @entries.remove_range(:under(tx.user_id))
  _ = @standings.remove_range(:under(tx.user_id))
  _ = @reports.remove_range(:under(tx.user_id))
  _ = @foreruns.remove_range(:under(tx.user_id))
  _ = @withdrawn_foreruns.remove_range(:under(tx.user_id))
}

pub State is saved_state.Stored {
  keeps_members = true
  keeps_jobs = true

  // This runs after every change, whichever handler or job made it. If a rule were broken, nothing
  // would be saved, and each is also proved of every change that the program can make.
  fn rules(before: State, after: State, edit tx: Tx) {
    // A new table won't compile until it's listed here.
    State { briefs, entries, standings, reports, foreruns, withdrawn_foreruns } = after

    briefs_fixed = briefs.all_old_rows(before.briefs, _ => false)
    kept_briefs_fixed = tx.keeps_rule("a week's brief never changes", briefs_fixed)
    proved require kept_briefs_fixed

    only_own = entries.all_changes(before.entries, ((setter, _), _, _) => setter == tx.user_id)
    kept_only_own = tx.keeps_rule("a setter can change only their own routes", only_own)
    proved require kept_only_own

    // An entry's owner decides who can read it.
    true_owner = entries.all_new_values(before.entries, row => row.owner, id => id == tx.user_id)
    kept_true_owner = tx.keeps_rule("a route belongs to its setter", true_owner)
    proved require kept_true_owner

    // The rules below let a report or a standing go only with its setter's routes, and a route that
    // has either is past withdrawing.
    may_go = entries.all_changes(before.entries, ((setter, _), old_row, new_row) => {
      new_row is not none
        or tx.members.get(setter) is none
        or (old_row?.read(private_rows.read_as(setter)) is some(entry) and entry.can_change(tx.now))
    })

    kept_may_go = tx.keeps_rule("a route goes only before nightfall, or with its account", may_go)
    proved require kept_may_go

    in_time = entries.all_changes(before.entries, ((setter, _), old_row, new_row) => {
      setter_has_left = entries.count_under(setter) == 0
      reader = private_rows.read_as(setter)
      setter_has_left or is_in_time(old_row?.read(reader), new_row?.read(reader), tx.now)
    })

    kept_in_time = tx.keeps_rule("a route can't change after nightfall", in_time)
    proved require kept_in_time

    // Otherwise a late route could change the standings of a week that has ended.
    is_open = entries.all_changes(before.entries, ((setter, _), old_row, new_row) => {
      entry = new_row?.read(private_rows.read_as(setter)) else return true
      old_row is not none or is_for_tonight(entry, tx.now)
    })

    kept_open = tx.keeps_rule("a new route is for this week, and the coming night", is_open)
    proved require kept_open

    in_order = entries.all_changes(before.entries, ((setter, _), old_row, new_row) => {
      reader = private_rows.read_as(setter)
      goes_forward(old_row?.read(reader)?.progress, new_row?.read(reader)?.progress)
    })

    kept_in_order = tx.keeps_rule("a route is climbed once, and stays climbed", in_order)
    proved require kept_in_order

    allowed = entries.all_changes(before.entries, ((setter, _), old_row, new_row) => {
      reader = private_rows.read_as(setter)
      entry = new_row?.read(reader) else return true
      old_row?.read(reader)?.route == entry.route
        or (briefs.get(entry.week) is some(brief) and entry.route.flaw(brief) is none)
    })

    kept_allowed = tx.keeps_rule("a route keeps to its week's rules of setting", allowed)
    proved require kept_allowed

    // The standings take their names from routes. One that's older than this rule keeps its own.
    well_named = entries.all_changes(before.entries, ((setter, _), old_row, new_row) => {
      reader = private_rows.read_as(setter)
      entry = new_row?.read(reader) else return true
      old_row?.read(reader)?.route == entry.route or route.name_flaw(entry.route.name) is none
    })

    kept_well_named =
      tx.keeps_rule("a route is entered under a name that's fit to show", well_named)
    proved require kept_well_named

    // A report is added for one of the setter's routes, and goes only when that does.
    reports_fixed = reports.all_changes(before.reports, (key, old_row, new_row) => {
      key.0 == tx.user_id and match new_row {
        some(row) => old_row is none and row.owner == key.0 and entries.has(key)
        none => not entries.has(key)
      }
    })

    kept_reports_fixed = tx.keeps_rule("a report is its setter's, and never changes", reports_fixed)
    proved require kept_reports_fixed

    // A route becomes climbed in the change that saves its report, and in no other.
    has_report = entries.all_changes(before.entries, (key, old_row, new_row) => {
      reader = private_rows.read_as(key.0)
      progress = new_row?.read(reader)?.progress
      progress is not some(:climbed(_))
        or progress == old_row?.read(reader)?.progress
        or after.has_reported_grade(key)
    })

    has_route = reports.all_changes(before.reports, (key, _, new_row) => {
      new_row is none or after.has_reported_grade(key)
    })

    kept_graded = tx.keeps_rule("a climbed route has its report's grade", has_report and has_route)
    proved require kept_graded

    improved = standings.all_changes(before.standings, ((setter, _), old_row, new_row) => {
      setter == tx.user_id and match (old_row, new_row) {
        (some(was), some(now)) => is_as_good(now, was.points, was.nightfall)
        (some(_), none) => entries.count_under(setter) == 0
        (none, _) => true
      }
    })

    kept_improved = tx.keeps_rule("a standing is its setter's, and never gets worse", improved)
    proved require kept_improved

    // A standing is that of a climbed route, and no new report is better than its setter's.
    earned = standings.all_changes(before.standings, (key, _, new_row) => {
      after.has_earned(key, new_row else return true)
    })

    counted = reports.all_changes(before.reports, (key, _, _) => {
      (entry, report) = after.reported(key) else return true
      standings.get((key.0, entry.week)) is some(best)
        and report.points is some(points)
        and is_as_good(best, points, entry.nightfall)
    })

    kept_best = tx.keeps_rule("a standing is its setter's best report", earned and counted)
    proved require kept_best

    // Foreruns are added one at a time to one of the setter's routes, and go only when that does.
    foreruns_fixed = foreruns.all_changes(before.foreruns, (key, old_row, new_row) => {
      reader = private_rows.read_as(key.0)
      key.0 == tx.user_id and match new_row {
        some(row) => entries.has(key) and adds_one(old_row?.read(reader), row.read(reader))
        none => not entries.has(key)
      }
    })

    kept_foreruns_fixed =
      tx.keeps_rule("a forerun is its setter's, and never changes", foreruns_fixed)
    proved require kept_foreruns_fixed

    // A setter has one entry for a night. This has its own 3, so that a slip elsewhere is caught.
    rationed = foreruns.all_changes(before.foreruns, (key, _, new_row) => {
      reader = private_rows.read_as(key.0)
      made = new_row?.read(reader) else return true
      entry = entries.get(key)?.read(reader) else return false
      made.size <= 3 - after.withdrawn_count((key.0, entry.nightfall)) and entry.can_change(tx.now)
    })

    kept_rationed = tx.keeps_rule("a night has three foreruns, all before nightfall", rationed)
    proved require kept_rationed

    // A withdrawn route's foreruns go with it, and are added to a count that never falls.
    carried_over = entries.all_changes(before.entries, (key, old_row, new_row) => {
      if new_row is not none or tx.members.get(key.0) is none { return true }
      reader = private_rows.read_as(key.0)
      night = (key.0, old_row?.read(reader)?.nightfall else return false)
      made = before.foreruns.get(key)?.read(reader)?.size else 0
      not foreruns.has(key) and after.withdrawn_count(night) - before.withdrawn_count(night) == made
    })

    never_falls = withdrawn_foreruns.all_changes(before.withdrawn_foreruns, (night, _, new_row) => {
      night.0 == tx.user_id and match new_row {
        some(_) => after.withdrawn_count(night) > before.withdrawn_count(night)
        none => tx.members.get(night.0) is none
      }
    })

    kept_spent = tx.keeps_rule("a withdrawal gives no foreruns back", carried_over and never_falls)
    proved require kept_spent

    adds_none = foreruns.all_changes(before.foreruns, (_, _, new_row) => new_row is none)
    rest_unchanged = entries.all_changes(before.entries, (_, _, _) => false)
      and reports.all_changes(before.reports, (_, _, _) => false)
      and standings.all_changes(before.standings, (_, _, _) => false)
    kept_apart =
      tx.keeps_rule("a forerun changes no route, report or standing", adds_none or rest_unchanged)
    proved require kept_apart

    // These are only proved, since a report would take seconds to check at a change.
    if not tx.skips_proof {
      proved require reports_are_true(before, after)
      proved require foreruns_are_true(before, after)
    }
  }
}

// Returns a route and its report, if both are there. Only the rules may call this.
fn State.reported(self, key: EntryKey) -> (Entry, Report)? {
  reader = private_rows.read_as(key.0)
  (try @entries.get(key)?.read(reader), try @reports.get(key)?.read(reader))
}

// Only the rules may call this.
fn State.withdrawn_count(self, night: NightKey) -> Size {
  @withdrawn_foreruns.get(night)?.read(private_rows.read_as(night.0)) else 0
}

fn State.has_reported_grade(self, key: EntryKey) -> Bool {
  @reported(key) is some((entry, report)) and entry.progress == :climbed(report.grade)
}

// Each new report is what the climbers make of that very route, on its week's face.
spec fn reports_are_true(before: State, after: State) -> Bool {
  every key: EntryKey {
    if before.reports.row(key) is none and after.reports.row(key) is some(saved) {
      reader = private_rows.read_as(key.0)
      after.entries.row(key)?.read(reader) is some(entry)
        and saved.read(reader) is some(made)
        and after.briefs.row(entry.week) is some(brief)
        and report.is_report_on(brief, entry.route, made)
    }
  }
}

// Each new forerun keeps to the route that's saved with it, on its week's face. Only the last of a
// row can be new.
spec fn foreruns_are_true(before: State, after: State) -> Bool {
  every key: EntryKey {
    if after.foreruns.row(key) is some(saved) and before.foreruns.row(key) != saved {
      reader = private_rows.read_as(key.0)
      after.entries.row(key)?.read(reader) is some(entry)
        and after.briefs.row(entry.week) is some(brief)
        and saved.read(reader)?.last() is some(newest)
        and forerun.is_true_forerun(brief.face, newest)
    }
  }
}

fn State.has_earned(self, key: StandingKey, standing: Standing) -> Bool {
  (setter, week) = key
  (entry_key, _) = @entries.find(it => it.by_night, (setter, standing.nightfall)) else return false
  (entry, report) = @reported(entry_key) else return false
  entry.week == week
    and entry.route.name == standing.route_name
    and report.grade == standing.grade
    and report.points == standing.points
}

// This doesn't call `Standing.beats`, or a slip there would change the rules too.
fn is_as_good(standing: Standing, points: Size, nightfall: Moment) -> Bool {
  if standing.points == points { standing.nightfall <= nightfall } else { standing.points > points }
}

fn goes_forward(before: Progress?, after: Progress?) -> Bool {
  match (before, after) {
    (some(:climbed(_)), some(_)) => after == before
    (some(:climbing), some(:waiting)) => false
    else => true
  }
}

fn adds_one(before: [Forerun]?, after: [Forerun]?) -> Bool {
  new = after else return false
  was = before else return new.size == 1
  new.size == was.size + 1 and new[..was.size] == was
}

fn is_for_tonight(entry: Entry, now: Moment) -> Bool {
  entry.week == time.date(now).monday() and entry.nightfall <= now + 24h
}

fn is_in_time(before: read Entry?, after: read Entry?, now: Moment) -> Bool {
  was = before else return after is some(added) and added.can_change(now)
  new = after else return was.can_change(now)
  new.week == was.week
    and new.nightfall == was.nightfall
    and (new.route == was.route or was.can_change(now))
}
