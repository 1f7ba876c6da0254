// The stored data, and the rules that every change to it follows.
// state_rules.stet spells them out.
part state_rules

import time { Date }
import server/private_rows { Private }
import server/saved_state { Tx }
import server/store
import ./cliff { Brief, Grade }
import ./forerun { Forerun }
import ./report { Report }
import ./route { Route }

pub type Progress = waiting | climbing | climbed(Grade?)

// The route that a setter has left for one night's climbers.
pub data Entry { week: Date, nightfall: Moment, route: Route, progress: Progress = :waiting }

// It takes both tests, since the night's work may begin late, and the clock may be set back.
pub fn Entry.can_change(self, now: Moment) -> Bool { now < @nightfall and @progress is :waiting }

pub type EntryKey = (Text, Text)  // the setter, and the entry's id

pub data EntryIndexes { by_night: store.Index<(Text, Moment)>, due: store.Due }

pub EntryIndexes is store.Indexes<EntryKey, Private<Entry>> {
  fn add_keys(edit self, key: EntryKey, stored: Private<Entry>) {
    entry = stored.read_for_index(@by_night)
    @by_night.add_unique((key.0, entry.nightfall))
    if entry.progress is :waiting { @due.add(entry.nightfall) }
  }
}

// A setter's best route of a week. Every setter may see this much of it.
pub data Standing {
  setter_name: Text,
  route_name: Text,
  nightfall: Moment,
  grade: Grade?,
  points: Size,
}

// Reports may be saved in any order, so a tie goes to the earlier night and not the earlier save.
pub fn Standing.beats(self, other: Standing) -> Bool {
  @points > other.points or (@points == other.points and @nightfall < other.nightfall)
}

pub type StandingKey = (Text, Date)  // the setter and the week

pub data StandingIndexes { best_first: store.Index<(Date, Int, Moment)> }

pub StandingIndexes is store.Indexes<StandingKey, Standing> {
  fn add_keys(edit self, key: StandingKey, standing: Standing) {
    @best_first.add((key.1, -standing.points, standing.nightfall))
  }
}

pub type NightKey = (Text, Moment)  // the setter and the nightfall

pub type State {
  briefs: store.Table<Date, Brief> = store.Table(),  // by week
  pub entries: store.Table<EntryKey, Private<Entry>, store.InMemory, EntryIndexes> = store.Table(),
  pub standings: store.Table<StandingKey, Standing, store.InMemory, StandingIndexes> =
    store.Table(),

  // These have every move of every climber, and are kept for good, so they're on disk.
  pub reports: store.Table<EntryKey, Private<Report>, store.OnDisk> = store.Table(),

  // Each entry's, oldest first. An entry keeps its key when its route is replaced.
  pub foreruns: store.Table<EntryKey, Private<List<Forerun>>, store.OnDisk> = store.Table(),

  // How many of a night's foreruns went with routes that were withdrawn. They still count.
  pub withdrawn_foreruns: store.Table<NightKey, Private<Size>> = store.Table(),
}

pub State is store.Tables

pub const database = saved_state.Database<State>.new()

pub fn State.saved_brief(self, week: Date) -> Brief? { @briefs.get(week) }

pub fn State.brief(self, week: Date) -> Brief {
  claim if @saved_brief(week) is some(saved) { result == saved }

  @saved_brief(week) else cliff.invent_brief(week)
}

// A brief is saved with its week's first route, so that a release which invents other faces can't
// move the rock under anyone's holds.
pub fn State.keep_brief(edit self, week: Date) -> Brief {
  brief = @brief(week)
  if not @briefs.has(week) { @briefs.insert(week, brief) }
  brief
}

// Deletes what a removed member has saved. The library calls it as that member.
pub fn State.remove_member(edit self, edit tx: Tx, _member_id: Str) {
  // A new table won't compile until it's listed here.
  State { briefs: _, entries: _, standings: _, reports: _, foreruns: _, withdrawn_foreruns: _ } =
    self
  if tx.members.get(tx.user_id) is not none { panic("a member's rows go after their account") }
  _ = @entries.remove_range(:under(tx.user_id))
  _ = @standings.remove_range(:under(tx.user_id))
  _ = @reports.remove_range(:under(tx.user_id))
  _ = @foreruns.remove_range(:under(tx.user_id))
  _ = @withdrawn_foreruns.remove_range(:under(tx.user_id))
}

pub State is saved_state.Stored {
  keeps_members = true
  keeps_jobs = true

  // This runs after every change, whichever handler or job made it. If a rule were broken, nothing
  // would be saved, and each is also proved of every change that the program can make.
  fn rules(before: State, after: State, edit tx: Tx) {
    // A new table won't compile until it's listed here.
    State { briefs: _, entries: _, standings: _, reports: _, foreruns: _, withdrawn_foreruns: _ } =
      after

    // Briefs
    keep_briefs_fixed(before, after, edit tx)

    // Whose a route is
    keep_to_own_routes(before, after, edit tx)
    keep_true_owners(before, after, edit tx)

    // When a route may be added, changed, removed and climbed
    keep_new_routes_for_tonight(before, after, edit tx)
    keep_changes_in_time(before, after, edit tx)
    keep_removals_in_time(before, after, edit tx)
    keep_progress_forward(before, after, edit tx)

    // What may be in a route
    keep_routes_well_set(before, after, edit tx)
    keep_routes_well_named(before, after, edit tx)

    // Reports
    keep_reports_fixed(before, after, edit tx)
    keep_grades_as_reported(before, after, edit tx)

    // Standings
    keep_standings_from_falling(before, after, edit tx)
    keep_standings_at_best(before, after, edit tx)

    // Foreruns
    keep_foreruns_fixed(before, after, edit tx)
    keep_foreruns_rationed(before, after, edit tx)
    keep_withdrawn_foreruns_spent(before, after, edit tx)
    keep_foreruns_apart(before, after, edit tx)

    // These are only proved, since a report would take seconds to check at a change.
    if not tx.skips_proof {
      proved require reports_are_true(before, after)
      proved require foreruns_are_true(before, after)
    }
  }
}
