// The stored data, and the rules that every change to it follows.
import time { Date }
import server/private_rows { Private }
import server/saved_state { Tx }
import server/store
import ./cliff { Brief }
import ./route { Route }

// The route that a setter has left for one night's climbers.
pub data Entry { week: Date, nightfall: Moment, route: Route }

pub fn Entry.can_change(self, now: Moment) -> Bool { now < @nightfall }

pub type EntryKey = (Text, Text)  // the setter, and the entry's id

pub data EntryIndexes { by_night: store.Index<(Text, Moment)> }

pub EntryIndexes is store.Indexes<EntryKey, Private<Entry>> {
  fn add_keys(edit self, key: EntryKey, stored: Private<Entry>) {
    @by_night.add_unique((key.0, stored.read_for_index(@by_night).nightfall))
  }
}

pub type State {
  briefs: store.Table<Date, Brief> = store.Table(),  // by week
  pub entries: store.Table<EntryKey, Private<Entry>, store.InMemory, EntryIndexes> = store.Table(),
}

pub State is store.Tables

pub const database = saved_state.Database<State>.new()

pub fn State.brief(self, week: Date) -> Brief { @briefs.get(week) else cliff.invent_brief(week) }

// A brief is saved with its week's first route, so that a release which invents other faces can't
// move the rock under anyone's holds.
pub fn State.keep_brief(edit self, week: Date) -> Brief {
  brief = @brief(week)
  if not @briefs.has(week) { @briefs.insert(week, brief) }
  brief
}

// Deletes what a removed member has saved. The library calls it as that member.
pub fn State.remove_member(edit self, edit tx: Tx, _member_id: Str) {
  State { briefs: _, entries: _ } = self  // A new table won't compile until it's listed here.
  _ = @entries.remove_range(:under(tx.user_id))
}

pub State is saved_state.Stored {
  keeps_members = true

  // This runs after every change, whichever route or job made it. If a rule is broken, nothing is
  // saved.
  fn rules(before: State, after: State, edit tx: Tx) {
    State { briefs, entries } = after  // A new table won't compile until it's listed here.

    tx.guard_rule("a week's brief never changes", briefs.all_old_rows(before.briefs, _ => false))

    only_own = entries.all_changes(before.entries, ((setter, _), _, _) => setter == tx.user_id)
    tx.guard_rule("a setter can change only their own routes", only_own)

    // An entry's owner decides who can read it.
    true_owner = entries.all_new_values(before.entries, row => row.owner, id => id == tx.user_id)
    tx.guard_rule("a route belongs to its setter", true_owner)

    in_time = entries.all_changes(before.entries, ((setter, _), old_row, new_row) => {
      setter_has_left = entries.count_under(setter) == 0
      reader = private_rows.read_as(setter)
      setter_has_left or is_in_time(old_row?.read(reader), new_row?.read(reader), tx.now)
    })

    tx.guard_rule("a route can't change after nightfall", in_time)

    allowed = entries.all_changes(before.entries, ((setter, _), old_row, new_row) => {
      reader = private_rows.read_as(setter)
      entry = new_row?.read(reader) else return true
      old_row?.read(reader)?.route == entry.route
        or (briefs.get(entry.week) is some(brief) and entry.route.flaw(brief) is none)
    })

    tx.guard_rule("a route keeps to its week's rules of setting", allowed)
  }
}

fn is_in_time(before: read Entry?, after: read Entry?, now: Moment) -> Bool {
  new = after else return false
  was = before else return new.can_change(now)
  new.week == was.week
    and new.nightfall == was.nightfall
    and (new.route == was.route or was.can_change(now))
}
