// The stored data, and the rules that every change to it follows.
import time { Date }
import server/private_rows { Private }
import server/saved_state { Tx }
import server/store
import ./cliff { Brief }
import ./route { Route }

// A route that a setter has entered in the competition.
pub data Entry { week: Date, route: Route }

pub type State {
  briefs: store.Table<Date, Brief> = store.Table(),                        // by week
  pub entries: store.Table<(Text, Text), Private<Entry>> = store.Table(),  // by setter and id
}

pub State is store.Tables

pub const database = saved_state.Database<State>.new()

pub fn State.brief(self, week: Date) -> Brief { @briefs.get(week) else cliff.invent_brief(week) }

// A brief is saved with its week's first route, so that a release which invents other faces can't
// move the rock under anyone's holds.
pub fn State.keep_brief(edit self, week: Date) -> Brief {
  brief = @brief(week)
  if not @briefs.has(week) { @briefs.insert(week, brief) }
  brief
}

// Deletes what a removed member has saved. The library calls it as that member.
pub fn State.remove_member(edit self, edit tx: Tx, _member_id: Str) {
  State { briefs: _, entries: _ } = self  // A new table won't compile until it's listed here.
  _ = @entries.remove_range(:under(tx.user_id))
}

pub State is saved_state.Stored {
  keeps_members = true

  // This runs after every change, whichever route or job made it. If a rule is broken, nothing is
  // saved.
  fn rules(before: State, after: State, edit tx: Tx) {
    State { briefs, entries } = after  // A new table won't compile until it's listed here.

    tx.guard_rule("a week's brief never changes", briefs.all_old_rows(before.briefs, _ => false))

    only_own = entries.all_changes(before.entries, ((setter, _), _, _) => setter == tx.user_id)
    tx.guard_rule("a setter can change only their own routes", only_own)

    // An entry's owner decides who can read it.
    true_owner = entries.all_new_values(before.entries, row => row.owner, id => id == tx.user_id)
    tx.guard_rule("a route belongs to its setter", true_owner)
  }
}
