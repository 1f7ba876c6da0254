// Who may do what. A setter's routes are theirs alone. Handlers look inside rows only through these
// functions, and don't test the caller themselves.

import server/http
import server/private_rows { Private, Reader }
import server/saved_state { Operator, Tx }
import ./forerun { Forerun }
import ./report { Report }
import ./state { Entry, EntryKey, State }

// Who is asking. The field is private, so that handlers can't read a row themselves.
pub check Viewer { reader: Reader }

pub fn viewer_for(caller: http.SignedIn<Text>) -> Viewer {
  claim result.reader.owner == caller.id

  Viewer { reader: private_rows.read_as(caller.id) }
}

// Who a change is for, which a handler can't set. Use this inside a change, so that a proof of the
// rules knows it too.
pub fn writer_for(tx: Tx) -> Viewer {
  claim result.reader.owner == tx.user_id

  Viewer { reader: private_rows.read_as(tx.user_id) }
}

pub fn Viewer.setter(self) -> Str { @reader.owner }

// The key of one of the viewer's entries.
pub fn Viewer.key(self, id: Str) -> EntryKey { (@setter(), id) }

// Returns none if the entry is someone else's.
pub fn read_entry(viewer: Viewer, stored: Private<Entry>) -> Entry? {
  claim if result is not none { stored.owner == viewer.reader.owner }

  stored.read(viewer.reader)
}

pub fn entry(state: State, viewer: Viewer, id: Str) -> Entry? {
  read_entry(viewer, try state.entries.get(viewer.key(id)))
}

pub fn report(state: State, viewer: Viewer, id: Str) -> Report? {
  stored = try state.reports.get(viewer.key(id))
  stored.read(viewer.reader)
}

pub fn foreruns(state: State, viewer: Viewer, id: Str) -> List<Forerun> {
  stored = state.foreruns.get(viewer.key(id)) else return []
  stored.read(viewer.reader) else panic("a setter can read their own foreruns")
}

// How many foreruns the viewer had for that night, on routes that they've since withdrawn.
pub fn withdrawn_foreruns(state: State, viewer: Viewer, nightfall: Moment) -> Size {
  stored = state.withdrawn_foreruns.get((viewer.setter(), nightfall)) else return 0
  stored.read(viewer.reader) else panic("a setter can read their own count")
}

// The night's work may read any setter's entry. No handler has an Operator, so none can call this.
pub fn entry_to_climb(state: State, _operator: Operator, key: EntryKey) -> Entry? {
  entry(state, Viewer { reader: private_rows.read_as(key.0) }, key.1)
}
