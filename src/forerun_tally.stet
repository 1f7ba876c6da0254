// The foreruns that a route has had, and how many its setter has left for the night.
import error
import server/private_rows
import ./access { Viewer }
import ./forerun { Forerun, max_per_night }
import ./rock { Face }
import ./state { Entry, State }

// An entry with the foreruns that it has had, and the face that it was set on. `withdrawn` counts
// that night's other foreruns, which went with their routes.
pub data Tally { face: Face, entry: Entry, foreruns: List<Forerun>, withdrawn: Size }

// Someone else's route gets 404, as if it didn't exist.
pub fn find_tally(state: State, viewer: Viewer, id: Str) -> Tally {
  claim if succeeds {
    (reader, key) = (private_rows.read_as(viewer.setter()), (viewer.setter(), id))
    state.entries.row(key)?.read(reader) == result.entry
      and (state.foreruns.row(key)?.read(reader) else []) == result.foreruns
      and (state.withdrawn_foreruns.row((key.0, result.entry.nightfall))?.read(reader) else 0)
        == result.withdrawn
      and if state.saved_brief(result.entry.week) is some(brief) { result.face == brief.face }
  }

  entry = error.found(access.entry(state, viewer, id))
  Tally {
    face: state.brief(entry.week).face,
    entry,
    foreruns: access.foreruns(state, viewer, id),
    withdrawn: access.withdrawn_foreruns(state, viewer, entry.nightfall),
  }
}

// Fails unless the setter may have another forerun.
pub fn Tally.check_open(self, now: Moment) {
  claim succeeds
    == (now < @entry.nightfall and @entry.progress is :waiting and @foreruns.size + @withdrawn < 3)

  if not @entry.can_change(now) { fail error.conflict("night has fallen", code: "too_late") }
  if @left(now) <= 0 {
    fail error.conflict("a night has {max_per_night} foreruns", code: "no_foreruns_left")
  }
}

pub fn Tally.left(self, now: Moment) -> Int {
  if @entry.can_change(now) { max_per_night - @foreruns.size - @withdrawn } else { 0 }
}
