// Proves that what a setter is told of one route doesn't depend on any rival's routes, reports or
// foreruns, whatever id they ask for. Nothing calls this code. The list of routes, and the writes,
// are left to privacy.tests and the access test in main.tests.
import error
import server/private_rows { Private }
import ./access { Viewer }
import ./entries
import ./forerun { Forerun }
import ./forerun_tally { Tally, find_tally }
import ./report { Report }
import ./reports
import ./state { Entry, EntryKey, NightKey, State }

// Adds, changes or removes a route, its report and its foreruns, and a count of withdrawn ones.
pub data Edit {
  key: EntryKey,
  entry: Private<Entry>?,
  report: Private<Report>?,
  foreruns: Private<List<Forerun>>?,
  nightfall: Moment,
  withdrawn_foreruns: Private<Size>?,
}

fn Edit.apply(self, edit state: State) {
  if @entry is some(row) { state.entries.put(@key, row) } else { state.entries.remove(@key) }
  if @report is some(row) { state.reports.put(@key, row) } else { state.reports.remove(@key) }
  if @foreruns is some(row) { state.foreruns.put(@key, row) } else { state.foreruns.remove(@key) }

  night: NightKey = (@key.0, @nightfall)
  match @withdrawn_foreruns {
    some(row) => state.withdrawn_foreruns.put(night, row)
    none => state.withdrawn_foreruns.remove(night)
  }
}

// A refusal could give a route away too, so it's compared like any other reply.
type Reply<T> = found(T) | refused(error.Error)

fn route_reply(state: State, viewer: Viewer, id: Str) -> Reply<entries.EntryView> {
  :found(entries.find_view(state, viewer, id) catch refusal { return :refused(refusal) })
}

fn report_reply(state: State, viewer: Viewer, id: Str) -> Reply<reports.Climbed> {
  :found(reports.find_climbed(state, viewer, id) catch refusal { return :refused(refusal) })
}

fn foreruns_reply(state: State, viewer: Viewer, id: Str) -> Reply<Tally> {
  :found(find_tally(state, viewer, id) catch refusal { return :refused(refusal) })
}

// This is for GET /routes/:id.
pub fn routes_are_private(
  edit state: State,
  viewer: Viewer,
  id: Str,
  rivals: Edit,
) -> ProofOnly<Bool> fails nothing {
  claim result

  if rivals.key.0 == viewer.setter() { return proof_only(true) }
  before = route_reply(state, viewer, id)
  rivals.apply(edit state)
  after = route_reply(state, viewer, id)
  proof_only(identical(before, after))
}

// The report, the replays and the picture are each made from what `find_climbed` returns.
pub fn reports_are_private(
  edit state: State,
  viewer: Viewer,
  id: Str,
  rivals: Edit,
) -> ProofOnly<Bool> fails nothing {
  claim result

  if rivals.key.0 == viewer.setter() { return proof_only(true) }
  before = report_reply(state, viewer, id)
  rivals.apply(edit state)
  after = report_reply(state, viewer, id)
  proof_only(identical(before, after))
}

// The list of foreruns is made from what `find_tally` returns, and so is each new one.
pub fn foreruns_are_private(
  edit state: State,
  viewer: Viewer,
  id: Str,
  rivals: Edit,
) -> ProofOnly<Bool> fails nothing {
  claim result

  if rivals.key.0 == viewer.setter() { return proof_only(true) }
  before = foreruns_reply(state, viewer, id)
  rivals.apply(edit state)
  after = foreruns_reply(state, viewer, id)
  proof_only(identical(before, after))
}
