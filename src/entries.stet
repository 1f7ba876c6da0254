// The handlers with which a setter enters and withdraws routes, and looks back at them.
import error
import json { Json }
import settings
import time { Date }
import server/http { Later, Request, Response, SignedIn }
import server/private_rows { Private }
import server/saved_state { Tx }
import server/verbs { Verbs }
import ./access { Viewer }
import ./cliff { Grade, Kit, NightGap }
import ./paging { Paging }
import ./rock { Hold }
import ./route { Flaw, Route, RouteName, Spot }
import ./state { database, Entry, State }

pub fn add_routes(edit router: http.Router<Text>) {
  router.write("PUT /routes/tonight", enter)
  router.write("DELETE /routes/:id", withdraw)
  router.read("GET /routes", list)
  router.read("GET /routes/:id", show)
}

// The week is named so that a route which arrives late isn't put on the next week's face.
pub data NewRoute { week: Date, name: RouteName, holds: List<Hold>, line: List<Spot> }
pub NewRoute is Json

// `grade` is none until it has been climbed, and also if nobody got up.
pub data EntryView {
  id: Text,
  week: Date,
  nightfall: Moment,
  status: Text,
  grade: Grade?,
  name: Text,
  holds: List<Hold>,
  line: List<Spot>,
}

EntryView is Json { writes_null = true }

fn view_of(id: Str, entry: Entry) -> EntryView {
  claim shows_entry(result, id, entry)

  Route { name, holds, line } = entry.route
  (status, grade) = match entry.progress {
    :waiting => ("waiting", none)
    :climbing => ("climbing", none)
    :climbed(found) => ("climbed", found)
  }

  EntryView { id, week: entry.week, nightfall: entry.nightfall, status, grade, name, holds, line }
}

// This takes the view apart, so a new field won't compile until it's listed here.
spec fn shows_entry(view: EntryView, entry_id: Str, entry: Entry) -> Bool {
  EntryView { id, week, nightfall, status, grade, name, holds, line } = view
  id == entry_id
    and (week, nightfall) == (entry.week, entry.nightfall)
    and name == entry.route.name
    and holds == entry.route.holds
    and line == entry.route.line
    and (status == "waiting") == (entry.progress is :waiting)
    and (status == "climbing") == (entry.progress is :climbing)
    and (status == "climbed") == (entry.progress is :climbed(_))
    and grade == if entry.progress is :climbed(saved) { saved } else { none }
}

// Saves the caller's route for the coming night, in place of any that they've already left for it.
fn enter(
  caller: SignedIn<Text>,
  request: Request,
  raw: Later<json.Doc>,
  body: Later<NewRoute>,
) -> Response {
  // A bad name is refused first, even if the week, a hold or the line can't be read.
  new = body.read() catch unreadable {
    if name_in(raw) is some(name) { check_name(name) }
    fail unreadable
  }

  gap = settings.Given<NightGap>.get()
  database.write(request, caller, (state, tx) => {
    check_name(new.name)
    viewer = access.writer_for(tx)
    week = cliff.week_at(tx.now)
    if new.week != week {
      fail error.conflict("only the current week is open", code: "week_not_open")
    }

    route = Route { name: new.name, holds: new.holds, line: new.line }
    nightfall = cliff.next_nightfall(tx.now, gap)
    (id, entry) = match entry_for_night(state, viewer, nightfall) {
      some((earlier_id, earlier)) => (earlier_id, Entry { ..earlier, route })
      none => (new_entry_id(state, edit tx), Entry { week, nightfall, route })
    }

    // Tonight's route can have been climbed already only if the clock has been set back.
    if not entry.can_change(tx.now) {
      fail error.conflict("the climbers have already set out", code: "too_late")
    }

    brief = state.keep_brief(entry.week)
    if entry.route.flaw(brief) is some(flaw) { fail refusal(flaw, brief.kit) }

    state.entries.put(viewer.key(id), Private(tx.user_id, entry))
    http.json_of(200, view_of(id, entry))
  })
}

fn name_in(body: Later<json.Doc>) -> RouteName? {
  doc = body.read() catch _ { return none }
  RouteName.of(try doc.at("name").as_text())
}

fn check_name(name: RouteName) {
  match route.name_flaw(name) {
    some(:unprintable) => fail error.bad_request(
      "the name has a control character, line break or direction control",
      code: "bad_name",
    )
    some(:blank) => fail error.bad_request("the name is blank", code: "bad_name")
    none => {}
  }
}

fn entry_for_night(state: State, viewer: Viewer, nightfall: Moment) -> (Text, Entry)? {
  ((_, id), _) = try state.entries.find(it => it.by_night, (viewer.setter(), nightfall))
  (id, access.entry(state, viewer, id) else panic("a setter can read their own entry"))
}

fn new_entry_id(state: State, edit tx: Tx) -> Text {
  id = tx.new_id()
  if state.entries.has((tx.user_id, id)) { panic("a new id isn't in use") }
  id
}

fn refusal(flaw: Flaw, kit: Kit) -> error.Error {
  match flaw {
    :too_many_rungs => error.new(422, "this week allows {kit.rungs} rungs", code: "too_many_rungs")
    :too_many_holds => error.new(422, "this week allows {kit.holds} holds", code: "too_many_holds")
    :not_in_kit(at) => error.new(422, "holds[{at}] isn't a kind you can place", code: "not_in_kit")
    :blocked(at, :weak_rock) => error.new(422, "holds[{at}] is in weak rock", code: "weak_rock")
    :blocked(at, :another_hold) =>
      error.new(422, "holds[{at}] is under {rock.min_spacing} cm from another", code: "too_close")
    :blocked(at, :out_of_bounds) =>
      error.new(422, "holds[{at}] is too near the ground or the top", code: "out_of_bounds")
    :no_line => error.new(422, "the line needs at least one hold", code: "bad_line")
    :not_a_handhold(at) => error.new(
      422,
      "line[{at}] isn't a handhold between the start and the finish",
      code: "bad_line",
    )
    :repeated_in_line(at) => error.new(422, "line[{at}] is already in the line", code: "bad_line")
  }
}

fn withdraw(caller: SignedIn<Text>, request: Request, id: Str) -> Response {
  database.write(request, caller, (state, tx) => {
    remove_waiting(edit state, tx, id)
    http.empty(204)
  })
}

// Someone else's route gets 404, as if it didn't exist.
fn remove_waiting(edit state: State, tx: Tx, id: Str) {
  claim succeeds
    == ((old state).entries.row((tx.user_id, id))?.read(private_rows.read_as(tx.user_id))
        is some(own)
      and tx.now < own.nightfall
      and own.progress is :waiting)

  claim if fails { identical(state, old state) }
  claim if succeeds {
    state.entries.row((tx.user_id, id)) is none and state.foreruns.row((tx.user_id, id)) is none
  }

  // No other route is touched, and nothing that any route has earned.
  claim state.entries.differs_only_at(old state.entries, (tx.user_id, id))
  claim state.foreruns.differs_only_at(old state.foreruns, (tx.user_id, id))
  claim identical(state.reports, old state.reports)
  claim identical(state.standings, old state.standings)

  viewer = access.writer_for(tx)
  entry = error.found(access.entry(state, viewer, id))
  if not entry.can_change(tx.now) { fail error.conflict("night has fallen", code: "too_late") }

  // Its foreruns go with it, but still count toward the night's three.
  made = access.foreruns(state, viewer, id).size
  if made > 0 {
    count = access.withdrawn_foreruns(state, viewer, entry.nightfall) + made
    state.withdrawn_foreruns.put((tx.user_id, entry.nightfall), Private(tx.user_id, count))
  }

  state.foreruns.remove(viewer.key(id))
  state.entries.remove(viewer.key(id))
}

data EntriesView { routes: List<EntryView>, next: Text? }
EntriesView is Json { writes_null = true }

// The newest come first.
fn list(caller: SignedIn<Text>, request: Request, paging: Paging) -> EntriesView {
  database.read(request, state => {
    viewer = access.viewer_for(caller)
    rows = state.entries.all().under(viewer.setter()).reversed()
    page = rows.page(paging.from, paging.limit, ((_, id), stored) => {
      view_of(id, try access.read_entry(viewer, stored))
    })

    EntriesView { routes: page.items, next: page.next }
  })
}

fn show(caller: SignedIn<Text>, id: Str) -> EntryView {
  find_view(database.state(), access.viewer_for(caller), id)
}

// Someone else's route gets 404, as if it didn't exist.
pub fn find_view(state: State, viewer: Viewer, id: Str) -> EntryView {
  claim if succeeds {
    reader = private_rows.read_as(viewer.setter())
    state.entries.row((viewer.setter(), id))?.read(reader) is some(entry)
      and shows_entry(result, id, entry)
  }

  view_of(id, error.found(access.entry(state, viewer, id)))
}
