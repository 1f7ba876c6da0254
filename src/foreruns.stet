// The handlers with which a setter has a climber try tonight's route, and looks back at her tries.
import error
import format { Flat }
import json { Json }
import server/http { Later, Request, Response, SignedIn }
import server/private_rows { Private }
import server/saved_state { Tx }
import server/slots
import server/verbs { Verbs }
import ./access { Viewer }
import ./cliff { Grade }
import ./climb_views { MoveView, ReplayView }
import ./forerun { Cause, Forerun, Trial, max_per_night }
import ./moves { Climber, climbers }
import ./rock { Face, Hold, Stance }
import ./route { Spot }
import ./state { database, Entry, State }

pub fn add_routes(edit router: http.Router<Text>) {
  // A climb can outlast the usual 250 ms. The library lets a signed-in request go on for 10 s, but
  // only two on a core if they hold a slot, so that's set here.
  router.with(http.Options { cpu: 10s }, group => group.write("POST /routes/:id/foreruns", ask))
  router.read("GET /routes/:id/foreruns", list)
}

data NewForerun is Json { climber: Text }

// Only a few foreruns are made at a time. Otherwise each of a burst of requests would find one
// left, and climb for up to a second before it was refused. One setter can't take every turn, so a
// rival needn't wait behind her requests, however many there are.
const turns = 4
const turns_per_setter = turns - 1

fn ask(caller: SignedIn<Text>, request: Request, id: Str, body: Later<NewForerun>) -> Response {
  // The library has another code for a field that it doesn't know.
  new = body.read() catch unreadable {
    if unreadable.client_code() != "unknown_name" { fail unreadable }
    fail error.bad_request("the body's only field is climber")
  }

  climber = climbers.first_where(it => it.name == new.climber)
    else fail error.bad_request("no climber has that name")

  // Each account is a tenant.
  slots.run_when_free("foreruns", () => turns, forever, max_per_tenant: turns_per_setter, () => {
    answer(caller, request, id, climber)
  }) else fail error.unavailable("the climbers are busy")
}

fn answer(caller: SignedIn<Text>, request: Request, id: Str, climber: Climber) -> Response {
  response = rehearse(caller, request, id) else climb_and_save(caller, request, id, climber)

  // A repeat gets 404 once its route has been withdrawn.
  if response.is_repeat { _ = read_so_far(caller, request, id) }
  response
}

// Tries the request's write without a climb, so that nobody climbs for one that the store wouldn't
// save. It fails as that write would, and returns the first reply if the request is a repeat.
fn rehearse(caller: SignedIn<Text>, request: Request, id: Str) -> Response? {
  response = database.write(request, caller, (state, tx) => {
    find_so_far(state, access.writer_for(tx), id).check_open(tx.now)

    // A request may write again only after a rollback and a rejection. This one is never sent.
    tx.rollback()
    http.empty(409)
  })

  if response.is_repeat { response } else { none }
}

// She climbs before the change that saves her forerun, since every other writer waits for that.
fn climb_and_save(caller: SignedIn<Text>, request: Request, id: Str, climber: Climber) -> Response {
  found = read_so_far(caller, request, id)
  trial = request.compute(() => Trial.of(found.face, found.entry.route, climber))
  database.write(request, caller, (state, tx) => http.json_of(201, save(edit state, tx, id, trial)))
}

// Night may have fallen while she climbed, and other requests may have used the last forerun.
fn save(edit state: State, tx: Tx, id: Str, trial: Trial) -> ForerunView {
  viewer = access.writer_for(tx)
  found = find_so_far(state, viewer, id)
  found.check_open(tx.now)
  if state.saved_brief(found.entry.week)?.face != trial.face {
    panic("a week's face never changes")
  }

  made = trial.forerun
  state.foreruns.put(viewer.key(id), Private(tx.user_id, found.foreruns + [made]))
  view_of(found.foreruns.size + 1, made, found.face.start)
}

fn list(caller: SignedIn<Text>, request: Request, id: Str) -> ForerunsView {
  read_so_far(caller, request, id).view(Clock.now())
}

// An entry with the foreruns that it has had, and the face that it was set on. `withdrawn` counts
// that night's other foreruns, which went with their routes.
pub data SoFar { face: Face, entry: Entry, foreruns: List<Forerun>, withdrawn: Size }

fn read_so_far(caller: SignedIn<Text>, request: Request, id: Str) -> SoFar {
  database.read(request, state => find_so_far(state, access.viewer_for(caller), id))
}

// Someone else's route gets 404, as if it didn't exist.
pub fn find_so_far(state: State, viewer: Viewer, id: Str) -> SoFar {
  claim if succeeds {
    (reader, key) = (private_rows.read_as(viewer.setter()), (viewer.setter(), id))
    state.entries.row(key)?.read(reader) == result.entry
      and (state.foreruns.row(key)?.read(reader) else []) == result.foreruns
      and (state.withdrawn_foreruns.row((key.0, result.entry.nightfall))?.read(reader) else 0)
        == result.withdrawn
      and if state.saved_brief(result.entry.week) is some(brief) { result.face == brief.face }
  }

  entry = error.found(access.entry(state, viewer, id))
  SoFar {
    face: state.brief(entry.week).face,
    entry,
    foreruns: access.foreruns(state, viewer, id),
    withdrawn: access.withdrawn_foreruns(state, viewer, entry.nightfall),
  }
}

// Fails unless the setter may have another forerun.
fn SoFar.check_open(self, now: Moment) {
  claim succeeds
    == (now < @entry.nightfall and @entry.progress is :waiting and @foreruns.size + @withdrawn < 3)

  if not @entry.can_change(now) { fail error.conflict("night has fallen", code: "too_late") }
  if @left(now) <= 0 {
    fail error.conflict("a night has {max_per_night} foreruns", code: "no_foreruns_left")
  }
}

fn SoFar.left(self, now: Moment) -> Int {
  if @entry.can_change(now) { max_per_night - @foreruns.size - @withdrawn } else { 0 }
}

data ForerunsView is Json { foreruns: List<ForerunView>, left: Int }

data ForerunView {
  number: Int,
  replay: Flat<ReplayView>,
  holds: List<Hold>,
  line: List<Spot>,
  grade: Grade?,
  hardest_move: MoveView?,
  next_hold: Spot?,
  stopped_by: Cause?,
}

ForerunView is Json { writes_null = true }

fn SoFar.view(self, now: Moment) -> ForerunsView {
  claim result.foreruns.size == @foreruns.size
  claim every at, view in result.foreruns {
    view.number == at + 1 and shows_forerun(view, @foreruns[at], @face.start)
  }

  claim result.left
    == if now < @entry.nightfall and @entry.progress is :waiting {
      3 - @foreruns.size - @withdrawn
    } else {
      0
    }

  ForerunsView {
    foreruns: List.filled_by(@foreruns.size, at => view_of(at + 1, @foreruns[at], @face.start)),
    left: @left(now),
  }
}

fn view_of(number: Int, made: Forerun, start: Stance) -> ForerunView {
  claim result.number == number and shows_forerun(result, made, start)

  Forerun { route, climb, stop } = made
  ForerunView {
    number,
    replay: Flat(climb_views.replay_of(route.name, climb, start)),
    holds: route.holds,
    line: route.line,
    grade: climb.ascent?.grade,
    hardest_move: climb.ascent.map(it => climb_views.move_view(climb, start, it.hardest)),
    next_hold: stop?.next_hold,
    stopped_by: stop?.cause,
  }
}

// This takes the view apart, so a new field won't compile until it's listed here.
spec fn shows_forerun(view: ForerunView, made: Forerun, start: Stance) -> Bool {
  ForerunView { number: _, replay, holds, line, grade, hardest_move, next_hold, stopped_by } = view
  climb_views.shows_climb(replay.value, made.climb, start)
    and replay.value.route == made.route.name
    and holds == made.route.holds
    and line == made.route.line
    and (next_hold, stopped_by) == (made.stop?.next_hold, made.stop?.cause)
    and match made.climb.ascent {
      some(ascent) => grade == ascent.grade
        and hardest_move is some(move)
        and climb_views.shows_move(move, made.climb.steps, start, ascent.hardest)
      none => grade is none and hardest_move is none
    }
}
