// The handlers with which a setter has a climber try tonight's route, and looks back at her tries.
import error
import json { Json }
import server/http { Later, Request, Response, SignedIn }
import server/private_rows { Private }
import server/saved_state { Tx }
import server/verbs { Verbs }
import ./access
import ./forerun { Trial }
import ./forerun_tally { Tally, find_tally }
import ./forerun_views { ForerunView, ForerunsView }
import ./moves { Climber, climbers }
import ./state { database, State }
import ./turns

pub fn add_routes(edit router: http.Router<Text>) {
  // A climb can outlast the usual 250 ms. The library lets a signed-in request go on for 10 s, but
  // only two on a core if they hold a slot, so that's set here.
  router.with(http.Options { cpu: 10s }, group => group.write("POST /routes/:id/foreruns", ask))
  router.read("GET /routes/:id/foreruns", list)
}

data NewForerun is Json { climber: Text }

fn ask(caller: SignedIn<Text>, request: Request, id: Str, body: Later<NewForerun>) -> Response {
  climber = climber_named_in(body)
  turns.run_in_turn(() => {
    response = match check_before_climbing(caller, request, id) {
      :go_ahead => make_forerun(caller, request, id, climber)
      :repeat(first_reply) => first_reply
    }

    // One that went ahead is a repeat too, if another under its key was saved while she climbed.
    if response.is_repeat { check_not_withdrawn(caller, request, id) }
    response
  })
}

fn climber_named_in(body: Later<NewForerun>) -> Climber {
  // The library has another code for a field that it doesn't know.
  new = body.read() catch unreadable {
    if unreadable.client_code() != "unknown_name" { fail unreadable }
    fail error.bad_request("the body's only field is climber")
  }

  climbers.first_where(it => it.name == new.climber)
    else fail error.bad_request("no climber has that name")
}

type Verdict = go_ahead | repeat(first_reply: Response)

// Tries the request's write without a climb, so that nobody climbs for one that the store wouldn't
// save. It fails as that write would.
fn check_before_climbing(caller: SignedIn<Text>, request: Request, id: Str) -> Verdict {
  response = database.write(request, caller, (state, tx) => {
    find_tally(state, access.writer_for(tx), id).check_open(tx.now)

    // A request may write again only after a rollback and a rejection. This one is never sent.
    tx.rollback()
    http.empty(409)
  })

  if response.is_repeat { :repeat(response) } else { :go_ahead }
}

// She climbs before the change that saves her forerun, since every other writer waits for that.
fn make_forerun(caller: SignedIn<Text>, request: Request, id: Str, climber: Climber) -> Response {
  tally = read_tally(caller, request, id)
  trial = request.compute(() => Trial.of(tally.face, tally.entry.route, climber))
  database.write(request, caller, (state, tx) => {
    http.json_of(201, save_if_still_open(edit state, tx, id, trial))
  })
}

// Night may have fallen while she climbed, and other requests may have used the last forerun.
fn save_if_still_open(edit state: State, tx: Tx, id: Str, trial: Trial) -> ForerunView {
  viewer = access.writer_for(tx)
  tally = find_tally(state, viewer, id)
  tally.check_open(tx.now)
  if state.saved_brief(tally.entry.week)?.face != trial.face {
    panic("a week's face never changes")
  }

  made = trial.forerun
  state.foreruns.put(viewer.key(id), Private(tx.user_id, tally.foreruns + [made]))
  forerun_views.view_of(tally.foreruns.size + 1, made, tally.face.start)
}

// The store keeps a first reply for a day, but a repeat mustn't show a route that has since gone.
fn check_not_withdrawn(caller: SignedIn<Text>, request: Request, id: Str) {
  database.read(request, state => {
    if access.entry(state, access.viewer_for(caller), id) is none { fail error.not_found() }
  })
}

fn list(caller: SignedIn<Text>, request: Request, id: Str) -> ForerunsView {
  forerun_views.list_of(read_tally(caller, request, id), Clock.now())
}

fn read_tally(caller: SignedIn<Text>, request: Request, id: Str) -> Tally {
  database.read(request, state => find_tally(state, access.viewer_for(caller), id))
}
