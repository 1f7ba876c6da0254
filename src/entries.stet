// The handlers with which a setter enters routes.
import error
import json { Json }
import time { Date }
import server/http { Created, Reply, Request, Response, SignedIn }
import server/private_rows { Private }
import server/verbs { Verbs }
import ./access
import ./cliff { Kit }
import ./rock { Hold }
import ./route { Flaw, Route, RouteName, Spot }
import ./state { database, Entry }

pub fn add_routes(edit router: http.Router<Text>) { router.write("POST /routes", enter) }

// The week is named so that a route which arrives late isn't put on the next week's face.
pub data NewRoute { week: Date, name: RouteName, holds: List<Hold>, line: List<Spot> }
pub NewRoute is Json

data EntryView is Json { id: Text, week: Date, name: Text, holds: List<Hold>, line: List<Spot> }

fn view_of(id: Str, entry: Entry) -> EntryView {
  Route { name, holds, line } = entry.route
  EntryView { id, week: entry.week, name, holds, line }
}

fn enter(caller: SignedIn<Text>, request: Request, new: NewRoute) -> Response {
  database.write(request, caller, (state, tx) => {
    viewer = access.writer_for(tx)
    week = cliff.week_at(tx.now)
    if new.week != week {
      fail error.conflict("only the current week is open", code: "week_not_open")
    }

    brief = state.keep_brief(week)
    route = Route { name: new.name, holds: new.holds, line: new.line }
    if route.flaw(brief) is some(flaw) { fail refusal(flaw, brief.kit) }

    entry = Entry { week, route }
    id = tx.new_id()
    state.entries.insert(viewer.key(id), Private(tx.user_id, entry))
    Created(view_of(id, entry)).respond()
  })
}

fn refusal(flaw: Flaw, kit: Kit) -> error.Error {
  match flaw {
    :too_many_rungs => error.new(422, "this week allows {kit.rungs} rungs", code: "too_many_rungs")
    :too_many_holds => error.new(422, "this week allows {kit.holds} holds", code: "too_many_holds")
    :not_in_kit(at) => error.new(422, "holds[{at}] isn't a kind you can place", code: "not_in_kit")
    :blocked(at, :weak_rock) => error.new(422, "holds[{at}] is in weak rock", code: "weak_rock")
    :blocked(at, :another_hold) =>
      error.new(422, "holds[{at}] is under {rock.min_spacing} cm from another", code: "too_close")
    :blocked(at, :out_of_bounds) =>
      error.new(422, "holds[{at}] is too near the ground or the top", code: "out_of_bounds")
    :no_line => error.new(422, "the line needs at least one hold", code: "bad_line")
    :not_a_handhold(at) => error.new(
      422,
      "line[{at}] isn't a handhold between the start and the finish",
      code: "bad_line",
    )
    :repeated_in_line(at) => error.new(422, "line[{at}] is already in the line", code: "bad_line")
  }
}
