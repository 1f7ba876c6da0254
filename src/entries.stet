// The handlers with which a setter enters routes.
import json { Json }
import server/http { Created, Reply, Request, Response, SignedIn }
import server/private_rows { Private }
import server/verbs { Verbs }
import ./access
import ./rock { Hold }
import ./route { Route, RouteName }
import ./state { database, Entry }

pub fn add_routes(edit router: http.Router<Text>) { router.write("POST /routes", enter) }

data NewRoute is Json { name: RouteName, holds: List<Hold> }

data EntryView is Json { id: Text, name: Text, holds: List<Hold> }

fn view_of(id: Str, entry: Entry) -> EntryView {
  EntryView { id, name: entry.route.name, holds: entry.route.holds }
}

fn enter(caller: SignedIn<Text>, request: Request, new: NewRoute) -> Response {
  database.write(request, caller, (state, tx) => {
    viewer = access.writer_for(tx)
    entry = Entry { route: Route { name: new.name, holds: new.holds } }
    id = tx.new_id()
    state.entries.insert(viewer.key(id), Private(tx.user_id, entry))
    Created(view_of(id, entry)).respond()
  })
}
