// Each week's table of setters, by their best route.
import json { Json }
import time { Date }
import server/http { Request, SignedIn }
import server/verbs { Verbs }
import ./cliff { Grade }
import ./entries { Paging }
import ./state { database }
import ./weeks

pub fn add_routes(edit router: http.Router<Text>) {
  router.read("GET /weeks/:week/standings", list)
}

data StandingView { rank: Int, setter: Text, route: Text, grade: Grade?, points: Int }
StandingView is Json { writes_null = true }

data StandingsView { week: Date, standings: List<StandingView>, next: Text? }
StandingsView is Json { writes_null = true }

// Setters with the same points share a rank.
fn list(_: SignedIn<Text>, request: Request, week: Str, paging: Paging) -> StandingsView {
  monday = weeks.week_named(week, Clock.now())
  database.read(request, state => {
    rows = state.standings.all_by(it => it.best_first).under(monday)
    page = rows.page(paging.from, paging.limit, (_, row) => {
      ahead =
        state.standings.all_by(it => it.best_first).under(monday).before((monday, -row.points))
      StandingView {
        rank: 1 + ahead.count(),
        setter: row.setter_name,
        route: row.route_name,
        grade: row.grade,
        points: row.points,
      }
    })

    StandingsView { week: monday, standings: page.items, next: page.next }
  })
}
