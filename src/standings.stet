// Each week's table of setters, by their best route.
import json { Json }
import time { Date }
import server/http { Request, SignedIn }
import server/verbs { Verbs }
import ./cliff { Grade }
import ./paging { Paging }
import ./state { database, Standing }
import ./weeks

pub fn add_routes(edit router: http.Router<Text>) {
  router.read("GET /weeks/:week/standings", list)
}

data StandingView { rank: Int, setter: Text, route: Text, grade: Grade?, points: Int }
StandingView is Json { writes_null = true }

fn view_of(standing: Standing, rank: Int) -> StandingView {
  claim result.rank == rank
  claim result.setter == standing.setter_name and result.route == standing.route_name
  claim result.grade == standing.grade and result.points == standing.points

  Standing { setter_name, route_name, grade, points, .. } = standing
  StandingView { rank, setter: setter_name, route: route_name, grade, points }
}

data StandingsView { week: Date, standings: List<StandingView>, next: Text? }
StandingsView is Json { writes_null = true }

// Setters with the same points share a rank.
fn list(_: SignedIn<Text>, request: Request, week: Str, paging: Paging) -> StandingsView {
  monday = weeks.week_named(week, Clock.now())
  database.read(request, state => {
    rows = state.standings.all_by(it => it.best_first).under(monday)
    page = rows.page(paging.from, paging.limit, (_, row) => {
      ahead =
        state.standings.all_by(it => it.best_first).under(monday).before((monday, -row.points))
      view_of(row, rank: 1 + ahead.count())
    })

    StandingsView { week: monday, standings: page.items, next: page.next }
  })
}
