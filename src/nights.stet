// The night's work. At nightfall each waiting route becomes a job, which sends the climbers up it
// and saves their report. Both are in the store, so a night that the server misses is made up when
// it next starts.
import cores
import error
import json { Json }
import tasks
import server/http
import server/jobs
import server/private_rows { Private }
import server/saved_state { Operator, Tx }
import ./access
import ./report { Outcome, Report }
import ./state { database, Entry, Standing, State }

pub fn add_work(edit router: http.Router<Text>) {
  database.background(edit router, operator => {
    jobs.when_due(
      database,
      it => it.entries.times(by => by.due),
      (state, tx, key) => {
        tx.act_for(operator, key.0)
        send_out(edit state, edit tx, key.1)
      },
    )
  })

  database.background(edit router, operator => {
    Outings {}.run(
      database,
      :exact,
      job => climb(operator, job.value),
      (state, tx, outing, outcome) => {
        tx.act_for(operator, outing.setter)
        save_report(edit state, tx, outing.id, outcome)
      },
      options,
    )
  })
}

data Outing { setter: Text, id: Text }
Outing is Json { is_saved = true }

data Outings {}

Outings is jobs.Queue {
  name = "outings"
  Value = Outing
}

// A route usually takes a tenth of a second, and one with every hold in a cluster a few seconds.
const options = jobs.Options {
  max_concurrent: 2,
  limits: tasks.Limits { cpu: :total(60s) },
  try_timeout: 10m,
  give_up: :not_ever,
}

fn send_out(edit state: State, edit tx: Tx, id: Str) {
  viewer = access.writer_for(tx)
  var entry = access.entry(state, viewer, id) else panic("a row that's due is there")
  if entry.progress is not :waiting { panic("only a waiting route is due") }
  entry.progress = :climbing
  state.entries.put(viewer.key(id), Private(tx.user_id, entry))
  Outings {}.add(edit tx, viewer.setter(), Outing { setter: viewer.setter(), id })
}

// Returns none if the setter has left since nightfall.
fn climb(operator: Operator, outing: Outing) -> Outcome? {
  entry = try access.entry_to_climb(database.state(), operator, (outing.setter, outing.id))
  brief = database.state().brief(entry.week)
  cores.compute(() => Outcome.of(brief, entry.route))
    else fail error.unavailable("the climbers were called back")
}

fn save_report(edit state: State, tx: Tx, id: Str, answer: Outcome?) {
  // A setter who has left has no rows, or soon won't have.
  viewer = access.writer_for(tx)
  setter = tx.members.get(tx.user_id) else return
  outcome = answer else panic("a route is climbed unless its setter has left")
  var entry = access.entry(state, viewer, id) else panic("a route goes only with its setter")
  if entry.progress is not :climbing { panic("an outing's report is saved once") }
  if outcome.route != entry.route or state.saved_brief(entry.week) != outcome.brief {
    panic("neither a route nor its brief changes after nightfall")
  }

  report = outcome.report
  entry.progress = :climbed(report.grade)
  state.entries.put(viewer.key(id), Private(tx.user_id, entry))
  state.reports.insert(viewer.key(id), Private(tx.user_id, report))
  update_standing(edit state, tx, setter.name, entry, report)
}

fn update_standing(edit state: State, tx: Tx, setter_name: Str, entry: Entry, report: Report) {
  standing = Standing {
    setter_name,
    route_name: entry.route.name,
    nightfall: entry.nightfall,
    grade: report.grade,
    points: report.points else panic("a new report has its points"),
  }

  key = (tx.user_id, entry.week)
  if state.standings.get(key) is some(best) and not standing.beats(best) { return }
  state.standings.put(key, standing)
}
