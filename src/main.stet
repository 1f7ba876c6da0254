// Setting the Crag: a competition in which setters place holds on a rock face, and simulated
// climbers work out their own ways up. NOTES.md lists the rules that must always hold, and
// README.md says what checks each of them.

import cores
import settings
import system
import server/auth
import server/config
import server/http
import server/members
import server/private_rows
import server/saved_state
import server/saved_state_disk
import ./access
import ./accounts
import ./cliff { NightGap }
import ./entries
import ./foreruns
import ./nights
import ./privacy
import ./reports
import ./standings
import ./state { database }
import ./weeks

// A saved route is read only for its setter, by the night's climbers, and by the rules on each
// change. That takes this claim and those in access.stet.
claim never uses private_rows.read_as except [
  access.viewer_for,
  access.writer_for,
  access.entry_to_climb,
  state.State.rules,
]

fn add_routes(edit router: http.Router<Text>) {
  accounts.add_routes(edit router)
  entries.add_routes(edit router)
  foreruns.add_routes(edit router)
  reports.add_routes(edit router)
  weeks.add_routes(edit router)
  standings.add_routes(edit router)
  nights.add_work(edit router)
  router.health("/healthz", () => true)
}

fn sign_in(request: http.SignInRequest) -> auth.SignIn<Text> {
  members.identify_caller(request, database.members())
}

fn read_night_gap() -> NightGap {
  seconds = settings.int("NIGHT_SECONDS", 1) else 86_400
  NightGap.of(seconds) else fail settings.invalid("NIGHT_SECONDS", "it has to divide 86400")
}

// HOSTS lists the names that the server answers to, and DATA is the folder for its data.
fn main() {
  system.private_file_modes()  // so that this machine's other users can't read what it saves
  host = settings.host("HOST") else "127.0.0.1"
  port = settings.port("PORT") else 8080
  night_gap = read_night_gap()

  http_config = http.Config {
    max_body: 65_536,
    logged_params: ["id"],  // The log shows each write's :id, so it mustn't be a secret.
  }

  // Check the settings first, since opening the data may upgrade it, and that can't be undone.
  http_config.validate(host)
  with saved_state.Store = saved_state_disk.open(database),
      settings.Given = settings.give(night_gap) {
    // Up to four cores serve requests. They share what's provided above, and each has its own
    // copy of anything that's created inside this call.
    cores.each(config.core_count(port), _ => {
      http.serve(
        host,
        port,
        http_config,
        sign_in,
        http.coded_errors,
        add_routes,
        store: database.upkeep(),
      )
    })
  }
}
