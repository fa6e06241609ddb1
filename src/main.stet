// The production sheet of a kimchi plant, as an HTTP service. NOTES.md lists what must always hold.

import cores
import settings
import system
import server/config
import server/http
import server/rules
import server/saved_state
import ./access
import ./batch_routes
import ./circles
import ./entry_routes
import ./flag_routes
import ./shortlists
import ./state { database }
import ./trace_routes
import ./work { max_tolerance, Tolerance }

fn add_routes(edit router: http.Router<Text>) {
  entry_routes.add_routes(edit router)
  batch_routes.add_routes(edit router)
  flag_routes.add_routes(edit router)
  trace_routes.add_routes(edit router)
  router.health("/healthz", () => true)
}

fn upgrade_sheet() {
  if database.state().has_all_suspects { return }
  database.change(rules.no_caller(), (state, tx) => {
    tx.allow_when_full()  // A full sheet can still be traced, so the server has to start.
    circles.note_all_suspects(edit state)
  })
}

// This only makes reads quicker, so a sheet that has no room for it still opens.
fn fill_shortlists(tolerance: Tolerance) {
  database.change(rules.no_caller(), (state, _) => shortlists.fill(edit state, tolerance)) catch e {
    Log.line("forward traces and /flags will be slower until the next start: {e}")
  }
}

fn main() {
  system.private_file_modes()  // so that this machine's other users can't read what it saves
  host = settings.host("HOST") else "127.0.0.1"
  port = settings.port("PORT") else 8080
  roster = access.read_roster()
  tolerance: Tolerance = settings.int("TOLERANCE", min: 0, max: max_tolerance) else 0
  http_config = http.Config { max_body: 1 << 20, logged_params: ["entry", "version"] }

  // Check the settings first, since opening the data may upgrade it, and that can't be undone.
  http_config.validate(host)
  with saved_state.Store = database.open(), settings.Given = settings.give(tolerance) {
    upgrade_sheet()
    fill_shortlists(tolerance)
    cores.each(config.core_count(port), _ => {
      http.serve(
        host,
        port,
        http_config,
        request => roster.sign_in(request),
        http.coded_errors,
        add_routes,
        store: database.upkeep(),
      )
    })
  }
}
