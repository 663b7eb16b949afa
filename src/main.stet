// A service that prices laser cutter jobs and charges them to members' monthly allowances.
// NOTES.md lists the rules that must always hold, and README.md says what checks each.

import cores
import semaphore
import settings
import system
import server/auth
import server/config
import server/http
import server/members
import server/private_rows
import server/saved_state
import ./access
import ./accounts
import ./allowances
import ./expiry
import ./faults
import ./jobs
import ./machine_keys
import ./machine_settings
import ./materials
import ./privacy
import ./quotes
import ./runs
import ./state { database }
import ./svg_jobs

// A saved job is read only through `access.read`, which has a claim about who may see it, and by
// the rules, which show nothing.
claim never uses private_rows.read_as except [access.read, state.State.rules]

fn add_routes(edit router: http.Router<Text>) {
  accounts.add_routes(edit router)
  allowances.add_routes(edit router)
  faults.add_routes(edit router)
  jobs.add_routes(edit router)
  machine_keys.add_routes(edit router)
  machine_settings.add_routes(edit router)
  materials.add_routes(edit router)
  quotes.add_routes(edit router)
  runs.add_routes(edit router)
  svg_jobs.add_routes(edit router)
  expiry.add_task(edit router)
  router.health("/healthz", () => true)
}

fn sign_in(request: http.SignInRequest) -> auth.SignIn<Text> {
  members.identify_caller(request, database.members())
}

pub fn main() {
  system.private_file_modes()  // so that this machine's other users can't read what it saves
  host = settings.host("HOST") else "127.0.0.1"
  port = settings.port("PORT") else 8080
  http_config = http.Config {
    max_body: 65_536,
    staff_role: access.steward_role,
    logged_params: ["id"],
  }

  // Check the settings first, since opening the data may upgrade it, and that can't be undone.
  http_config.validate(host)
  with saved_state.Store = database.open(), svg_jobs.Conversions = semaphore.Semaphore.new(1) {
    members.add_admin_from_env(
      "STEWARD_NAME",
      "STEWARD_PASSWORD",
      database,
      access.head_steward_role,
    )
    cores.each(config.core_count(port), _ => {
      http.serve(
        host,
        port,
        http_config,
        sign_in,
        http.coded_errors,
        add_routes,
        store: database.upkeep(),
      )
    })
  }
}
