// A service that turns surveyors' coded points into breaklines and contours. NOTES.md lists the
// rules that must always hold, and README.md says what checks each of them.

import cores
import settings
import system
import server/attachments
import server/auth
import server/config
import server/http
import server/members
import server/saved_state
import server/saved_state_disk
import server/store
import server/work_queue
import ./accounts
import ./crew
import ./days
import ./job_codes
import ./jobs
import ./regeneration { Regenerations }
import ./results
import ./state { database }

// A job's days can be more than fits in memory, so they're never read in the background with no
// limit.
claim before store.read_state(_, _) inside regeneration.within_limits { true }

fn add_routes(edit router: http.Router<Text>) {
  accounts.add_routes(edit router)
  jobs.add_routes(edit router)
  job_codes.add_routes(edit router)
  crew.add_routes(edit router)
  days.add_routes(edit router)
  results.add_routes(edit router)
  regeneration.add_workers(edit router)
  router.health("/healthz", () => true)
}

fn sign_in(request: http.SignInRequest) -> auth.SignIn<Text> {
  members.identify_caller(request, database.members())
}

// HOSTS lists the names that the server answers to, and DATA is the folder for its data.
fn main() {
  system.private_file_modes()  // so that this machine's other users can't read what it saves
  host = settings.host("HOST") else "127.0.0.1"
  port = settings.port("PORT") else 8080

  // Each owner's point files and results count against these.
  quota = attachments.Options {
    max_bytes_per_owner: settings.size("QUOTA", :binary, min: 1, max: 1 << 50, unit: 1)
      else (1 << 30),
    max_files_per_owner: settings.int("MAX_FILES", min: 1) else 100_000,
  }

  options = saved_state.Options { files: quota }

  http_config = http.Config {
    max_body: 65_536,
    logged_params: ["id"],  // The log shows each write's :id, so it mustn't be a secret.
  }

  // Check the settings first, since opening the data may upgrade it, and that can't be undone.
  http_config.validate(host)
  with saved_state.Store = saved_state_disk.open(database, options),
      Regenerations = work_queue.new(regeneration.queue_capacity) {
    cores.each(config.core_count(port), _ => {
      http.serve(
        host,
        port,
        http_config,
        sign_in,
        http.coded_errors,
        add_routes,
        store: database.upkeep(),
      )
    })
  }
}
