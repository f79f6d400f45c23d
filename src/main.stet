// A picture library that keeps one copy of each file, and divides the storage bill among the
// magazines that hold it. NOTES.md lists the rules that must always hold.

import cores
import settings
import system
import server/attachments
import server/auth
import server/config
import server/http
import server/members
import server/saved_state
import ./accounts
import ./allowances
import ./catalog
import ./folders
import ./invoices
import ./preview
import ./state { administrator, database }
import ./statements
import ./tariffs
import ./titles
import ./trash

fn add_routes(edit router: http.Router<Text>) {
  accounts.add_routes(edit router)
  titles.add_routes(edit router)
  allowances.add_routes(edit router)
  folders.add_routes(edit router)
  trash.add_routes(edit router)
  catalog.add_routes(edit router)
  tariffs.add_routes(edit router)
  statements.add_routes(edit router)
  invoices.add_routes(edit router)
  preview.add_routes(edit router)
  router.health("/healthz", () => true)
}

fn sign_in(request: http.SignInRequest) -> auth.SignIn<Text> {
  members.identify_caller(request, database.members())
}

fn main() {
  system.private_file_modes()  // so that this machine's other users can't read what it saves
  host = settings.host("HOST") else "127.0.0.1"
  port = settings.port("PORT") else 8080
  http_config = http.Config {
    max_body: 65_536,
    staff_role: administrator,
    logged_params: ["title", "member", "month"],
  }

  // Check the settings first, since opening the data may upgrade it, and that can't be undone.
  http_config.validate(host)

  // Titles pay for the bytes that they store, so those have no quota.
  files = attachments.Options {
    max_bytes_per_owner: system.no_limit,
    max_files_per_owner: 5_000_000,
  }

  with saved_state.Store = database.open(saved_state.Options { files }) {
    members.add_admin_from_env("ADMIN_NAME", "ADMIN_PASSWORD", database, role: administrator)
    cores.each(config.core_count(port), _ => {
      http.serve(
        host,
        port,
        http_config,
        sign_in,
        http.coded_errors,
        add_routes,
        store: database.upkeep(),
      )
    })
  }
}
