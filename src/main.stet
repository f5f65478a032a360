// A service where members follow passages of proposed law from version to version, and from bill
// to bill. NOTES.md lists the rules that must always hold, and README.md says what checks each.

import cores
import semaphore
import settings
import system
import server/auth
import server/config
import server/http
import server/members
import server/private_rows
import server/saved_state
import ./access
import ./accounts
import ./bills
import ./checking
import ./comments
import ./documents
import ./feed
import ./following
import ./state { admin_role, database, staff_role }

// A member's rows can only be read for that member. That takes this claim and those in access.stet.
claim never uses private_rows.read_as except [
  access.viewer_for,
  access.writer_for,
  access.worker_for,
]

fn add_routes(edit router: http.Router<Text>) {
  accounts.add_routes(edit router)
  bills.add_routes(edit router)
  comments.add_routes(edit router)
  following.add_routes(edit router)
  feed.add_routes(edit router)
  checking.add_worker(edit router)
  router.health("/healthz", () => true)
}

fn sign_in(request: http.SignInRequest) -> auth.SignIn<Text> {
  members.identify_caller(request, database.members())
}

fn main() {
  system.private_file_modes()  // so that this machine's other users can't read what it saves
  host = settings.host("HOST") else "127.0.0.1"
  port = settings.port("PORT") else 8080
  http_config = http.Config { max_body: 65_536, logged_params: ["id"], staff_role }

  // Check the settings first, since opening the data may upgrade it, and that can't be undone.
  http_config.validate(host)
  with saved_state.Store = database.open(),
      documents.Recent = documents.Shelf(),
      documents.Reading = semaphore.Semaphore(1) {
    members.add_admin_from_env("ADMIN_NAME", "ADMIN_PASSWORD", database, role: admin_role)
    cores.each(config.core_count(port), _ => {
      http.serve(
        host,
        port,
        http_config,
        sign_in,
        http.coded_errors,
        add_routes,
        store: database.upkeep(),
      )
    })
  }
}
