// The filing calendar of one accounting office. NOTES.md lists the rules that must always hold, and
// README.md says what checks each of them.

import cores
import settings
import system
import server/auth
import server/config
import server/http
import server/members
import server/saved_state
import ./access { partner_role }
import ./routes/amendments
import ./routes/companies
import ./routes/extensions
import ./routes/filings
import ./routes/lists
import ./routes/periods
import ./routes/reports
import ./routes/staff
import ./state { database }
import ./today

fn add_routes(edit router: http.Router<Text>) {
  // Only the office's staff see or record anything.
  claim before http.Router.adds(_, route, _) {
    route.entry is :credential | :staff
      or route.text == "POST /login"
      or route.text == "GET /healthz"
  }

  staff.add_routes(edit router)
  reports.add_routes(edit router)
  companies.add_routes(edit router)
  periods.add_routes(edit router)
  filings.add_routes(edit router)
  amendments.add_routes(edit router)
  lists.add_routes(edit router)
  extensions.add_routes(edit router)
  router.health("/healthz", () => true)
}

fn sign_in(request: http.SignInRequest) -> auth.SignIn<Text> {
  members.identify_caller(request, database.members())
}

fn main() {
  system.private_file_modes()  // so that this machine's other users can't read what it saves
  host = settings.host("HOST") else "127.0.0.1"
  port = settings.port("PORT") else 8080
  office_zone = today.zone_from_settings()
  http_config = http.Config {
    max_body: 65_536,
    staff_role: partner_role,
    logged_params: ["code", "id"],
  }

  // Check the settings first, since opening the data may upgrade it, and that can't be undone.
  http_config.validate(host)
  with settings.Given = settings.give(office_zone), saved_state.Store = database.open() {
    members.add_admin_from_env("PARTNER_NAME", "PARTNER_PASSWORD", database, partner_role)
    cores.each(config.core_count(port), _ => {
      http.serve(
        host,
        port,
        http_config,
        sign_in,
        http.coded_errors,
        add_routes,
        store: database.upkeep(),
      )
    })
  }
}
