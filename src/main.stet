// Evening Call to Base Camp: a cooperative mountain game, as an HTTP service. NOTES.md lists what
// must always hold, and README.md says what checks each of those rules.

import cores
import settings
import system
import server/account
import server/auth
import server/config
import server/http
import server/members
import server/saved_state
import ./accounts
import ./join_code
import ./journal
import ./lobby
import ./play
import ./privacy
import ./report
import ./state { Holds, database }

// Nobody signs up but by a request that has passed the check of its join code.
claim before account.sign_up_with_rules(_, _, _, _, _) inside accounts.join {
  join_code.JoinCode.check returned _
}

fn add_routes(edit router: http.Router<Text>) {
  accounts.add_routes(edit router)
  lobby.add_routes(edit router)
  play.add_routes(edit router)
  journal.add_routes(edit router)
  report.add_routes(edit router)
  router.background(() => state.run_due_work())
  router.health("/healthz", () => true)
}

fn sign_in(request: http.SignInRequest) -> auth.SignIn<Text> {
  members.identify_caller(request, database.members())
}

// HOSTS lists the names that the server answers to, DATA is the folder for its data, and JOIN_CODE
// is what it takes to sign up.
fn main() {
  system.private_file_modes()  // so that this machine's other users can't read what it saves
  host = settings.host("HOST") else "127.0.0.1"
  port = settings.port("PORT") else 8080

  http_config = http.Config {
    max_body: 65_536,
    logged_params: ["id"],  // The log shows each write's :id, so it mustn't be a secret.
  }

  // Check the settings first, since opening the data may upgrade it, and that can't be undone.
  http_config.validate(host)
  code = join_code.from_settings()
  with settings.Given = settings.give(code),
      saved_state.Store = database.open(),
      Holds = state.Last507() {
    // Up to four cores serve requests. They share what's provided above, and each has its own
    // copy of anything that's created inside this call.
    cores.each(config.core_count(port), _ => {
      http.serve(
        host,
        port,
        http_config,
        sign_in,
        http.coded_errors,
        add_routes,
        store: database.upkeep(),
      )
    })
  }
}
