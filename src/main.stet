// Retires forgotten services through observation and progressively longer trial shutdowns.
//
// What keeps each rule of NOTES.md. The files in rules/ check every change to the store, and the
// claims cover what the store can't see, such as a check-in's uses and its answer.
// 1. A hold keeps a service running. See rules/holds.stet, and the claims of `colleagues.place` and
//    `agents.answer_check_in`.
// 2. So does an expected use, and not just anyone removes it. See rules/expected_uses.stet, and the
//    claims of `lifecycle.check_in`.
// 3. Silence is no evidence. See rules/silence.stet, and the claims of `lifecycle.check_in` and
//    `expectations.settle`.
// 4. Related services, which the code calls rivals, are kept apart. See rules/rivals.stet, and the
//    claims of `agents.answer_check_in`.
// 5. A call in a switch-off holds the service, however late it's reported. See rules/calls.stet,
//    and the claims of `agents.answer_check_in`.
// 6. No trial or likely date is skipped, and a plan only moves up whole. See rules/trials.stet.
// 7. A trial that has lost too much time ends. See the claims of `agents.answer_check_in`.
// 8. Every retirement has its evidence, which never changes. See rules/evidence.stet, and the
//    claims of `retirements.download`.
// 9. Only the successor changes an interval, and nothing changes with it. See rules/intervals.stet,
//    and the claim in `inventory.change_interval`.
// 10. Other calls hide no job. This is only tested, on drawn logs, in patterns.tests.
// 11. No caller's name gets a check-in refused. This is only tested, in agents.tests.

import cores
import settings
import system
import server/auth
import server/config
import server/http
import server/members
import server/saved_state
import ./accounts { successor_role }
import ./agents
import ./colleagues
import ./earlier_releases
import ./inventory
import ./retirements
import ./state { database }

fn add_routes(edit router: http.Router<Text>) {
  accounts.add_routes(edit router)
  agents.add_routes(edit router)
  colleagues.add_routes(edit router)
  inventory.add_routes(edit router)
  retirements.add_routes(edit router)
  router.health("/healthz", () => true)
}

fn sign_in(request: http.SignInRequest) -> auth.SignIn<Text> {
  members.identify_caller(request, database.members())
}

fn main() {
  system.private_file_modes()  // so that this machine's other users can't read what it saves
  host = settings.host("HOST") else "127.0.0.1"
  port = settings.port("PORT") else 8080
  http_config = http.Config {
    max_body: 65_536,
    staff_role: successor_role,
    logged_params: ["name", "id"],
  }

  // Check the settings first, since opening the data may upgrade it, and that can't be undone.
  http_config.validate(host)

  // One check-in may replace 124 expected uses for each of 2,000 callers with 255-byte names.
  options = saved_state.Options { max_change_bytes: 256 << 20 }
  with saved_state.Store = database.open(options) {
    members.add_admin_from_env("ADMIN_NAME", "ADMIN_PASSWORD", database, successor_role)
    earlier_releases.save_missing_evidence()
    cores.each(config.core_count(port), _ => {
      http.serve(
        host,
        port,
        http_config,
        sign_in,
        http.coded_errors,
        add_routes,
        store: database.upkeep(),
      )
    })
  }
}
