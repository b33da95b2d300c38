// Retires forgotten services through observation and progressively longer trial shutdowns.
//
// What must never happen (NOTES.md), and what stops it:
// - A service is paused despite an objection, a claim or a call. See the claims of
//   `colleagues.place` and `agents.answer_check_in`, and `State.respects_holds`.
// - Silence counts as evidence, or a trial is skipped. See progress.stet, which `State.rules` uses.
// - A trial passes without its likely dates. See coverage.stet and `State.plans_for_patterns`.
// - Two services with a caller in common are on trial together. See `State.keeps_trials_apart` and
//   `State.starts_trials_apart`.
// - A retirement has no evidence, or its evidence changes. See `State.rules`.
// - A service is switched off while a use is expected. See `State.awaits_expected_uses`.
// - An expected use is missed unwatched, or removed by just anyone. See the claims of
//   `expectations.settle` and `lifecycle.check_in`, and `State.rules`.
// - An interval is changed by just anyone, or its change affects a trial or a hold. See
//   `State.rules` and the claim in `inventory.change_interval`.
// - A trial goes on when it has lost too much time. See the claims of `agents.answer_check_in`.
// - Other calls hide a job, or a caller's name gets a check-in refused. These are only tested, on
//   drawn cases, in patterns.tests and agents.tests.

import cores
import settings
import system
import server/auth
import server/config
import server/http
import server/members
import server/saved_state
import ./accounts { successor_role }
import ./agents
import ./colleagues
import ./inventory
import ./retirements
import ./state { database }

fn add_routes(edit router: http.Router<Text>) {
  accounts.add_routes(edit router)
  agents.add_routes(edit router)
  colleagues.add_routes(edit router)
  inventory.add_routes(edit router)
  retirements.add_routes(edit router)
  router.health("/healthz", () => true)
}

fn sign_in(request: http.SignInRequest) -> auth.SignIn<Text> {
  members.identify_caller(request, database.members())
}

fn main() {
  system.private_file_modes()  // so that this machine's other users can't read what it saves
  host = settings.host("HOST") else "127.0.0.1"
  port = settings.port("PORT") else 8080
  http_config = http.Config {
    max_body: 65_536,
    staff_role: successor_role,
    logged_params: ["name", "id"],
  }

  // Check the settings first, since opening the data may upgrade it, and that can't be undone.
  http_config.validate(host)

  // One check-in may replace 124 expected uses for each of 2,000 callers with 255-byte names.
  options = saved_state.Options { max_change_bytes: 256 << 20 }
  with saved_state.Store = database.open(options) {
    members.add_admin_from_env("ADMIN_NAME", "ADMIN_PASSWORD", database, successor_role)
    retirements.save_missing_files()
    cores.each(config.core_count(port), _ => {
      http.serve(
        host,
        port,
        http_config,
        sign_in,
        http.coded_errors,
        add_routes,
        store: database.upkeep(),
      )
    })
  }
}
