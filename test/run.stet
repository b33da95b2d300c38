// Runs the built server on the largest check-ins that it takes, and kills it to see what it kept.
//
// This starts in an empty folder, with the program's path in PROGRAM and its address in URL.
import exec
import json { Json }
import settings
import web

data Login is Json { name: Text, password: Text }
data Session is Json { token: Text }
data NewService is Json { name: Text, description: Text }
data Issued is Json { key: Text }
data Use is Json { caller: Text, at: Moment }
data CheckIn is Json { paused: Bool, uses: List<Use> }
data Answer is Json { order: Text }
data Objection is Json { note: Text }
data Placed is Json { id: Text }
data Service is Json { status: Text, waiting_until: Moment? }
data Pattern is Json { cadence: Text }
data Caller is Json { days_used: Int, patterns: List<Pattern> }
data Callers is Json { callers: List<Caller> }

const most_uses = 2_000
const most_days = 1_000

// Starts the server, and waits until it says that it's ready.
fn start() -> exec.Child {
  program = settings.program("PROGRAM") else panic("PROGRAM isn't set")
  options = exec.Start {
    output: :pipe,
    error: :inherit,
    settings: [
      exec.EnvVar { name: "ADMIN_NAME", value: "sam" },
      exec.EnvVar { name: "ADMIN_PASSWORD", value: "a long password" },
    ],
    overrides: exec.any_environment(),
  }

  :started(server) = exec.start(program, options) else panic("the server didn't start")
  if Exec.stream(server, :output)?.next() is none { panic("the server didn't start") }
  server
}

// Each name is as long as one can be.
fn use_by(caller: Int, days_ago: Int) -> Use {
  Use { caller: caller.zero_pad(4) + "c".repeat(251), at: Clock.now() - 24h * days_ago }
}

fn check_in(agent: web.Client, take seen: List<Use>) {
  answer = agent.post_json<Answer>("/check-in", json.encode(CheckIn { paused: false, uses: seen }))
  if answer.order != "run" { panic("a service that's in use was switched off") }
}

fn main() {
  url = settings.url("URL") else panic("URL isn't set")
  var server = start(), sam = web.Client { site: web.site(url) }
  var agent = web.Client { site: web.site(url) }
  login = Login { name: "sam", password: "a long password" }
  sam.auth = web.bearer_from_secret(sam.post_json<Session>("/login", json.encode(login)).token, url)

  new = NewService { name: "fax", description: "d".repeat(4_000) }
  _ = sam.post_json<Service>("/services", json.encode(new))
  agent.auth =
    web.bearer_from_secret(sam.post_json<Issued>("/services/fax/agent-key", "\{}").key, url)

  // These fill a page of callers with all the days that are kept, and then add the most callers.
  for pair in 0..100 {
    check_in(agent, List.filled_by(most_uses, i => use_by(pair * 2 + i % 2, i / 2 + 1)))
  }

  check_in(agent, List.filled_by(most_uses, caller => use_by(caller, 0)))
  objection = Objection { note: "n".repeat(2_000) }
  _ = sam.post_json<Placed>("/services/fax/objections", json.encode(objection))

  // The last of these gives each of the most callers an expected use.
  _ = sam.post_json<Service>("/services", json.encode(NewService { ..new, name: "telex" }))
  agent.auth =
    web.bearer_from_secret(sam.post_json<Issued>("/services/telex/agent-key", "\{}").key, url)
  for days_ago in [91, 0] {
    check_in(agent, List.filled_by(most_uses, caller => use_by(caller, days_ago)))
  }

  _ = exec.stop(server, :kill, 0s)
  server = start()
  if sam.get_json<Service>("/services/fax").status != "held" { panic("the objection is lost") }
  if sam.get_json<Service>("/services/telex").waiting_until is none {
    panic("the expected uses are lost")
  }

  callers = sam.get_json<Callers>("/services/fax/callers?limit=200").callers
  if callers.count(caller => caller.days_used == most_days and caller.patterns.size == 7) != 200 {
    panic("some uses are lost")
  }

  if exec.stop(server, :term, 10s) is not :exited(0) { panic("the server didn't stop cleanly") }
}
