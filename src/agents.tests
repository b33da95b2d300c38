import server/scenarios { Reply, kill, move_clock, start }
import ./dates { day_at, moment_at }
import ./first_release { with_old_callers, with_old_retirement }
import ./fleet { Fleet }
import ./rhythm { Rhythm }
import ./scene { Agent, Seen, sign_up, start_agent, status_of, successor, with_server }
import ./usage { Usage }

with scenarios

test "an agent's key only checks in, and only the latest key works" {
  with_server(() => {
    (sam, ann) = (successor(), sign_up("ann"))
    first = start_agent(sam, "fax")
    expect ann.post("/services/fax/agent-key", "").status() == 403
    expect sam.post("/services/telex/agent-key", "").status() == 404
    expect sam.post("/check-in", "\{}").status() == 401
    expect first.client.get("/services").status() == 401

    var second = scene.issue_key(sam, "fax")
    expect first.client.post("/check-in", "\{}").status() == 401
    expect second.check_in().status() == 200
  })
}

test "silence is shown, and isn't counted as watched" {
  with_server(() => {
    sam = successor()
    var agent = start_agent(sam, "fax")
    _ = agent.check_in_after(1h)
    expect sam.get("/services/fax").json_at("agent_is_silent") == "false"

    move_clock(4h)
    expect sam.get("/services").json_at("services.0.agent_is_silent") == "true"
    _ = agent.check_in()
    _ = agent.check_in_after(1h)
    expect sam.get("/services/fax").int_at("watched_seconds") / 60 == 120
    expect sam.get("/services/fax/history").text_at("history.0.event.type") == "agent_was_silent"
  })
}

test "uses are kept by caller, however the name is spelled and however often they're sent" {
  with_server(() => {
    sam = successor()
    var agent = start_agent(sam, "fax")
    for _ in 0..2 {
      _ = agent.report([
        Seen { caller: " Billing", at: "2027-02-03T10:00:00Z" },
        Seen { caller: "billing", at: "2027-02-01T23:30:00-01:00" },
        Seen { caller: none, at: "2027-01-01T00:00:00Z" },
      ])
    }

    callers = sam.get("/services/fax/callers")
    expect callers.int_at("callers.size") == 2
    expect callers.text_at("callers.1.caller") == "billing"
    expect callers.text_at("callers.1.first_use") == "2027-02-02T00:30:00.000Z"
    expect callers.text_at("callers.1.last_use") == "2027-02-03T10:00:00.000Z"
    expect callers.int_at("callers.1.days_used") == 2
  })
}

test "a use restarts the quiet time, even if the agent's clock is far ahead" {
  with_server(() => {
    sam = successor()
    var agent = start_agent(sam, "fax")
    _ = agent.check_in_after(1h)
    expect sam.get("/services/fax").int_at("quiet_seconds") / 60 == 60

    reply = agent.report([Seen { caller: "billing", at: "9999-12-31T00:00:00Z" }])
    expect sam.get("/services/fax").int_at("quiet_seconds") == 0
    last_use = sam.get("/services/fax/callers").text_at("callers.0.last_use")
    expect last_use == reply.text_at("checked_in_at")
  })
}

test "a check-in has to list its uses, with times that make sense" {
  with_server(() => {
    var agent = start_agent(successor(), "fax")
    expect agent.client.post("/check-in", `{"paused":false}`).status() == 400
    expect agent.client.post("/check-in", `{"uses":[]}`).status() == 400
    expect agent.report([Seen { caller: "billing", at: "yesterday" }]).status() == 400
  })
}

test "a use with a very long name, or from a clock that was reset, restores a service" {
  use = each(
    Seen { caller: "x".repeat(256), at: "2027-03-01T08:00:00Z" },
    Seen { caller: "billing", at: "1970-01-01T00:00:05+01:00" },
  )

  with_old_retirement(() => {
    var agent = scene.issue_key(successor(), "telegraph")
    expect agent.check_in().text_at("order") == "retire"
    reply = agent.report([use])
    expect reply.status() == 200 and reply.text_at("order") == "run"
  })
}

// A name is written into the JSON as it's given, so it needn't be valid.
fn use_json(name: [u8], at: Str = "2027-03-01T08:00:00Z") -> List<u8> {
  concat([`{"caller":"`, name, `","at":"`, at, `"}`])
}

fn check_in_json(seen: [List<u8>]) -> List<u8> {
  concat([`{"paused":true,"uses":[`, seen.join(","), "]}"])
}

fn post_check_in(agent: Agent, body: [u8]) -> Reply {
  agent.client.call_with_bytes("POST", "/check-in", body)
}

fn callers_of(name: Str) -> List<Text> {
  listed = successor().get("/services/{name}/callers?limit=200")
  List.filled_by(listed.int_at("callers.size"), i => listed.text_at("callers.{i}.caller"))
}

test "a check-in may have 1 MiB, and a byte more records nothing" {
  with_server(() => {
    agent = start_agent(successor(), "fax")
    var body = check_in_json([use_json("payroll")])
    body.grow_to(1_048_576, ' ')
    expect post_check_in(agent, concat([body, " "])).status() == 413
    expect callers_of("fax").is_empty()
    expect post_check_in(agent, body).status() == 200
    expect callers_of("fax") == ["payroll"]
  })
}

test "a name that was cut inside a character doesn't keep a retired service off" {
  with_old_retirement(() => {
    sam = successor()
    var agent = scene.issue_key(sam, "telegraph")
    expect agent.check_in().text_at("order") == "retire"
    cut = "é".repeat(128).bytes[..255]
    reply = post_check_in(agent, check_in_json([use_json("payroll"), use_json(cut)]))
    expect reply.status() == 200 and reply.text_at("order") == "run"
    expect status_of(sam, "telegraph") == "held"
    expect callers_of("telegraph") == ["payroll", "é".repeat(127)]
  })
}

test "a stray byte and half a surrogate pair are both read as U+FFFD" {
  with_server(() => {
    agent = start_agent(successor(), "fax")
    seen = [use_json(concat(["M", [0xfc], "ller"])), use_json(`M\udcfcller`)]
    expect post_check_in(agent, check_in_json(seen)).status() == 200
    expect callers_of("fax") == ["m\u{fffd}ller"]
  })
}

// Part of a name, as an agent may write it in a JSON string.
type Piece = byte(u8) | letter(Char) | high_half(u8) | low_half(u8) | cut_letter(Char)

fn Piece.written(self) -> List<u8> {
  match self {
    :byte(byte) if byte >= 0x80 => [byte]
    :byte(byte) => copy "\\u{Int(byte).hex(4)}".bytes
    :letter(letter) => copy json.quote("{letter}").trim_prefix(`"`).trim_suffix(`"`).bytes
    :high_half(n) => copy "\\u{(0xd800 + 4 * Int(n)).hex(4)}".bytes
    :low_half(n) => copy "\\u{(0xdc00 + 4 * Int(n)).hex(4)}".bytes
    :cut_letter(letter) => copy "{letter}".bytes[..letter.utf8_size() - 1]
  }
}

fn name_from(pieces: [Piece]) -> Text {
  written = pieces.filter(piece => not piece.written().is_empty())
  var bytes = List<u8>(), rest = written[..]
  while not rest.is_empty() {
    if rest is [:high_half(high), :low_half(low), ..] {
      letter = Char.of(0x10000 + 4_096 * u32(high) + 4 * u32(low)) else panic("it's a pair")
      bytes.extend("{letter}")
      rest = rest[2..]
      continue
    }

    match rest[0] {
      :byte(byte) => bytes.push(byte)
      :letter(letter) => bytes.extend("{letter}")
      :high_half(_) | :low_half(_) => bytes.extend("\u{fffd}")
      :cut_letter(_) => bytes.extend(rest[0].written())
    }

    rest = rest[1..]
  }

  bytes.utf8_lossy()
}

type PageOfNames = List<List<Piece>> where it.size <= 200

fn expect_recorded(names: PageOfNames) {
  with_server(() => {
    agent = start_agent(successor(), "fax")
    seen = names.map(name => use_json(concat(["a", name.flat_map(piece => piece.written())])))
    expect post_check_in(agent, check_in_json(seen)).status() == 200
    expect Set.of(callers_of("fax"))
      == Set.of(names.map(name => copy unicode.name_key("a" + name_from(name)).first_bytes(255)))
  })
}

test "no bytes or escapes in a name get a check-in refused" (names: PageOfNames) {
  set_time_limit(120s)
  expect_recorded(names)
}

// Cutting a one-byte letter leaves nothing.
test "two halves are one character, unless something comes between them" {
  expect_recorded([[:high_half(0), :cut_letter(each('a', 'é')), :low_half(0)]])
}

test "whatever else is wrong with a check-in gets it refused, with a broken name or without" {
  with_server(() => {
    agent = start_agent(successor(), "fax")
    at = `"at":"2027-03-01T08:00:00Z"`
    for name in [concat(["a"]), concat([[0xfc]]), concat([`\udcfc`])] {
      (good, uses) = (use_json(name), concat([`"uses":[`, use_json(name), "]"]))
      bodies = [
        concat(["\u{feff}", check_in_json([good])]),
        concat([check_in_json([good]), "// a comment"]),
        concat(["\{", uses, "}"]),
        concat(["\{", uses, `,"paused":true,}`]),
        concat(["\{", uses, `,"paused":true,"paused":true}`]),
        concat(["\{", uses, `,"paused":true,"since":NaN}`]),
        concat(["\{", uses, `,"paused":true,"`, name, `":1}`]),
        concat(["\{", uses, `,"paused":true,"since":"2027-03-01T08:00:00Z`, name, `"}`]),
        concat(["\{", uses, `,"paused":true}`, name]),
        check_in_json([good, use_json("billing", at: "2027-03-01T08:00:00")]),
        check_in_json([good, concat([`{"caller":"billing","at":1803888000}`])]),
        check_in_json([good, concat(["\{", at, `,"caller":7}`])]),
        check_in_json(List.filled(2_001, good)),
      ]

      for body in bodies { expect post_check_in(agent, body).status() == 400 }
    }

    expect callers_of("fax").is_empty()
  })
}

test "a time with no zone is refused, and the use beside it isn't recorded" {
  with_server(() => {
    agent = start_agent(successor(), "fax")
    seen = [use_json("payroll"), use_json("billing", at: "2027-01-07T08:00:00")]
    expect post_check_in(agent, check_in_json(seen)).status() == 400
    expect callers_of("fax").is_empty()
  })
}

// Any time that RFC 3339 can write, from the year 1 to the end of 9999.
type WrittenSeconds = Int where -62_135_596_800 <= it <= 253_402_300_799

// An agent doesn't choose who calls or what its clock says, and sends a refused use again for good.
test "no caller's name and no time keeps a use from being recorded" (
  name: Text?,
  repeats: u8,
  seconds: WrittenSeconds,
) {
  var fleet = Fleet.nearly_observed(["fax"])
  caller = name.map(part => part.repeat(repeats))
  seen: List<Seen> = [Seen { caller, at: "{Moment.from_seconds(seconds)}" }]
  sent = json.decode_strict<CheckIn>(json.object().put("paused", true).put("uses", seen).finish())
  expect answer_check_in(edit fleet.state, "fax", sent, fleet.now).order == :run

  [((_, kept), usage)] = fleet.state.callers.all().to_list() else panic("one use is recorded")
  expect kept.size <= 255 and unicode.name_key(caller else "").starts_with(kept)
  expect Moment.epoch() <= usage.last <= fleet.now
}

test "old logs that an agent sends show a pattern at once" {
  with_server(() => {
    sam = successor()
    var agent = start_agent(sam, "fax")
    dates: List<Text> = ["2027-01-31", "2026-12-31", "2027-02-28"]
    _ = agent.report(dates.map(date => Seen { caller: "payroll", at: "{date}T22:00:00Z" }))
    expect sam.get("/services/fax/callers").json_at("callers.0.patterns")
      == `[{"cadence":"monthly","when":"the last day of each month","times_seen":3,"last_seen":"2027-02-28"}]`
  })
}

// One after another, each monthly and quarterly job runs just often enough to show.
fn usage_with_every_pattern() -> Usage {
  var usage = Usage { first: Moment.epoch(), last: Moment.epoch() }, day = day_at("1970-01-01")
  for wanted in 1..=31 {
    jobs: List<Rhythm> = [
      :monthly(wanted),
      :quarterly(1, wanted),
      :quarterly(2, wanted),
      :quarterly(3, wanted),
    ]
    for job in jobs {
      for _ in 0..if job is :monthly(_) { 3 } else { 2 } {
        day = job.next(day + 20)
        usage.add(Moment.epoch() + 24h * day)
      }
    }
  }

  usage
}

test "one check-in can give the most callers, with the longest names, an entry for every pattern" {
  set_time_limit(5m)
  usage = usage_with_every_pattern()
  expect usage.summary("").patterns.size >= 123
  names = List.filled_by(2_000, i => i.zero_pad(4) + "c".repeat(251))
  with_old_callers(names.map(name => (name, usage)), () => {
    sam = successor()
    var agent = scene.issue_key(sam, "telegraph")
    expect sam.get("/services/telegraph/expected-uses").int_at("expected_uses.size") == 0
    seen = names.map(caller => Seen { caller, at: "2027-03-01T08:00:00Z" })
    expect agent.report(seen).status() == 200
    expect sam.get("/services/telegraph/expected-uses?limit=200").int_at("expected_uses.size")
      == 200

    move_clock(24h * 100)  // Now every one of them has to be replaced.
    expect agent.report(seen).status() == 200
  })
}

test "a pattern's expected use outlasts a restart, and only the successor removes it" {
  with_server(() => {
    (sam, ann, path) = (successor(), sign_up("ann"), "/services/fax/expected-uses")
    var agent = start_agent(sam, "fax")
    months: List<Text> = ["2026-12", "2027-01", "2027-02"]
    _ = agent.report(months.map(month => Seen { caller: "payroll", at: "{month}-25T21:00:00Z" }))
    kill()
    start([])
    expect ann.get("/services/fax").text_at("waiting_until") == "2027-04-02T00:00:00.000Z"
    expect ann.get(path).json_at("expected_uses")
      == `[{"id":"pattern-1","date":"2027-03-25","caller":"payroll","when":"day 25 of each month"}]`

    expect ann.delete("{path}/pattern-1").status() == 403
    expect sam.delete("{path}/pattern-1").status() == 204
    _ = agent.report([Seen { caller: "payroll", at: "2026-12-25T21:00:00Z" }])
    expect ann.get(path).text_at("expected_uses.0.date") == "2027-03-25"
    expect sam.delete("{path}/pattern-1").status() == 404
  })
}

test "a trial goes on through a change of interval, and its next pause is for three of the new" {
  var fleet = Fleet.just_registered(["fax"])
  fleet.run_to("2027-04-14 00:00")
  :on_trial(trial) = fleet.state.service("fax").phase else panic("it's on trial")
  expect trial.plan.stage == :two_days and trial.plan.starts == moment_at("2027-04-13T15:00:00Z")

  fleet.now += 1h
  fleet.change_interval("fax", 600)
  expect fleet.state.service("fax").phase == :on_trial(trial)

  fleet.now += 2h
  sent = CheckIn { since: fleet.now - 3h, paused: true, uses: [] }
  answer = answer_check_in(edit fleet.state, "fax", sent, fleet.now)
  expect answer.order == :pause and answer.resume_after_seconds == 1_800

  fleet.pace = 10m
  fleet.run_until("fax", "scheduled")
  expect fleet.now == moment_at("2027-04-15T18:00:00Z")
  expect fleet.state.service("fax").phase.plan()?.stage == :one_week
}
