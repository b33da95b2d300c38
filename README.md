# Forgotten Server Switch Off
When an engineer leaves, they often leave behind small services whose purpose nobody remembers. This
HTTP server finds out which of those can be switched off for good. It watches each service until it has
gone quiet, and then has it switched off four times, for longer each time. If anyone turns out to need
the service, it's switched on again. If nobody does, it's retired, with a file of evidence.

Three kinds of user talk to it:
- The **successor** is the person who has inherited the services. They register each one, and they get
  the evidence.
- An **agent** is a small program that runs beside one service. It *checks in* regularly to report who
  has called the service, and the answer tells it whether to run, pause or retire the service. You have
  to supply the agents, and "What an agent does" says how.
- A **colleague** is anyone else with an account. They can see every service, and can keep one running
  by objecting, by claiming it as theirs, or by giving a date when they expect it to be used.

## Trying it
Build the server, and start it with a name and a password for the successor's account.

    stet build
    ADMIN_NAME=sam ADMIN_PASSWORD='a long password' tmp/main

It listens on `HOST` and `PORT` (127.0.0.1:8080), and keeps its data in `DATA` (data/). While that's
still empty, run this in Bash, in another terminal. It plays all three users.

```bash
api() { curl -s "127.0.0.1:8080$2" -H "Authorization: Bearer $1" "${@:3}"; echo; }
field() { sed "s/.*\"$1\":\"\([^\"]*\)\".*/\1/"; }

# Sam, the successor, registers a service called fax, and gets a key for its agent.
sam=$(curl -s 127.0.0.1:8080/login --json '{"name":"sam","password":"a long password"}' | field token)
api $sam /services --json '{"name":"fax","description":"Port 4559 on the old box"}' | field status
agent=$(api $sam /services/fax/agent-key -X POST | field key)

# The agent checks in and gets its order. It sends old logs too, so a pattern shows at once.
api $agent /check-in --json '{"paused":false,"uses":[
  {"caller":"payroll","at":"2026-10-31T22:00:00Z"},
  {"caller":"payroll","at":"2026-11-30T22:00:00Z"},
  {"caller":"payroll","at":"2026-12-31T22:00:00Z"}]}' | field order
api $sam /services/fax/callers | field when

# Ann, a colleague, joins. She expects a use on January 31 of next year, and she also objects.
ann=$(curl -s 127.0.0.1:8080/join --json '{"name":"ann","password":"another password"}' | field token)
audit="$(($(date -u +%Y) + 1))-01-31"
api $ann /services/fax/expected-uses --json '{"date":"'$audit'","note":"Audit"}' | field note
api $ann /services/fax/objections --json '{"note":"Payroll faxes the bank with it"}' | field kind
api $sam /services/fax | field status
```

It prints one field from each of six answers. Leave out a `| field …` to see the whole of one.

```text
observing
run
the last day of each month
Audit
objection
held
```

Fax now keeps running until Ann's objection is lifted, and the expected uses have come or been missed. A
service that nobody calls is retired some five to eight months after its agent first checks in. It's
then listed in `GET /retirements`, with the path of its evidence.

## How a service is retired
A *trial* is a shutdown that tests whether anyone misses a service. Trials begin once its agent has
watched it for 92 days, the last 14 of them with no use, and no expected use is open. Each is announced
at least two days ahead, in the service's `trial`, and is placed around the *likely dates* on which a
call would come. All dates are in UTC.

| Trial | Where it's placed |
|-|-|
| 1 hour | As soon as possible |
| 2 days | Around the strongest weekly pattern, if there is one |
| 7 days | Around the strongest monthly pattern, or else a month's end |
| 35 days or more | Over a quarter's turn, every pattern, and the quarterly return of recent one-off uses |

Only time that the agent watched with the service paused counts. A trial runs up to 12 hours over to
make up the rest. It ends, and is planned again, at any check-in by which more than 12 hours since its
planned start haven't counted, unless it passes at that one. It's also planned again if any part of a
likely date was missed. Retirement follows the last trial, and needs no approval.

Any use starts the trials over. An objection or a claim also places a *hold*, which keeps the service
running until the hold is lifted, and restores a retired one. A use places a hold too, if it's reported
during a *switch-off*, or is dated within one, however late it's reported. A switch-off lasts from the
check-in that's answered `pause` or `retire` to the one that reports the service running and is
answered `run`, both included.

Services are *related* if they have a known caller in common, or one calls the other. The history and
the code call them *rivals*. Their trials are kept apart. A service in a switch-off is *stuck* if it says
`paused` though its last answer was `run`, until it reports running or is told to switch off again.
Meanwhile, a related service on trial is told to run at its next check-in, and that trial is planned
again.

When a related service gives up time that it had reserved, a `scheduled` service that could now start
sooner gets the earliest plan for the same stage, at its next check-in. That plan has two days' notice
and its likely dates like any other, and displaces nobody's. A trial under way never moves.

## Patterns
The server looks for jobs that call a service every week, month or quarter. It takes each caller's days
of use by themselves, and applies these rules.
- **Weekly jobs.** Four calls a week apart give a weekly pattern. The calls that it explains are left out
  of every other rule but that for bursts, and calls on consecutive days then count as one, on the first.
- **Steady jobs.** Whatever other calls there are, calls on the same day of the month, three months
  running, give that monthly pattern. Two on the same day, three months apart, give that quarterly
  pattern, unless both are in such monthly runs.
- **Drifting jobs.** A job such as "the second Tuesday" is found by the gaps between its calls. That
  takes three calls for a monthly pattern, and two for a quarterly one.
- **Quarterly bursts.** A caller's first call starts a *burst*, as does one that comes 45 days or more
  after its last. Two bursts running that start 84 to 98 days apart give a quarterly pattern that's
  fitted to those starts, beside any weekly patterns.
- **Irregular runs.** A steady monthly job may skip a month, or run early or late. Such a run counts as
  that job's, unless it's off the job's day and another pattern explains it.

A call that no pattern explains is a *one-off use*. A day that a month doesn't have falls on its last, so
the ends of two short months may show as "day 30" or as "the last day". A spare pattern is better than a
lost one, so a job may show as several, and a chance pair of calls as a quarterly one.

## Expected uses
An *expected use* is a date when a call is expected. Its *window* is that date and seven days on either
side. While one is open, the service is `observing` or `held`, and its `waiting_until` is the end of the
latest window. Holds don't affect expected uses.
- **From patterns.** Each use that's reported, however old, replaces its caller's entries with one for
  each of its monthly and quarterly patterns, on the first date whose window has yet to begin.
- **From colleagues.** Adding a date cancels any trial. The service keeps its quiet time, and later
  starts at the first trial. A use by anyone that's dated within the window closes the entry, and places
  a hold, unless a use's hold is open already.

The first check-in at or after a window's end settles its entry. If the agent watched all of the date,
and left at most 12 hours of the window unwatched, the entry closes as missed. Time before a colleague
added it is ignored. Otherwise a pattern's entry moves to its next date, and a colleague's stays open
with `"unwatched": true`, for a person to remove. The history has `expected_use_added`, `_removed`,
`_came`, `_missed` and `_unwatched`.

## Routes
Logging in or joining gives a token, and an agent has its key. Send either as `Authorization: Bearer …`.
The successor can do whatever a colleague can.

| Route | Who | What |
|-|-|-|
| `POST /join`, `/login`, `/logout` | Anyone | Accounts, by `name` and `password` |
| `POST /services` | Successor | `name`, and optionally `description` and `check_in_seconds` (1 to 3600, default 60) |
| `PATCH /services/:name` | Successor | Just `check_in_seconds` (1 to 3600), in any status. Answers with the service |
| `POST /services/:name/agent-key` | Successor | A new key for its agent, which ends the old one |
| `POST /check-in` | Agent | See "What an agent does" |
| `GET /services`, `/services/:name` | Colleague | `status` is `observing`, `scheduled`, `on_trial`, `held` or `retired` |
| `GET /services/:name/callers`, `/holds`, `/history` | Colleague | Callers with their patterns, open holds, and events |
| `POST /services/:name/objections`, `/claims` | Colleague | Places a hold. Send `{}`, or a `note` |
| `DELETE /services/:name/holds/:id` | Whoever placed it, or the successor | Lifts it |
| `POST /services/:name/expected-uses` | Colleague | `date`, 1 to 400 days after today, and optionally `note`. A retired service gives 409 |
| `GET /services/:name/expected-uses` | Colleague | The open ones: `id` and `date`, with `caller` and `when`, or `by` and `note` |
| `DELETE /services/:name/expected-uses/:id` | Whoever added it, or the successor | Removes it |
| `GET /retirements` | Colleague | Each retirement, with the path of its evidence |
| `GET /services/:name/evidence/:number` | Colleague | The file of evidence, as text |
| `GET /healthz` | Anyone | 200 while the server is up |

Lists take `?limit=` (up to 200), and `?from=` with the last page's `next`.

## What an agent does
An agent posts these three fields to `/check-in` at its service's *interval*, which is `check_in_seconds`.
It's *silent* once three intervals pass without a check-in.
- `uses`: up to 2,000 uses, including attempts on a paused service, but not health checks. Each has
  `at`, with its time zone, and `caller` if it's known. One for each caller and day is enough. Any call
  to a paused service is taken to show that it's needed, so send such a call even if its caller has
  another use that day. A name's first 255 bytes are enough. Invalid UTF-8 in a name, or half a
  surrogate pair, is read as U+FFFD.
- `paused`: whether the service is switched off now.
- `since`: the `checked_in_at` of its last answer, which vouches that it has missed nothing since. It
  leaves this out after a restart, or whenever it may have missed a use.

Send the uses until you get a 200. A 400 records nothing, not even the good uses, so the agent must
correct the check-in before resending it. One of over 1 MiB gets a 413, so then send fewer at once.

The answer's `order` is `run`, `pause` or `retire`. A pause has `resume_after_seconds`, and the agent
has to resume the service by itself if it gets no further answer by then. After `retire` the service
stays off, and it can be restored for as long as the agent goes on checking in.

The answer also has `check_in_seconds`, which the successor may have changed. From a change until that
answer, the agent may keep to the new interval or the one that it was last told, whichever is longer.
After it, only the new one applies. An agent that's already silent at the change stays silent until it
checks in, and that gap doesn't count. A change adds `interval_changed` to the history, with `by`,
`from_seconds` and `to_seconds`, and leaves the agent's key and the rest of the service as they were.

**If an agent is gone** and its service was switched off for a trial, related services wait until it's
reported running. The successor makes sure that it is running, issues a new key, and checks in by hand
with `{"paused":false,"uses":[]}`. Until the trial has lost more than 12 hours, that may still be
answered `pause`, which frees nothing. If so, leave it running, and check in again over 12 hours later.

## Limits
**A job is protected only once its pattern shows or a colleague adds its date.** Until then its service
may be switched off or retired, and then its next call fails and restores it. These jobs can still be
missed:
- The 92 watched days are only added up, so a quarterly job that runs while the agent is silent goes
  unseen.
- Yearly and half-yearly jobs aren't recognized, even if old logs show them. One that runs every four
  weeks is taken for a monthly one, and soon leaves its dates.
- A job's call isn't seen if a weekly pattern of its caller explains it, so a caller that calls daily
  shows no other job. Nor is it if the caller called the day before, and the job may then show early.
- A quarterly job on the day of its caller's monthly one shows only as that monthly job.
- A quarterly job that runs for weeks may show only as weekly, unless its caller makes no call for 45
  days before each run.
- A job that drifts may be hidden, or given the wrong day, by its caller's other calls.
- An expected use can close as missed while its caller is itself switched off.

**Retirement can be slow.**
- The last trial always takes in a quarter's turn, so related services are retired at about one a
  quarter. With 24 of them, the first retirement takes two years longer than with two.
- A "recent" one-off use is one within 92 days of that caller's last use, however long ago that was. So
  a single call from years ago can stretch the last trial.
- An agent that restarts daily never gets its service through the 7-day trial.

**Two things that it shows aren't exact.**
- Up to three hours from before a hold was lifted can count as quiet time.
- In `/retirements`, `restored` only says that the retirement has ended. It doesn't show that an agent
  has switched the service on.

**Take care in running it.**
- Anyone who can reach the server may join as a colleague, so keep it on an internal network.
- A new `ADMIN_PASSWORD` is ignored for an existing account.
- An earlier release may be unable to open the data once this one has used it, so back it up before
  upgrading.

**Sizes are limited.**
- A service's name is 1 to 100 of a-z, 0-9, - and _. A description has up to 4,000 bytes, and a note 2,000.
- A check-in has up to 2,000 uses and 1 MiB, and a caller's name is cut to 255 bytes.
- A service keeps 2,000 callers by name, and the latest 1,000 days of use for each.
- A member may add 1,000 holds and expected uses a day, in all.
- A file of evidence has the latest 8 MiB of the history, which is some 80,000 ordinary events. It says
  how many it leaves out, and those stay in `/history`.

## What is proved, and what is only tested
The numbers are those of the rules in NOTES.md. `stet prove --thorough` checks the proofs, and
`stet test --thorough --scripts` runs the tests.

### Proved
1. An objection or a claim that's accepted is stored as that colleague's hold, and the change that
   stores it refuses only an unknown service. While there's a hold, the agent is answered `run`. Nobody
   but its owner or the successor can lift it.
2. A service with an open expected use is answered `run`. A colleague's entry keeps its date and its
   owner. Nobody else but the successor can remove it, and a check-in only closes it for a use within
   its window, or as missed.
3. Time only counts between two check-ins that are at most three intervals apart, and only if `since`
   vouches for it. All other time is recorded as a silence. An expected use is only missed once its
   window is over, and only if no part of its date is in a silence.
4. A reported caller is recorded, up to 2,000, and never forgotten. Two services that share a named
   one are never both on trial. Neither starts a trial while the other has yet to be reported running
   after a switch-off, unless that one is retired. Neither is answered `pause` while the other is stuck,
   and a service is marked as stuck just when its check-ins show that it is.
5. A check-in that reports a use is answered `run`, and starts the quiet time and the trials over. Each
   switch-off stays on record, and a use that's reported during one, or dated within one, leaves the
   service held.
6. A service is retired only after 92 watched days, 14 quiet ones, and all four trials in order. Each
   was reported paused for at least its length, and for all of each likely date in its plan. The 7-day
   trial has such a date, and the last has a quarter's turn and a date for every pattern that was found.
   Every plan gives two days' notice. One that's moved before it's due is for the same trial, no later
   and no shorter.
7. After any check-in that leaves a service on trial, that trial has lost at most 12 hours.
8. The change that retires a service saves a file of evidence, and at most 8 MiB of history is picked for
   it. Neither that file nor the history is ever rewritten, and a download's text is the saved file.
9. Nobody but the successor can change an interval. The service gets the one that was sent, and the
   agent's next answer gives it. Until then the agent is allowed at most the longer of that and the one
   that it knows. The change never ends a silence, and every service keeps its status, plan, times,
   holds and expected uses.

### Only tested
- **That things do happen.** A server that never retired anything would pass the proofs. Tests show
  that an unused service is retired, that a plan moves up to the earliest free time, that a trial which
  stops is planned again, and that people can do what they're allowed to.
- **Finding patterns (rule 10).** Recording the days of use, finding patterns in them and working out
  their dates are tested, on drawn logs and against the calendar. So are the dates that the shorter
  trials aim at, and the return of one-off uses. Rules 2 and 6 don't protect a job that isn't found.
- **Keeping expected uses.** Tests show that patterns and colleagues get their entries on the right
  dates, that each entry is closed, moved or left open as it should be, and that at most 12 hours of a
  missed window were unwatched.
- **Keeping apart two services of which one calls the other.** The proofs only cover a shared caller.
- **Reading a check-in (rule 11).** Names of any length, bytes and escapes are tested. So are a wrong
  clock, a repeated `idempotency-key`, and refusing a check-in with any other fault.
- **What people are shown.** That covers the lists, the `trial` that gives colleagues their notice, the
  history's events, a hold's note, what a file of evidence says, and that it's small enough to save.
- **Data from earlier releases.** The proofs show that each change keeps the rules, and say nothing of
  what was saved before, such as the dates in an old plan or the start of an old switch-off.
- **The server library.** It routes a request, signs its sender in, reads and writes the JSON and saves
  the change, and the proofs take it and the machine's clock on trust. So roles, overlapping requests
  and surviving crashes are tested.

The widest tests are random stories, which run for years, with lost answers, late calls and services
that are slow to resume. They judge the rules by what the agents did and were told. The server also checks
most of the rules on every change, and refuses one that would break them. Nothing here can check that a
real agent tells the truth or obeys.
