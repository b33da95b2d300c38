# Forgotten Server Switch Off
An HTTP service that retires poorly understood services. An agent beside each one reports when it's
used and by what. Once a service has gone quiet, it's put through four trial shutdowns, and it's
restored as soon as anyone calls it, objects or claims it. If nobody does, it's retired, with a file
of evidence.

## Running it
    stet build
    ADMIN_NAME=sam ADMIN_PASSWORD='a long password' tmp/main

That account is the successor's. It listens on `HOST` and `PORT` (127.0.0.1:8080), and keeps its data
in `DATA` (data/). Anyone who can reach it may join as a colleague, so keep it on an internal network.

    api() { curl -s "127.0.0.1:8080$2" -H "Authorization: Bearer $1" "${@:3}"; }
    field() { sed "s/.*\"$1\":\"\([^\"]*\)\".*/\1/"; }

    # The successor registers a service, and gets a key for its agent.
    sam=$(curl -s 127.0.0.1:8080/login --json '{"name":"sam","password":"a long password"}' | field token)
    api $sam /services --json '{"name":"fax","description":"Port 4559 on the old box"}'
    agent=$(api $sam /services/fax/agent-key -X POST | field key)

    # The agent checks in. It may send old logs too, so that patterns show at once.
    api $agent /check-in --json '{"paused":false,"uses":[
      {"caller":"payroll","at":"2026-10-31T22:00:00Z"},
      {"caller":"payroll","at":"2026-11-30T22:00:00Z"},
      {"caller":"payroll","at":"2026-12-31T22:00:00Z"}]}'
    api $sam /services/fax/callers

    # A colleague objects.
    ann=$(curl -s 127.0.0.1:8080/join --json '{"name":"ann","password":"another password"}' | field token)
    api $ann /services/fax/objections --json '{"note":"Payroll faxes the bank with it"}'
    api $ann /services

    # She also expects a call on a date. Payroll's next one is listed beside it.
    api $ann /services/fax/expected-uses --json '{"date":"2028-01-31","note":"Audit"}'
    api $ann /services/fax/expected-uses

## How a service is retired
Trials begin once its agent has watched it for 92 days, the last 14 of them with no use, and no
expected use is open. Each is announced at least two days ahead, in the service's `trial`.

| Trial | Where it's placed |
|-|-|
| 1 hour | As soon as possible |
| 2 days | Around the strongest weekly pattern, if there is one |
| 7 days | Around the strongest monthly pattern, or else a month's end |
| 35 days or more | Over a quarter's turn, every pattern, and the quarterly return of recent one-off uses |

Only time that the agent watched with the service paused counts. A trial runs up to 12 hours over to
make up the rest. It ends, and is planned again, at any check-in by which more than 12 hours since its
planned start haven't counted, unless it passes at that one. It's also planned again if any part of a
likely date was missed.

The last trial always takes in a quarter's turn, so services that share a caller are retired at about
one a quarter. Retirement follows that trial, and needs no approval.

Any use starts the trials over. An objection or a claim also places a *hold*, which keeps the service
running until the hold is lifted, and restores a retired one. A use places a hold too, if it's reported
during a *switch-off*, or is dated within one, however late it's reported. A switch-off lasts from the
check-in that's answered `pause` or `retire` to the one that reports the service running and is
answered `run`, both included.

Services are *related* if they have a known caller in common, or one calls the other. Their trials are
kept apart. A service in a switch-off is *stuck* if it says `paused` though its last answer was `run`,
until it reports running or is told to switch off again. Meanwhile, a related service on trial is told
to run at its next check-in, and that trial is planned again.

When a related service gives up time that it had reserved, a `scheduled` service that could now start
sooner gets the earliest plan for the same stage, at its next check-in. That plan has two days' notice
and its likely dates like any other, and displaces nobody's. A trial under way never moves.

## Patterns
Patterns are found for each caller. Calls that its weekly patterns explain are left out, and calls on
consecutive days count as one, on the first. Then, whatever other calls it makes:
- Calls on the same day of the month, three months running, give that monthly pattern.
- Two on the same day, three months apart, give that quarterly pattern, unless both are in such monthly
  runs.

A caller's first call starts a *burst*, as does one that comes 45 days or more after its last. Two bursts
running that start 84 to 98 days apart give a quarterly pattern that's fitted to those starts, even if
weekly patterns explain their calls. The weekly patterns stay.

A day that a month doesn't have falls on its last, so the ends of two short months may show as "day 30"
or as "the last day". Jobs that drift, like "the second Tuesday", are found by the gaps between their
calls. A spare pattern is better than a lost one, so a job may show as several, and a chance pair of
calls as a quarterly one.

## Expected uses
An *expected use* is a date when a call is expected. Its *window* is that date and seven days on either
side. While one is open, the service is `observing` or `held`, and its `waiting_until` is the end of the
latest window. Holds don't affect expected uses.
- **From patterns.** Each use that's reported, however old, replaces its caller's entries with one for
  each of its monthly and quarterly patterns, on the first date whose window has yet to begin. Callers
  in an earlier release's data get theirs, and any for newly found patterns, at their next use.
- **From colleagues.** Adding a date cancels any trial. The service keeps its quiet time, and later
  starts at the first trial. A use by anyone that's dated within the window closes the entry, and places
  a hold, unless a use's hold is open already.

The first check-in at or after a window's end settles its entry. If the agent watched all of the date,
and left at most 12 hours of the window unwatched, the entry closes as missed. Time before a colleague
added it is ignored. Otherwise a pattern's entry moves to its next date, and a colleague's stays open
with `"unwatched": true`, for a person to remove. The history has `expected_use_added`, `_removed`,
`_came`, `_missed` and `_unwatched`.

**A job is protected only once its pattern shows or a colleague adds its date.** Until then its service
may be switched off or retired, and then its next call fails and restores it. These jobs can
still be missed:
- The 92 watched days are only added up, so a quarterly job that runs while the agent is silent goes
  unseen.
- Yearly and half-yearly jobs aren't recognized, even if old logs show them. One that runs every four
  weeks is taken for a monthly one, and soon leaves its dates.
- A job's call isn't seen if a weekly pattern of its caller explains it, so a caller that calls daily
  shows no other job. Nor is it if the caller called the day before, and the job may then show early.
- A quarterly job on the day of its caller's monthly one shows only as that monthly job.
- A quarterly job that runs for weeks may show only as weekly, unless its caller makes no call for 45
  days before each run.
- A job that drifts may be hidden, or given the wrong day, by its caller's other calls.

## Routes
| Route | Who | What |
|-|-|-|
| `POST /join`, `/login`, `/logout` | Anyone | Accounts, by `name` and `password` |
| `POST /services` | Successor | `name`, and optionally `description` and `check_in_seconds` (1 to 3600, default 60) |
| `PATCH /services/:name` | Successor | Just `check_in_seconds` (1 to 3600), in any status. Answers with the service |
| `POST /services/:name/agent-key` | Successor | A new key for its agent, which ends the old one |
| `POST /check-in` | Agent | See below |
| `GET /services`, `/services/:name` | Colleague | `status` is `observing`, `scheduled`, `on_trial`, `held` or `retired` |
| `GET /services/:name/callers`, `/holds`, `/history` | Colleague | Callers with their patterns, open holds, and events |
| `POST /services/:name/objections`, `/claims` | Colleague | Places a hold. Send `{}`, or a `note` |
| `DELETE /services/:name/holds/:id` | Whoever placed it, or the successor | Lifts it |
| `POST /services/:name/expected-uses` | Colleague | `date`, 1 to 400 days after today, and optionally `note`. A retired service gives 409 |
| `GET /services/:name/expected-uses` | Colleague | The open ones: `id` and `date`, with `caller` and `when`, or `by` and `note` |
| `DELETE /services/:name/expected-uses/:id` | Whoever added it, or the successor | Removes it |
| `GET /retirements` | Colleague | Each retirement, with the path of its evidence |
| `GET /services/:name/evidence/:number` | Colleague | The file of evidence, as text |

Lists take `?limit=` (up to 200), and `?from=` with the last page's `next`.

## What an agent does
Every `check_in_seconds`, it posts these. It's silent once three intervals pass without a check-in.
- `uses`: up to 2,000 uses, including attempts on a paused service, but not health checks. Each has
  `at`, with its time zone, and `caller` if it's known. One for each caller and day is enough. Any call
  to a paused service is taken to show that it's needed, so send such a call even if its caller has
  another use that day. A name's first 255 bytes are enough. Invalid UTF-8 in a name, or half a
  surrogate pair, is read as U+FFFD.
- `paused`: whether the service is switched off now.
- `since`: the `checked_in_at` of its last answer, which vouches that it has missed nothing since. It
  leaves this out after a restart, or whenever it may have missed a use.

Send the uses until you get a 200. A 400 records nothing, not even the good uses, so the agent must
correct the check-in before resending it. One of over 1 MiB gets a 413, so then send fewer at once.

The answer's `order` is `run`, `pause` or `retire`. A pause has `resume_after_seconds`, and the agent
has to resume the service by itself if it gets no further answer by then. After `retire` the service
stays off, and it can be restored for as long as the agent goes on checking in.

The answer also has `check_in_seconds`, which the successor may have changed. From a change until that
answer, the agent may keep to the new interval or the one that it was last told, whichever is longer.
After it, only the new one applies. An agent that's already silent at the change stays silent until it
checks in, and that gap doesn't count. A change adds `interval_changed` to the history, with `by`,
`from_seconds` and `to_seconds`, and leaves the agent's key and the rest of the service as they were.

**If an agent is gone** and its service was switched off for a trial, related services wait until it's
reported running. The successor makes sure that it is running, issues a new key, and checks in by hand
with `{"paused":false,"uses":[]}`. Until the trial has lost more than 12 hours, that may still be
answered `pause`, which frees nothing. If so, leave it running, and check in again over 12 hours later.

## What's proved, and what's tested
The numbers are those of the rules in NOTES.md.

**1. Objections and claims.** Proved: one that's accepted is stored as that colleague's hold, and the
change that stores it refuses only an unknown service. While there's a hold, the agent's answer is
`run`. Only whoever placed a hold, or the successor, can lift it. Only tested: that they can, and that
a repeated `idempotency-key` never gets an agent an old answer.

**2. Silence.** Proved: watched, quiet and paused time grow only by the time between two check-ins
that are at most three intervals apart, and paused time only if both said `paused`. None of them grows
at a check-in whose `since` is missing, or is later than the last check-in. Changing an interval never
ends a silence. Until the agent is told of the change, it's allowed at most the longer of the new
interval and the one that it knows. Only tested: that it does get the longer one, `agent_is_silent`,
and that the history lists each silence once it's over.

**3. Callers in common.** Proved: a caller that's reported is recorded, up to the limit of 2,000, and
is never forgotten. Two services that share one are never both on trial. Nor does a trial start while
such a service has yet to be reported running since it was last told to switch off, unless it's
retired. Only tested: keeping apart two services of which one calls the other.

**4. Uses.** Proved: a check-in that reports a use is answered `run`, and starts the quiet time and
the trials over. If the service was told to switch off, and no earlier check-in has reported it
running again, it then has a hold. Only tested: that the use gets a hold of its own if there's an
objection already, and that a wrong clock doesn't get a check-in refused. A time with no zone does,
and then none of its uses is recorded.

**5. Trials.** Proved: a service is retired only after 92 watched days, 14 quiet ones, and all four
trials in order, each paused for at least its length in the table above. A trial passes only if all of
each likely date in its plan was paused and watched. The 7-day trial has such a date. The last has a
quarter's last day, a quarter's first day, and a date for every pattern that's found for any caller.
Only tested: recording the days of use, finding patterns in them, which days a pattern falls on, which
pattern the shorter trials aim at, and the return of one-off uses. This rule and rule 10 don't protect
a job whose pattern is missed. The quiet days can include up to three hours from before a hold was
lifted, as REVIEWS.md shows.

**6. Evidence.** Proved: the change that retires a service saves a record and a file of evidence.
Neither those nor the history is ever rewritten, and a download's text is the saved file. At most
8 MiB of history is picked for a file. Only tested: what the file says, that all of it is small enough
to save, and writing the files for the first release's retirements.

**7. Late calls.** Proved: each switch-off that this release begins is recorded, with the times of the
check-ins at its ends, and stays on record. A check-in with a use that's dated within one leaves the
service held, with a hold. Only tested: the hold's note, that other late uses place no hold, and
dating a switch-off that an earlier release left open.

**8. Stuck services.** Proved: a service is marked as stuck just when its check-ins show that it is,
and no agent is answered `pause` while one with a known caller in common is. Only tested: the same for
two services of which one calls the other, how the stopped trial is recorded, that it can't pass, that
no other trial is stopped, and the first check-in of a switch-off that an earlier release left open.

**9. Moving plans.** Proved: every new plan gives two days' notice. One that replaces a plan that
wasn't due yet is for the same stage, starts no later and is no shorter, and rule 5 holds for it too.
Only tested: that a plan does move up, to the earliest time, that it displaces nobody's, and what the
history gains.

**10. Waiting.** Proved: a service with an open expected use is `observing` or `held`, and its agent's
answer is `run`. Only tested: that patterns and colleagues get their entries, on the right dates, and
that a pattern's entry can't be removed by a colleague or by another caller's use.

**11. Missed uses.** Proved: any time that a check-in doesn't count as watched is recorded as a silence,
as is the time before the first, and stays on record. An entry is settled as missed only once its window
is over, and only if no part of its date is in a silence. Only tested: the limit of 12 hours, that an
entry does get settled, and what becomes of one that wasn't watched.

**12. Removing expected uses.** Proved: a colleague's entry keeps its date and its owner, and is only
closed by them, by the successor, or at a check-in of its service. A check-in only closes it for a use
within its window, or as in rule 11. Only tested: that they can remove it, and that such a use does
close it and place a hold.

**13. Who changes an interval.** Proved: nobody but the successor can change a service's interval.
Only tested: that the successor can, and which requests are refused.

**14. Changing an interval.** Proved: the service gets the interval that was sent, and its agent's next
answer gives it. Every service keeps its status, plan, times, holds and expected uses. Only tested: that
the agent keeps its key, what the history and later evidence gain, and that sending the same interval
again changes nothing.

**15. Jobs that keep to their day.** Only tested, on drawn logs of jobs, stray calls and bursts, against
the rules under Patterns as worked out by the calendar.

**16. Callers' names.** Only tested, on long names and on drawn ones of any bytes and escapes. So is
mending a broken name, and that a check-in with any other fault is still refused.

**17. Lost time.** Proved: after any check-in that leaves a service on trial, at most 12 hours since the
trial's planned start haven't counted as paused. Only tested: that it's planned again as
`too_little_time_watched`, that a pass comes first, and that a check-in by hand frees related services.

The proofs take the machine's clock and the server library on trust. That library routes a request,
signs its sender in, reads and writes the JSON, saves the change and sends the response, so roles,
overlapping requests and surviving crashes are only tested. So is the way that services and lists are
shown, including the `trial` that gives colleagues their notice.

The proofs show that each change keeps the rules, and don't cover what an earlier release saved, such as
the dates in its plans. The server also checks most of the rules on every change, and refuses one that
would break them.

A server that never retired anything would pass these proofs. That an unused service does get retired
is tested, by stories of hourly and 60-second agents. The stories also have lost answers, services
that are slow to resume, old logs, late calls and changes of interval. They check whether two services
are really off together, whether a plan could start sooner, and whether expected uses match a plain model.
Nothing here can check that a real agent tells the truth or obeys.
