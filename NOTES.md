# Notes

## Rules that must always hold
1. Once I object to a service or claim it, its agent is told to run it at its next check-in, and at
   every one after that until my objection or claim is lifted.
2. No service is told to switch off while it has an open expected use, and only I or the successor can
   remove one that I added.
3. Time when an agent was silent never counts as evidence of disuse, so an expected use never counts as
   missed unless all of its date was watched.
4. Two services with a known caller in common are never on trial at the same time, and neither is told
   to pause while the other is stuck off.
5. If I call a service that's switched off, the check-in that reports my call switches it on and holds
   it, however late that report comes.
6. No service is retired until it has been observed, and has then passed every trial, each longer
   than the last, including the dates when rare use is likeliest. Moving a plan never shortens a
   trial, skips one, or gives less than two days' notice.
7. No trial goes on past a check-in that shows it has lost more than 12 hours.
8. Every retirement has a file of evidence, which never changes afterward.
9. Only the successor can change a service's interval, and the change itself never starts, moves or
   cancels a trial, or lifts a hold.
10. Apart from the limits in README.md, my other calls never hide or shift a job that keeps to its day.
11. No caller's name gets a check-in refused, within the 1 MiB limit.

## Other rules
### Services and callers
- A service can't be renamed or removed.
- Callers' names are compared without case or outer whitespace. Uses with no caller are listed together,
  and don't count as a caller in common.
- A broken name is mended before it's cut, so names that differ only in broken bytes may be one caller.
  A name still has to be a JSON string, with its quotes, backslashes and control characters escaped.
- One service is taken to call another if its registered name is among the other's callers.
- A service with 2,000 callers is taken to share one with every other service. Further callers are kept
  without a name, and share the unidentified caller's expected uses.
- A use dated in the future or before 1970 is taken as happening now.
- A check-in ignores `idempotency-key`, so its order is always current.
- An agent counts as told of an interval once its check-in is answered, even if the answer is lost. An
  interval that's replaced before then no longer applies, so taking one back can leave the agent silent.

### Patterns
- A drifting job's day is the one that fits most of its latest 12 calls. Likewise, three or more bursts
  running give one pattern, on the day that fits most of their latest 12 starts.
- The ends of two short months are taken for the last day, unless the 30th three months before or after
  them has a call too. So a call on March 30 makes a job on June 30 and September 30 "day 30".
- A call may count toward several patterns, but a pattern is seen at most once in each period.
- A job every two weeks shows as two monthly ones.

### Trials
- A trial that can't start within six hours of its time is planned again.
- A move adds one `trial_scheduled` to the history. If several services could take the time, the first
  to check in does.
- The last trial's length depends on which of its likely dates comes first. One that moves up keeps at
  least the length that it had, even where a fresh plan would be shorter, and needs room for all of it.
- A trial whose agent has gone silent only ends at a check-in, so until then its service stays `on_trial`.
- A stuck service stops a trial even if it would have passed at that check-in, though a use or a hold
  comes first. The history gives `rival_still_paused`, with the stuck service in `waited_for`.

### Holds
- Several people may claim one service, or expect a use on one date.
- Uses place no second hold while the first is open. Once it's lifted, the same use places another if
  it's sent again.
- A hold's note names the check-in's first use that's dated within a switch-off: "Called by payroll
  while switched off." If there's none, it names the first use: "A use by payroll on 2024-01-31 was
  reported during a switch-off."
- When its last hold is lifted, a service needs 14 more quiet days and starts at the first trial.

### Expected uses
- A use closes a colleague's entry even if it's dated before the entry was added, so long as it's
  reported afterward. The hold names the check-in's first use that's within any such entry's window.
- A pattern's entry keeps its `id` when it moves for being unwatched, and when a use leaves its date
  as it was.
- In a window, the time before an agent's first check-in is unwatched, and so is any that the clock
  was set back over.
- A check-in settles up to 50,000 entries, so that it can be saved. The next one settles any others.
- An expected use's events have the entry's fields, with the date that it had until then. Those that
  a check-in adds leave out the `note`. `expected_use_removed` has the fields under `expected_use`,
  since its `by` is whoever removed it.

### Data from earlier releases
- A retirement that has no file of evidence gets one when the server next starts.
- A switch-off that was open and undated at the upgrade counts from the start of its latest trial, and
  those that went unrecorded don't count. A service that was already stuck then is known to be from its
  next check-in.
- A plan that was left waiting moves up at its next check-in, if it can.
- A caller gets its expected uses, and any for newly found patterns, at its next use.
