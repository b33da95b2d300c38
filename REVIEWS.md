# Reviews

## 2027-01-08, at 57212e2
Tried on the built server: strangers, agents and colleagues on each other's routes; odd names, times
and intervals; repeats; overlapping writes with a kill; a second server on the same data; a journal cut
short; full memory; data from the first and the last release; 1,200 services; 200 callers with 1,000
days each; and some 6,900 logs made from known jobs. What takes months, and a full disk, ran in scenes
with the real `main`, starting on 2027-03-01, with an interval of 3600 and a check-in every 179 minutes.

No bug showed in changing an interval, in who may do what, or in keeping what was acknowledged.

### Bugs
**1. A quarterly job is lost beside its caller's monthly one, and its service is retired.**
- Input: ledger calls fax on each 25th from 2026-10-25 to 2027-03-25, when that job ends. Its quarterly
  job calls on 2027-01-28, 04-28 and 07-28. Old logs also have payroll on each 15th of 2026. Calls are
  at 21:00, the first check-in reports the past ones, and the agent misses nothing.
- Right answer: from April 28 ledger has "day 28 of each quarter's first month", and fax waits for July
  28. NOTES.md says that a quarterly pattern takes two uses, and only warns of four or more jobs in a
  month. That's what happens if the quarterly calls have another caller's name.
- What it did: ledger had only "day 25 of each month", seen 7 times up to April 28. The last trial left
  July 28 out of its dates, fax was retired at 07:03 that day, and the evening's call found it off.
- Without payroll, and with the 10th and the 13th, July 13's call failed in a trial.
- To see it at once, report one caller on 2026-07-10, 07-15, 08-10, 09-10 and 10-15. That's a monthly
  job on the 10th and a quarterly one on the 15th. `/callers` gives just "day 15 of each month".

**2. With two jobs a few days apart, a pattern gets the wrong day, however long the logs are.**
- Input: ledger calls on each 10th of 2026, and on the 15th of January, April, July and October.
- Right answer: "day 10 of each month" and "day 15 of each quarter's first month". By rule 5, the last
  trial can't pass unless all of that 15th was paused and watched.
- What it did: `/callers`, the expected use and the evidence all said "day 10 of each quarter's first
  month". Fax was reported running on 2027-10-15, in its last trial, and was still retired on October
  28. With a second name for the quarterly calls, it wasn't.
- A year's logs gave a wrong answer for 261 of 1,950 pairs of a monthly and a quarterly day. In those,
  the quarterly job ran two to five days after the monthly one.
- Two monthly jobs get mixed up too. 2026-09-13, 10-10, 10-13, 11-10, 11-13 and 12-10 are three uses on
  each of two days, and give only "day 13 of each month", last seen on December 10.

**3. Time from before a hold was lifted counts as quiet time after it.** This is three hours at most.
- Input: a held fax checks in, its last hold is lifted 170 minutes later, and it checks in again at once.
- Right answer: `quiet_seconds` is 0. NOTES.md asks for "14 more quiet days", and the evidence gives this
  time as "since a use was last reported or a hold lifted".
- What it did: `quiet_seconds` was 10200, and a trial was planned 13 days and 22 hours after the lifting.

### For the owner to decide
Each of these was seen, and may be deliberate.
- **Should a use count as missed while its caller is switched off?** Ledger, a registered service, calls
  fax each quarter, and was paused for its own last trial on the expected date. Fax's entry closed with
  `expected_use_missed`, and its first trial was planned.
- **Should a job every four weeks be protected?** Payroll called every 28 days from 2026-04-03, and
  showed as "day 5 of each month", seen 19 times. Fax waited for 2027-09-05, and the call on September 17
  failed in a trial.
- **Should a half-yearly job be?** With five runs on record and no pattern, its service was retired five
  weeks before the sixth. The same happens to a yearly job, which you've accepted.
- **Should a busier caller's jobs be?** A year of calls on each 2nd, 8th, 17th and 26th gave no pattern
  and no expected use. A quarterly job on the day after a monthly one didn't show. And 92 days of logs
  with a weekly and a monthly job lacked the monthly pattern in 80 of 189 pairs.
- **Should one badly written use refuse a whole check-in?** A caller's name that isn't valid UTF-8, or a
  time with no zone, gets 400, and the good uses beside it aren't recorded. An agent sends them again for
  good, so a retired service couldn't be restored. Cutting a name to 255 bytes, as README.md suggests,
  does this if it splits a character.
- **Should a silence be in the history before it ends?** It's only added once a check-in counts as
  watched again. An agent that's always late has none there, and after each check-in its
  `agent_is_silent` is false.
- **Should a successor be able to change their password, or hand over?** A new `ADMIN_PASSWORD` is
  ignored. A new `ADMIN_NAME` adds a successor, and the old one keeps the role.
- **Should the server start on a journal that's been cut short?** With half of it gone, it logged one
  line about an incomplete record, and served 37 of 100 objections. That's how the store recovers.

NOTES.md's gaps about intervals (an agent that's already silent, a lost answer, and a change that's
taken back) behave as it says. Each errs toward counting less time as watched.

## 2027-01-08, at b56dcb4
A second review of the same code, which looked where the first didn't.

Tried on the built server: paging, with odd names, another list's cursor and removals between pages;
reused idempotency keys; replacing keys and logging out; 4,000 check-ins, 16 at a time; upgrades from the
middle releases; and 2,000 callers with up to 1,000 irregular days each. No bug showed in those. Also
tried there: long-running jobs, 8,000 logs of one job with stray calls, and 13,170 logs of jobs such as
"the last Friday". Scenes, set up as above, had up to 24 related services, agents that restart or vanish,
a wrong clock, and a second retirement.

### Bugs
The numbers go on from the first review's. Calls in the scenes are at 21:00.

**4. A few stray calls hide a quarterly job, and its next call fails.** The caller has only that one job.
- Input: ledger calls fax on 2027-01-01, 04-01 and 07-01. It also calls on 02-09, 02-12 and 03-23.
- Right answer: from April 1 ledger has "day 1 of each quarter's first month", and fax waits for July 1.
  NOTES.md says that a quarterly pattern takes two uses, and only warns of four or more jobs in a month.
  No month here has over two calls. Without the one on 02-12, the pattern shows and no call fails.
- What it did: ledger had no pattern, and July 1's call found fax off for its 7-day trial.
- Two strays can do it. With a job on 01-28, 04-28, 07-28 and 10-28, strays on 02-23 and 03-24, and old
  logs of payroll on 2026-09-15, 10-15 and 11-15, ledger had only "day 28 of each month". Its fourth run
  failed in the last trial.
- To see it at once, report one caller on 2026-07-01, 08-10, 08-13 and 10-01, which gives the pattern and
  an expected use. Then report 09-22. Both vanish, and the history says nothing.
- In a year's logs of a quarterly job with 12 strays on random days, 40 of 500 had no quarterly pattern,
  and 111 more had it only on other days. With 24 strays, those were 68 and 272. Monthly jobs were all
  found at both rates.

**5. A quarterly job that runs for a month is taken for a weekly one, and its next call fails.**
- Input: ledger calls fax on each weekday of January, April, July and October, from January 2025, as for
  a quarter's close.
- Right answer: a quarterly pattern, and an expected use in July 2027, since SPEC.md asks for quarterly
  patterns and ten quarters in a row are on record. If the calls stop on each 21st, ledger does get
  quarterly patterns, and none of its calls fails.
- What it did: ledger had just "every Monday" to "every Friday", though it's idle two months in three.
  Trials began in June 2027, and July 1's call found fax off.

**6. Checking in by hand for an agent that's gone may not free the related services.**
- Input: fax and telex each have one use, by cron on 2026-06-30. Fax's agent stops for good on 2027-10-05,
  in its last trial. On October 8 Sam issues a new key, and sends `{"paused":false,"uses":[]}`.
- Right answer: telex's last trial starts on December 24, as planned. NOTES.md gives this as the remedy,
  and says that telex only waits until fax is reported running.
- What it did: that check-in was answered `pause`. A year later fax was still `on_trial`, with `paused`
  false, and telex's trial was still being put off with `rival_still_paused`.

**7. A one-off use from years ago stretches the last trial.**
- Input: fax's only use is by bob, on 2019-01-15.
- Right answer: a last trial of 35 days, as with no use. README.md says that it takes in the quarterly
  return of *recent* one-off uses, and this one is eight years old.
- What it did: fax was off for 93 days, from 2027-07-08, with July 15 among its likely dates.

### For the owner to decide
Each of these was seen, and may be deliberate.
- **Should dozens of related services wait years for the first retirement?** With 24 unused services that
  cron once called, the first was retired on 2029-10-28, and the last was planned for July 2035. The first
  waited two years between its third and fourth trials. With 12 services it was retired on 2028-10-28, and
  with two on 2027-10-28. README.md's "about one a quarter" only holds from then on.
- **Should an agent that restarts daily keep its service from ever being retired?** It left out `since`
  for five seconds a day. After two years, an unused fax was still being switched off for its 7-day trial,
  which ended with `likely_date_not_watched`.
- **Should a claim on a retired service whose agent is gone block the related ones?** Ann claimed such a
  fax. `/retirements` said `"restored": true`, though nothing had switched it on, and telex's last trial
  was still being put off a year later. Telex showed as `scheduled`, and only its history said why.
- **Should a trial go on once it can't pass?** A day's silence on September 24 was more than the 12 hours
  that can be made up. Fax stayed off for 33 more days, and then the trial was planned again.
- **Should a plan outlast a wrong clock?** The server's clock was ten years fast for one check-in. A year
  after it was put right, fax's next trial was still planned for 2037.
- **Should a service that's off without an order be treated as running?** While its agent said `paused`,
  it gained watched and quiet time, and a call to it placed no hold and added no event.
- **Should a window allow for "the last Friday"?** Such a quarterly job on 2029-11-30 and 2030-02-22 was
  expected on May 22, and recorded as missed the day before it ran, on May 31. No call failed. The next
  run was outside the window in 8 of the 13,170 logs.
