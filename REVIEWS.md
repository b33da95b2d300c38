# Reviews

## 2027-01-08, at 57212e2
Tried on the built server: strangers, agents and colleagues on each other's routes; odd names, times
and intervals; repeats; overlapping writes with a kill; a second server on the same data; a journal cut
short; full memory; data from the first and the last release; 1,200 services; 200 callers with 1,000
days each; and some 6,900 logs made from known jobs. What takes months, and a full disk, ran in scenes
with the real `main`, starting on 2027-03-01, with an interval of 3600 and a check-in every 179 minutes.

No bug showed in changing an interval, in who may do what, or in keeping what was acknowledged.

### Bugs
**1. A quarterly job is lost beside its caller's monthly one, and its service is retired.**
- Input: ledger calls fax on each 25th from 2026-10-25 to 2027-03-25, when that job ends. Its quarterly
  job calls on 2027-01-28, 04-28 and 07-28. Old logs also have payroll on each 15th of 2026. Calls are
  at 21:00, the first check-in reports the past ones, and the agent misses nothing.
- Right answer: from April 28 ledger has "day 28 of each quarter's first month", and fax waits for July
  28. NOTES.md says that a quarterly pattern takes two uses, and only warns of four or more jobs in a
  month. That's what happens if the quarterly calls have another caller's name.
- What it did: ledger had only "day 25 of each month", seen 7 times up to April 28. The last trial left
  July 28 out of its dates, fax was retired at 07:03 that day, and the evening's call found it off.
- Without payroll, and with the 10th and the 13th, July 13's call failed in a trial.
- To see it at once, report one caller on 2026-07-10, 07-15, 08-10, 09-10 and 10-15. That's a monthly
  job on the 10th and a quarterly one on the 15th. `/callers` gives just "day 15 of each month".

**2. With two jobs a few days apart, a pattern gets the wrong day, however long the logs are.**
- Input: ledger calls on each 10th of 2026, and on the 15th of January, April, July and October.
- Right answer: "day 10 of each month" and "day 15 of each quarter's first month". By rule 5, the last
  trial can't pass unless all of that 15th was paused and watched.
- What it did: `/callers`, the expected use and the evidence all said "day 10 of each quarter's first
  month". Fax was reported running on 2027-10-15, in its last trial, and was still retired on October
  28. With a second name for the quarterly calls, it wasn't.
- A year's logs gave a wrong answer for 261 of 1,950 pairs of a monthly and a quarterly day. In those,
  the quarterly job ran two to five days after the monthly one.
- Two monthly jobs get mixed up too. 2026-09-13, 10-10, 10-13, 11-10, 11-13 and 12-10 are three uses on
  each of two days, and give only "day 13 of each month", last seen on December 10.

**3. Time from before a hold was lifted counts as quiet time after it.** This is three hours at most.
- Input: a held fax checks in, its last hold is lifted 170 minutes later, and it checks in again at once.
- Right answer: `quiet_seconds` is 0. NOTES.md asks for "14 more quiet days", and the evidence gives this
  time as "since a use was last reported or a hold lifted".
- What it did: `quiet_seconds` was 10200, and a trial was planned 13 days and 22 hours after the lifting.

### For the owner to decide
Each of these was seen, and may be deliberate.
- **Should a use count as missed while its caller is switched off?** Ledger, a registered service, calls
  fax each quarter, and was paused for its own last trial on the expected date. Fax's entry closed with
  `expected_use_missed`, and its first trial was planned.
- **Should a job every four weeks be protected?** Payroll called every 28 days from 2026-04-03, and
  showed as "day 5 of each month", seen 19 times. Fax waited for 2027-09-05, and the call on September 17
  failed in a trial.
- **Should a half-yearly job be?** With five runs on record and no pattern, its service was retired five
  weeks before the sixth. The same happens to a yearly job, which you've accepted.
- **Should a busier caller's jobs be?** A year of calls on each 2nd, 8th, 17th and 26th gave no pattern
  and no expected use. A quarterly job on the day after a monthly one didn't show. And 92 days of logs
  with a weekly and a monthly job lacked the monthly pattern in 80 of 189 pairs.
- **Should one badly written use refuse a whole check-in?** A caller's name that isn't valid UTF-8, or a
  time with no zone, gets 400, and the good uses beside it aren't recorded. An agent sends them again for
  good, so a retired service couldn't be restored. Cutting a name to 255 bytes, as README.md suggests,
  does this if it splits a character.
- **Should a silence be in the history before it ends?** It's only added once a check-in counts as
  watched again. An agent that's always late has none there, and after each check-in its
  `agent_is_silent` is false.
- **Should a successor be able to change their password, or hand over?** A new `ADMIN_PASSWORD` is
  ignored. A new `ADMIN_NAME` adds a successor, and the old one keeps the role.
- **Should the server start on a journal that's been cut short?** With half of it gone, it logged one
  line about an incomplete record, and served 37 of 100 objections. That's how the store recovers.

NOTES.md's gaps about intervals (an agent that's already silent, a lost answer, and a change that's
taken back) behave as it says. Each errs toward counting less time as watched.
