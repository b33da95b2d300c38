// Finds weekly, monthly and quarterly patterns in the days on which one caller used a service, by
// the rules under "Patterns" in README.md. A use may be in several patterns, since a spare one is
// better than a lost one.
import time { DayNumber }
import ./chain { Chain, one_per_rhythm, spaced_chains, steady_chains, unbroken_chains }
import ./rhythm { Rhythm }

pub data Pattern { rhythm: Rhythm, times_seen: Int, last_seen: DayNumber }

// `one_offs` are the uses that no pattern explains, in order.
pub data Findings { patterns: List<Pattern>, one_offs: List<DayNumber> }

// `days` is in order, with no repeats. Each search is passed the earlier findings that it gives way
// to, and no others affect it.
pub fn find(days: [DayNumber]) -> Findings {
  weekly = weekly_jobs(days)
  calls = calls_apart_from(weekly, days)
  steady = steady_jobs(calls)
  drifting = drifting_jobs(calls, steady)
  bursts = quarterly_bursts(days)

  // The order of this list only decides which comes first, of two that were last seen on one day.
  found = steady.monthly + steady.quarterly + drifting + bursts
  jobs = one_per_rhythm(found + irregular_runs(steady.monthly, calls, found))
  patterns = (one_per_rhythm(weekly) + jobs).map(job => Pattern {
    rhythm: job.rhythm,
    times_seen: job.days.size,
    last_seen: job.days[job.days.size - 1],
  })

  Findings {
    patterns: patterns.sorted_by(pattern => (Int(pattern.rhythm.cadence()), -pattern.last_seen)),
    one_offs: unexplained(calls, jobs),
  }
}

fn weekly_jobs(days: [DayNumber]) -> List<Chain> { spaced_chains(days, :weekly) }

// Weekly jobs' calls are left out, so that those don't look monthly as well. A job that runs for
// several days in a row is one call, on the first.
fn calls_apart_from(weekly: [Chain], days: [DayNumber]) -> List<DayNumber> {
  firsts_after_gap(unexplained(days, weekly), 2)
}

data SteadyJobs { monthly: List<Chain>, quarterly: List<Chain> }

// A steady job keeps to its day of the month, and is found by that alone, so that no other call can
// hide or shift it. A monthly one would also pass for three quarterly ones, which are left out.
fn steady_jobs(calls: [DayNumber]) -> SteadyJobs {
  monthly = steady_chains(calls, :monthly)
  SteadyJobs { quarterly: not_covered_by(monthly, steady_chains(calls, :quarterly)), monthly }
}

// A job that drifts is found by the gaps between its calls, among those that no monthly job has. It
// often lands on the same day three months later, so a steady quarterly job's calls stay in.
fn drifting_jobs(calls: [DayNumber], steady: SteadyJobs) -> List<Chain> {
  others = unexplained(calls, steady.monthly)
  monthly = spaced_chains(others, :monthly)
  quarterly = spaced_chains(unexplained(others, monthly), :quarterly)
  monthly + not_covered_by(steady.quarterly, quarterly)
}

const gap_before_burst = 45

// A job that runs for weeks each quarter looks weekly, so this needs every day of use.
fn quarterly_bursts(days: [DayNumber]) -> List<Chain> {
  unbroken_chains(firsts_after_gap(days, gap_before_burst), :quarterly)
}

// A steady monthly job may still skip a month, or run early or late. This finds no new job, and
// returns the steady ones' chains with such runs in them. It has to come last, since it only takes
// calls that are on the job's day, or that nothing `found` explains.
fn irregular_runs(steady: [Chain], calls: [DayNumber], found: [Chain]) -> List<Chain> {
  if steady.is_empty() { return [] }
  left_over = unexplained(calls, found)
  own = spaced_chains(calls, :monthly)
    .filter(chain => steady.any(job => job.rhythm == chain.rhythm))
  own.map(chain => Chain {
    rhythm: chain.rhythm,
    days: chain.days.filter(day => chain.rhythm.falls_on(day) or left_over.has(day)),
  })
}

// Returns the first day, and each that comes `gap` days or more after the one before.
fn firsts_after_gap(days: [DayNumber], gap: Int) -> List<DayNumber> {
  var firsts = List<DayNumber>()
  for i, day in days {
    if i == 0 or day - days[i - 1] >= gap { firsts.push(day) }
  }

  firsts
}

fn days_in(chains: [Chain]) -> Set<DayNumber> { Set.of(chains.flat_map(chain => chain.days)) }

// Returns the days that none of these chains has.
fn unexplained(days: [DayNumber], chains: [Chain]) -> List<DayNumber> {
  explained = days_in(chains)
  days.filter(day => not explained.has(day))
}

// Returns the candidates that have a day which none of the `known` chains has.
fn not_covered_by(known: [Chain], take candidates: List<Chain>) -> List<Chain> {
  explained = days_in(known)
  candidates.retain(chain => chain.days.any(day => not explained.has(day)))
  candidates
}
