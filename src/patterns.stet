// Finds weekly, monthly and quarterly patterns in the days on which one caller used a service.
//
// Weekly patterns go first, and what they explain is set aside, so that a weekly job doesn't look
// monthly as well. A *steady* job keeps to its day of the month, and is found by that alone, so
// that no other use can hide or shift it. One that drifts is a chain of uses about one period
// apart, and one that runs for weeks is a chain of bursts. A use may be in several patterns, since
// a spare one is better than a lost one.
import time { DayNumber }
import ./rhythm { Cadence, Rhythm }

pub data Pattern { rhythm: Rhythm, times_seen: Int, last_seen: DayNumber }

// `one_offs` are the uses that no pattern explains, in order.
pub data Findings { patterns: List<Pattern>, one_offs: List<DayNumber> }

// What makes a chain. The ranges of gaps allow for jobs such as "the first Monday" or "the last
// working day". `most_between` is how many other uses may come within one gap, since dense use has
// gaps of every length by chance.
data Spacing { shortest: Int, longest: Int, most_between: Int, fewest_gaps: Int }

table spacing(cadence: Cadence) -> Spacing {
  :weekly    => Spacing { shortest: 7, longest: 7, most_between: 6, fewest_gaps: 3 }
  :monthly   => Spacing { shortest: 26, longest: 35, most_between: 2, fewest_gaps: 2 }
  :quarterly => Spacing { shortest: 84, longest: 98, most_between: 2, fewest_gaps: 1 }
}

// Uses that are taken for one job's.
data Chain { rhythm: Rhythm, days: List<DayNumber> }

fn days_in(chains: [Chain]) -> Set<DayNumber> { Set.of(chains.flat_map(chain => chain.days)) }

fn unexplained(days: [DayNumber], chains: [Chain]) -> List<DayNumber> {
  explained = days_in(chains)
  days.filter(day => not explained.has(day))
}

// `days` is in order, with no repeats.
pub fn find(days: [DayNumber]) -> Findings {
  weekly = spaced_chains(days, :weekly)

  // A job that runs for several days in a row is one use.
  calls = firsts_after_gap(unexplained(days, weekly), 2)

  steady_monthly = steady_chains(calls, :monthly)
  in_monthly = days_in(steady_monthly)
  steady_quarterly =
    steady_chains(calls, :quarterly).filter(chain => chain.days.any(day => not in_monthly.has(day)))
  in_quarterly = days_in(steady_quarterly)

  // A job that drifts often lands on the same day three months later, so those calls stay in.
  others = calls.filter(day => not in_monthly.has(day))
  drifting_monthly = spaced_chains(others, :monthly)
  drifting_quarterly = spaced_chains(unexplained(others, drifting_monthly), :quarterly)
    .filter(chain => chain.days.any(day => not in_quarterly.has(day)))

  chains =
    steady_monthly + steady_quarterly + drifting_monthly + drifting_quarterly + burst_chains(days)
  jobs = one_per_rhythm(chains + lapses(steady_monthly, calls, unexplained(calls, chains)))
  patterns = (one_per_rhythm(weekly) + jobs).map(job => Pattern {
    rhythm: job.rhythm,
    times_seen: job.days.size,
    last_seen: job.days[job.days.size - 1],
  })

  Findings {
    patterns: patterns.sorted_by(pattern => (Int(pattern.rhythm.cadence()), -pattern.last_seen)),
    one_offs: unexplained(calls, jobs),
  }
}

// Returns the first day, and each that comes `gap` days or more after the one before.
fn firsts_after_gap(days: [DayNumber], gap: Int) -> List<DayNumber> {
  var firsts = List<DayNumber>()
  for i, day in days {
    if i == 0 or day - days[i - 1] >= gap { firsts.push(day) }
  }

  firsts
}

// Returns the chains that fall on one rhythm's day in every period, whatever comes between.
fn steady_chains(days: [DayNumber], cadence: Cadence) -> List<Chain> {
  wanted = spacing(cadence)
  var chains = List<Chain>(), latest = Map<Rhythm, (Int, DayNumber)>()
  for day in days {
    for rhythm in Rhythm.all_through(day, cadence) {
      if edit latest.get(rhythm) is some(known) and day - known.1 <= wanted.longest {
        chains[known.0].days.push(day)
        known.1 = day
      } else {
        latest[rhythm] = (chains.size, day)
        chains.push(Chain { rhythm, days: [day] })
      }
    }
  }

  chains.retain(chain => chain.days.size > wanted.fewest_gaps)
  chains.filter(chain => not chain.is_better_told_by_another(chains))
}

// The ends of two short months fit both the 30th and the last day. They're taken for the last day,
// unless a chain of 30ths goes on beyond them.
fn Chain.is_better_told_by_another(self, chains: [Chain]) -> Bool {
  if not @days.all(day => Rhythm.monthly(30).falls_on(day) and Rhythm.monthly(31).falls_on(day)) {
    return false
  }

  @rhythm is :quarterly(_, 30)
    or chains.any(other => other.days.size > @days.size and @days.all(day => other.days.has(day)))
}

const gap_before_burst = 45

// Returns the chains of bursts running that start about a quarter apart, each by its first day.
fn burst_chains(days: [DayNumber]) -> List<Chain> {
  (starts, wanted) = (firsts_after_gap(days, gap_before_burst), spacing(:quarterly))
  var chains = List<Chain>(), running = List<DayNumber>()
  for i, start in reverse starts {
    running.push(start)
    if i > 0 and wanted.shortest <= start - starts[i - 1] <= wanted.longest { continue }
    if running.size > wanted.fewest_gaps { chains.push(Chain.fitted(running, :quarterly)) }
    running = []
  }

  chains
}

// A steady monthly job may still skip a month, or run early or late. This returns its chains with
// such runs in them. It only takes calls that are on its day or `left_over`, so no job loses any.
fn lapses(steady: [Chain], calls: [DayNumber], left_over: [DayNumber]) -> List<Chain> {
  if steady.is_empty() { return [] }
  own = spaced_chains(calls, :monthly)
    .filter(chain => steady.any(job => job.rhythm == chain.rhythm))
  own.map(chain => Chain {
    rhythm: chain.rhythm,
    days: chain.days.filter(day => chain.rhythm.falls_on(day) or left_over.has(day)),
  })
}

// Joins the chains of each rhythm, with their days in order. A job runs once in a period, and so of
// two calls that are close together, only the one that's on its day is kept, or else the first.
fn one_per_rhythm(chains: [Chain]) -> List<Chain> {
  chains.group_by(chain => chain.rhythm).map((rhythm, group) => {
    half_period = spacing(rhythm.cadence()).shortest / 2
    var days = List<DayNumber>()
    for day in group.flat_map(chain => chain.days).sorted() {
      if days.is_empty() or day - days[days.size - 1] > half_period {
        days.push(day)
      } else if rhythm.falls_on(day) {
        days[days.size - 1] = day
      }
    }

    Chain { rhythm, days }
  })
}

// Returns the chains of uses that are about one period apart. No use is in two.
fn spaced_chains(days: [DayNumber], cadence: Cadence) -> List<Chain> {
  var is_explained = List.filled(days.size, false), chains = List<Chain>()
  for latest in reverse 0..days.size {
    if is_explained[latest] { continue }
    positions = chain_from(latest, days, is_explained, spacing(cadence)) else continue
    for i in positions { is_explained[i] = true }
    chains.push(Chain.fitted(positions.map(i => days[i]), cadence))
  }

  chains
}

// Returns the positions of a chain's days, latest first, or none if it's too short to be a pattern.
// It may skip a period, as for a holiday, but not twice in a row.
fn chain_from(latest: Int, days: [DayNumber], is_explained: [Bool], wanted: Spacing) -> List<Int>? {
  var chain: List<Int> = [latest], at = latest, gaps = 0, may_skip = false
  loop {
    if earlier_use(at, 1, days, is_explained, wanted) is some(earlier) {
      at = earlier
      gaps += 1
      may_skip = true
    } else if may_skip and earlier_use(at, 2, days, is_explained, wanted) is some(earlier) {
      at = earlier
      may_skip = false
    } else {
      return if gaps >= wanted.fewest_gaps { some(chain) } else { none }
    }

    chain.push(at)
  }
}

fn earlier_use(
  at: Int,
  periods: Int,
  days: [DayNumber],
  is_explained: [Bool],
  wanted: Spacing,
) -> Int? {
  furthest = max(at - periods * (wanted.most_between + 1), 0)
  for i in reverse furthest..at {
    gap = days[at] - days[i]
    if not is_explained[i] and periods * wanted.shortest <= gap <= periods * wanted.longest {
      return i
    }
  }

  none
}

// A rhythm is fitted to a chain's latest runs, since the work grows faster than their number.
const runs_to_fit = 12

// `days` has the latest first.
fn Chain.fitted(take days: List<DayNumber>, cadence: Cadence) -> Chain {
  Chain { rhythm: best_fit(days.first_items(runs_to_fit), cadence), days }
}

// Of the rhythms that these days suggest, returns the one that falls on most of them. A month's
// last day may fit several. A tie goes to the one that's suggested first.
fn best_fit(days: [DayNumber], cadence: Cadence) -> Rhythm {
  suggested = Set.of(days.map(day => Rhythm.through(day, cadence))).keys()
  suggested.min_by(rhythm => days.count(day => not rhythm.falls_on(day)))
    else panic("a chain has days")
}
