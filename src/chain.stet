// The three ways of searching days for a job's runs. patterns.stet decides which days each is
// given. Those are always in order, with no repeats.
import time { DayNumber }
import ./rhythm { Cadence, Rhythm }

// Uses that are taken for one job's.
pub data Chain { rhythm: Rhythm, days: List<DayNumber> }

// What makes a chain. The ranges of gaps allow for jobs such as "the first Monday" or "the last
// working day". `most_between` is how many other uses may come within one gap, since dense use has
// gaps of every length by chance.
data Spacing { shortest: Int, longest: Int, most_between: Int, fewest_gaps: Int }

table spacing(cadence: Cadence) -> Spacing {
  :weekly    => Spacing { shortest: 7, longest: 7, most_between: 6, fewest_gaps: 3 }
  :monthly   => Spacing { shortest: 26, longest: 35, most_between: 2, fewest_gaps: 2 }
  :quarterly => Spacing { shortest: 84, longest: 98, most_between: 2, fewest_gaps: 1 }
}

// Returns the chains that fall on one rhythm's day in every period, whatever comes between.
pub fn steady_chains(days: [DayNumber], cadence: Cadence) -> List<Chain> {
  wanted = spacing(cadence)
  var chains = List<Chain>(), latest = Map<Rhythm, (Int, DayNumber)>()
  for day in days {
    for rhythm in Rhythm.all_falling_on(day, cadence) {
      if edit latest.get(rhythm) is some(known) and day - known.1 <= wanted.longest {
        chains[known.0].days.push(day)
        known.1 = day
      } else {
        latest[rhythm] = (chains.size, day)
        chains.push(Chain { rhythm, days: [day] })
      }
    }
  }

  chains.retain(chain => chain.days.size > wanted.fewest_gaps)
  chains.filter(chain => not chain.is_better_told_by_another(chains))
}

// The ends of two short months fit both the 30th and the last day. They're taken for the last day,
// unless a chain of 30ths goes on beyond them.
fn Chain.is_better_told_by_another(self, chains: [Chain]) -> Bool {
  if not @days.all(day => Rhythm.monthly(30).falls_on(day) and Rhythm.monthly(31).falls_on(day)) {
    return false
  }

  @rhythm is :quarterly(_, 30)
    or chains.any(other => other.days.size > @days.size and @days.all(day => other.days.has(day)))
}

// Returns the chains of days that are about one period apart, with no other day between them.
pub fn unbroken_chains(days: [DayNumber], cadence: Cadence) -> List<Chain> {
  wanted = spacing(cadence)
  var chains = List<Chain>(), running = List<DayNumber>()
  for i, day in reverse days {
    running.push(day)
    if i > 0 and wanted.shortest <= day - days[i - 1] <= wanted.longest { continue }
    if running.size > wanted.fewest_gaps { chains.push(Chain.fitted(running, cadence)) }
    running = []
  }

  chains
}

// Returns the chains of uses that are about one period apart, with few others between. No use is in
// two.
pub fn spaced_chains(days: [DayNumber], cadence: Cadence) -> List<Chain> {
  var is_explained = List.filled(days.size, false), chains = List<Chain>()
  for latest in reverse 0..days.size {
    if is_explained[latest] { continue }
    positions = chain_from(latest, days, is_explained, spacing(cadence)) else continue
    for i in positions { is_explained[i] = true }
    chains.push(Chain.fitted(positions.map(i => days[i]), cadence))
  }

  chains
}

// Returns the positions of a chain's days, latest first, or none if it's too short to be a pattern.
// It may skip a period, as for a holiday, but not twice in a row.
fn chain_from(latest: Int, days: [DayNumber], is_explained: [Bool], wanted: Spacing) -> List<Int>? {
  var chain: List<Int> = [latest], at = latest, gaps = 0, may_skip = false
  loop {
    if earlier_use(at, 1, days, is_explained, wanted) is some(earlier) {
      at = earlier
      gaps += 1
      may_skip = true
    } else if may_skip and earlier_use(at, 2, days, is_explained, wanted) is some(earlier) {
      at = earlier
      may_skip = false
    } else {
      return if gaps >= wanted.fewest_gaps { some(chain) } else { none }
    }

    chain.push(at)
  }
}

fn earlier_use(
  at: Int,
  periods: Int,
  days: [DayNumber],
  is_explained: [Bool],
  wanted: Spacing,
) -> Int? {
  furthest = max(at - periods * (wanted.most_between + 1), 0)
  for i in reverse furthest..at {
    gap = days[at] - days[i]
    if not is_explained[i] and periods * wanted.shortest <= gap <= periods * wanted.longest {
      return i
    }
  }

  none
}

// A rhythm is fitted to a chain's latest runs, since the work grows faster than their number.
const runs_to_fit = 12

// `days` has the latest first.
fn Chain.fitted(take days: List<DayNumber>, cadence: Cadence) -> Chain {
  Chain { rhythm: best_fit(days.first_items(runs_to_fit), cadence), days }
}

// Of the rhythms that these days suggest, returns the one that falls on most of them. A month's
// last day may fit several. A tie goes to the one that's suggested first.
fn best_fit(days: [DayNumber], cadence: Cadence) -> Rhythm {
  suggested = Set.of(days.map(day => Rhythm.suggested_by(day, cadence))).keys()
  suggested.min_by(rhythm => days.count(day => not rhythm.falls_on(day)))
    else panic("a chain has days")
}

// Joins the chains of each rhythm, with their days in order. A job runs once in a period, and so of
// two calls that are close together, only the one that's on its day is kept, or else the first.
pub fn one_per_rhythm(chains: [Chain]) -> List<Chain> {
  chains.group_by(chain => chain.rhythm).map((rhythm, group) => {
    half_period = spacing(rhythm.cadence()).shortest / 2
    var days = List<DayNumber>()
    for day in group.flat_map(chain => chain.days).sorted() {
      if days.is_empty() or day - days[days.size - 1] > half_period {
        days.push(day)
      } else if rhythm.falls_on(day) {
        days[days.size - 1] = day
      }
    }

    Chain { rhythm, days }
  })
}
