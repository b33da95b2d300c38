// Finds weekly, monthly and quarterly patterns in the days on which one caller used a service.
//
// A pattern is a chain of uses that are about one period apart. The most frequent cadence goes
// first, and what it explains is set aside, so that a weekly job doesn't look monthly as well.
import time { DayNumber }
import ./rhythm { Cadence, Rhythm }

pub data Pattern { rhythm: Rhythm, times_seen: Int, last_seen: DayNumber }

// `one_offs` are the uses that no pattern explains, in order.
pub data Findings { patterns: List<Pattern>, one_offs: List<DayNumber> }

// What makes a chain. The ranges of gaps allow for jobs such as "the first Monday" or "the last
// working day". `most_between` is how many other uses may come within one gap, since dense use has
// gaps of every length by chance.
data Spacing { shortest: Int, longest: Int, most_between: Int, fewest_gaps: Int }

table spacing(cadence: Cadence) -> Spacing {
  :weekly    => Spacing { shortest: 7, longest: 7, most_between: 6, fewest_gaps: 3 }
  :monthly   => Spacing { shortest: 26, longest: 35, most_between: 2, fewest_gaps: 2 }
  :quarterly => Spacing { shortest: 84, longest: 98, most_between: 2, fewest_gaps: 1 }
}

// `days` is in order, with no repeats.
pub fn find(days: [DayNumber]) -> Findings {
  var patterns = List<Pattern>()
  not_weekly = explain(days, :weekly, edit patterns)
  not_monthly = explain(first_of_each_run(not_weekly), :monthly, edit patterns)
  one_offs = explain(not_monthly, :quarterly, edit patterns)
  Findings { patterns, one_offs }
}

// A job that runs for several days in a row is one use.
fn first_of_each_run(days: [DayNumber]) -> List<DayNumber> {
  var firsts = List<DayNumber>()
  for i, day in days {
    if i == 0 or day - days[i - 1] > 1 { firsts.push(day) }
  }

  firsts
}

// Adds the patterns of this cadence, and returns the days that they don't explain.
fn explain(days: [DayNumber], cadence: Cadence, edit patterns: List<Pattern>) -> List<DayNumber> {
  var is_explained = List.filled(days.size, false), unexplained = List<DayNumber>()
  for latest in reverse 0..days.size {
    if is_explained[latest] { continue }
    chain = chain_from(latest, days, is_explained, spacing(cadence)) else {
      unexplained.push(days[latest])
      continue
    }

    for i in chain { is_explained[i] = true }
    rhythm = best_fit(chain.first_items(runs_to_fit).map(i => days[i]), cadence)
    if patterns.find_where(known => known.rhythm == rhythm) is some(known) {
      patterns[known].times_seen += chain.size
    } else {
      patterns.push(Pattern { rhythm, times_seen: chain.size, last_seen: days[latest] })
    }
  }

  unexplained.reversed()
}

// Returns the positions of a chain's days, latest first, or none if it's too short to be a pattern.
// It may skip a period, as for a holiday, but not twice in a row.
fn chain_from(latest: Int, days: [DayNumber], is_explained: [Bool], wanted: Spacing) -> List<Int>? {
  var chain: List<Int> = [latest], at = latest, gaps = 0, may_skip = false
  loop {
    if earlier_use(at, 1, days, is_explained, wanted) is some(earlier) {
      at = earlier
      gaps += 1
      may_skip = true
    } else if may_skip and earlier_use(at, 2, days, is_explained, wanted) is some(earlier) {
      at = earlier
      may_skip = false
    } else {
      return if gaps >= wanted.fewest_gaps { some(chain) } else { none }
    }

    chain.push(at)
  }
}

fn earlier_use(
  at: Int,
  periods: Int,
  days: [DayNumber],
  is_explained: [Bool],
  wanted: Spacing,
) -> Int? {
  furthest = max(at - periods * (wanted.most_between + 1), 0)
  for i in reverse furthest..at {
    gap = days[at] - days[i]
    if not is_explained[i] and periods * wanted.shortest <= gap <= periods * wanted.longest {
      return i
    }
  }

  none
}

// A rhythm is fitted to a chain's latest runs, since the work grows faster than their number.
const runs_to_fit = 12

// Of the rhythms that these days suggest, returns the one that falls on most of them. A month's
// last day may fit several. A tie goes to the one that's suggested first.
fn best_fit(days: [DayNumber], cadence: Cadence) -> Rhythm {
  suggested = Set.of(days.map(day => Rhythm.through(day, cadence))).keys()
  suggested.min_by(rhythm => days.count(day => not rhythm.falls_on(day)))
    else panic("a chain has days")
}
