// Chooses when a trial takes place, so that it includes the dates when rare use is likeliest.
import json { Json }
import time { Date, DayNumber }
import ./coverage
import ./patterns
import ./rhythm { Cadence, Rhythm }
import ./watch { Span }

// The trials, in order. `margin` is how long each goes on before and after the dates that it aims
// at, for jobs that run early or late.
pub table Stage | length: Duration | margin: Duration {
  one_hour      | 1h               | 0h
  two_days      | 48h              | 12h
  one_week      | 168h             | 72h
  five_weeks    | 840h             | 168h
}

pub fn Stage.next(self) -> Stage? {
  claim if result is some(next) { Int(next) == Int(self) + 1 and next.length > @length }
  claim (result is none) == (self is :five_weeks)

  match self {
    :one_hour => :two_days
    :two_days => :one_week
    :one_week => :five_weeks
    :five_weeks => none
  }
}

// How long a trial may overrun, to make up for a slow start or for silence.
pub const grace = 12h

// `dates` are the likely dates of use within the trial.
pub data Plan { stage: Stage, starts: Moment, ends: Moment, dates: List<DayNumber> }
  where ends - starts >= stage.length

// After this, too little of the grace would be left to start the trial.
pub fn Plan.latest_start(self) -> Moment { @starts + grace / 2 }

// One of its likely dates is a day of this rhythm.
pub spec fn Plan.includes(self, rhythm: Rhythm) -> Bool {
  any day in @dates { rhythm.falls_on(day) }
}

// The time that rivals' trials have to keep clear of, which allows for this one to overrun.
pub fn Plan.reserved(self) -> Span { Span { from: @starts, until: @ends + grace } }

pub fn span_of(day: DayNumber) -> Span {
  from = Moment.epoch() + 24h * day
  Span { from, until: from + 24h }
}

// When a service is likeliest to be used, going by all of its callers.
pub data Outlook {
  times_seen: Map<Rhythm, Int> = Map(),
  // A use that has happened only once may be the first sight of a quarterly job.
  suspected: Set<Rhythm> = Set(),
}

pub spec fn Outlook.expects(self, rhythm: Rhythm) -> Bool {
  @times_seen.has(rhythm) or @suspected.has(rhythm)
}

pub spec fn Outlook.expects_patterns_in(self, days: [DayNumber]) -> Bool {
  if not days.is_empty() and patterns.find(days) returns found {
    every pattern in found.patterns { @expects(pattern.rhythm) }
  }
}

// A one-off use is recent if it's this near its caller's last use, however long ago that was.
const recent_days = 92

pub fn Outlook.add_caller(edit self, days: [DayNumber]) {
  claim every rhythm: Rhythm {
    if (old self).expects(rhythm) { @expects(rhythm) }
  }

  claim @expects_patterns_in(days)

  last = days.last() else return
  found = patterns.find(days)
  for pattern in found.patterns {
    @times_seen.get_or_insert(pattern.rhythm, 0) += pattern.times_seen
  }

  for day in found.one_offs {
    if last - day <= recent_days { @suspected.add(Rhythm.suggested_by(day, :quarterly)) }
  }
}

fn Outlook.strongest(self, cadence: Cadence) -> Rhythm? {
  candidates = @times_seen.entry_list().filter(entry => entry.key.cadence() == cadence)
  candidates.max_by(entry => entry.value)?.key
}

const month_end: Rhythm = :monthly(31)
const turn_of_quarter: List<Rhythm> = [:quarterly(3, 31), :quarterly(1, 1)]

// The rhythms that a trial is placed around. The last is long enough to include every weekly and
// monthly date wherever it's placed, and is stretched if it has to be to reach each quarterly one.
fn Outlook.aims(self, stage: Stage) -> List<Rhythm> {
  claim if stage is :five_weeks {
    every rhythm: Rhythm {
      if @suspected.has(rhythm) or (@times_seen.has(rhythm) and rhythm is :quarterly(_, _)) {
        result.has(rhythm)
      }
    }
  }

  match stage {
    :one_hour => []
    :two_days => if @strongest(:weekly) is some(weekly) { [weekly] } else { [] }
    :one_week => [@strongest(:monthly) else month_end]
    :five_weeks => {
      quarterly = @times_seen.keys().filter(seen => seen.cadence() is :quarterly)
      turn_of_quarter + quarterly + @suspected.keys()
    }
  }
}

// Returns the first plan that starts no sooner than `earliest`, keeps clear of `taken` and lasts
// for `at_least` this long.
pub fn choose(
  stage: Stage,
  outlook: Outlook,
  earliest: Moment,
  taken: [Span],
  at_least: Duration = 0s,
) -> Plan {
  claim result.starts >= earliest and result.ends >= result.starts + at_least
  claim result.stage == stage and coverage.has_likely_dates(result)
  claim if stage is :five_weeks {
    every rhythm: Rhythm {
      if outlook.expects(rhythm) { result.includes(rhythm) }
    }
  }

  var from = earliest
  loop {
    first = first_from(from, stage, outlook)
    plan = Plan { ..first, ends: max(first.ends, first.starts + at_least) }
    clash = taken.first_where(span => span.overlaps(plan.reserved())) else return plan
    from = clash.until
  }
}

fn first_from(earliest: Moment, stage: Stage, outlook: Outlook) -> Plan {
  claim result.stage == stage and coverage.has_likely_dates(result)
  claim if stage is :five_weeks {
    every rhythm: Rhythm {
      if outlook.expects(rhythm) { result.includes(rhythm) }
    }
  }

  aims = outlook.aims(stage)
  aimed = around(aims, stage, earliest)
  prove if stage is :five_weeks {
    aimed.includes(:quarterly(3, 31)) and aimed.includes(:quarterly(1, 1))
  }

  prove coverage.has_likely_dates(aimed)

  with_dates_of(outlook.times_seen.keys(), aimed)
}

// Returns the first plan that takes in a day of each of these rhythms.
fn around(aims: [Rhythm], stage: Stage, earliest: Moment) -> Plan {
  proved require aims.is_empty() or stage is not :one_hour
  claim result.stage == stage and result.dates.size == aims.size
  claim every day in result.dates { coverage.is_inside(day, result.starts, result.ends) }
  claim every aim in aims { result.includes(aim) }

  first_day = first_whole_day(earliest + stage.margin)
  dates = aims.map(aim => aim.next(first_day))
  var starts = earliest, ends = earliest + stage.length
  if dates.min() is some(first) and dates.max() is some(last) {
    starts = span_of(first).from - stage.margin
    ends = max(starts + stage.length, span_of(last).until + stage.margin)
  }

  prove every i, aim in aims { aim.falls_on(dates[i]) }
  Plan { stage, starts, ends, dates }
}

// Other patterns' dates count too, if they come once the pause has had time to begin.
fn with_dates_of(rhythms: [Rhythm], plan: Plan) -> Plan {
  claim result.stage == plan.stage and result.starts == plan.starts and result.ends == plan.ends
  claim every day in plan.dates { result.dates.has(day) }
  claim every day in result.dates {
    plan.dates.has(day) or coverage.is_inside(day, plan.starts, plan.ends)
  }

  claim if plan.stage is :five_weeks {
    every rhythm in rhythms { rhythm is :quarterly(_, _) or result.includes(rhythm) }
  }

  first_day = first_whole_day(plan.starts + grace)
  others = rhythms.map(rhythm => rhythm.next(first_day))
  var dates = plan.dates + others.filter(date => span_of(date).until <= plan.ends)
  dates.sort()
  dates.dedup()
  Plan { ..plan, dates }
}

fn first_whole_day(from: Moment) -> DayNumber {
  claim from <= span_of(result).from < from + 24h

  (from.round_up(24h) - Moment.epoch()) / 24h
}

pub data PlanSummary is Json {
  stage: Stage,
  starts: Moment,
  ends: Moment,
  likely_dates: List<Date>,
}

pub fn Plan.summary(self) -> PlanSummary {
  likely_dates = @dates.map(day => Date.from_day_number(day))
  PlanSummary { stage: @stage, starts: @starts, ends: @ends, likely_dates }
}
