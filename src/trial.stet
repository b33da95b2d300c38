// A shutdown that's under way, and whether it has shown anything.
import ./plan { Plan, grace, span_of }
import ./watch { Elapsed, Span }

// `paused` counts only the time that the agent was watching with the service paused.
pub data Trial { plan: Plan, paused: Elapsed = 0s }

// Why a trial has to be planned again.
pub type Setback =
  | start_missed
  | rival_still_paused
  | likely_date_not_watched
  | too_little_time_watched

pub type Verdict = undecided | passed | inconclusive(Setback)

// Records the time from the `last` check-in to this one. `paused` is that time if the agent vouched
// for it and had the service paused, and otherwise none.
pub fn Trial.record(edit self, last: Moment, now: Moment, paused: Duration?) -> Verdict {
  claim @plan == old @plan and @paused == old @paused + (paused else 0s)
  claim if result is :passed { now >= @plan.ends and @paused >= @plan.ends - @plan.starts }

  // It may lose 12 hours, and no more.
  claim if result is :undecided { now - @plan.starts - @paused <= 12h }
  claim if result is :inconclusive(:too_little_time_watched) { now - @plan.starts - @paused > 12h }

  // A trial can't go on once any part of a likely date has been missed.
  claim if paused is none and any date in @plan.dates {
    min(last, now) < span_of(date).until and span_of(date).from < max(last, now)
  } {
    result is :inconclusive(_)
  }

  if paused is some(time) {
    @paused += time
  } else {
    unwatched = Span { from: min(last, now), until: max(last, now) }
    if @plan.dates.any(date => span_of(date).overlaps(unwatched)) {
      return :inconclusive(:likely_date_not_watched)
    }
  }

  if now >= @plan.ends and @paused >= @plan.ends - @plan.starts { return :passed }
  lost = now - @plan.starts - @paused
  if lost > grace { :inconclusive(:too_little_time_watched) } else { :undecided }
}
