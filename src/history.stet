// What has happened to a service.
import json { Json }
import server/store
import ./expected_use { ExpectedUseSummary }
import ./hold { Hold, Person }
import ./plan { PlanSummary }
import ./trial { Setback }
import ./watch { Span }

// By service and position.
pub type History = store.Table<(Text, Int), Entry>

pub data Entry is Json { at: Moment, event: Event }

pub type Event =
  | registered
  | agent_key_issued
  | agent_was_silent(Span)
  | hold_placed(Hold)
  | hold_lifted(Lifting)
  | trial_scheduled(PlanSummary)
  | trial_started(PlanSummary)
  | trial_passed(Pass)
  | trial_inconclusive(Inconclusive)
  | trial_canceled(PlanSummary)
  | retired
  | restored
  | expected_use_added(ExpectedUseSummary)
  | expected_use_removed(Removal)
  | expected_use_came(ExpectedUseSummary)
  | expected_use_missed(ExpectedUseSummary)
  | expected_use_unwatched(ExpectedUseSummary)
  | interval_changed(IntervalChange)

pub Event is Json { tag = :member("type") }

pub data Lifting { hold: Hold, by: Person }
pub data Removal { expected_use: ExpectedUseSummary, by: Person }
pub data IntervalChange { by: Person, from_seconds: Int, to_seconds: Int }
pub data Pass { trial: PlanSummary, paused_seconds: Int }
pub data Inconclusive { trial: PlanSummary, why: Setback, waited_for: Text? = none }
