// What has happened to a service.
import json { Json }
import ./hold { Hold, Person }
import ./watch { Span }

pub data Entry is Json { at: Moment, event: Event }

pub type Event =
  | registered
  | agent_key_issued
  | agent_was_silent(Span)
  | hold_placed(Hold)
  | hold_lifted(Lifting)

pub Event is Json { tag = :member("type") }

pub data Lifting { hold: Hold, by: Person }
