// What has happened to a service.
import json { Json }
import ./watch { Span }

pub data Entry is Json { at: Moment, event: Event }

pub type Event = registered | agent_key_issued | agent_was_silent(Span)

pub Event is Json { tag = :member("type") }
