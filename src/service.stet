// A service that may be retired.
import ./watch { Watch }

// Names go in paths and file names, and have only one spelling.
pub type Name = Text where is_name(it), "must be 1 to 100 of a-z, 0-9, - and _"

fn is_name(text: Str) -> Bool {
  1 <= text.size <= 100 and text.bytes.all(byte => byte is 'a'..='z' | '0'..='9' | '-' | '_')
}

pub type Description = Text where it.size <= 4_000
pub type CheckInSeconds = Int where 1 <= it <= 3_600

pub type Phase =
  | observing
  | held  // It has a hold, and so keeps running.

pub fn Phase.status(self) -> Str {
  match self {
    :observing => "observing"
    :held => "held"
  }
}

pub data Service {
  description: Description,
  check_in_seconds: CheckInSeconds,
  watch: Watch = Watch {},
  phase: Phase = :observing,
}

// An agent is silent once it has missed three check-ins.
pub fn Service.silence_limit(self) -> Duration { 3s * @check_in_seconds }
