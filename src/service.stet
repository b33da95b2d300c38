// A service that may be retired.
import server/store
import ./plan { Plan }
import ./trial { Trial }
import ./watch { Watch }

// Names go in paths and file names, and have only one spelling.
pub type Name = Text where is_name(it), "must be 1 to 100 of a-z, 0-9, - and _"

fn is_name(text: Str) -> Bool {
  1 <= text.size <= 100 and text.bytes.all(byte => byte is 'a'..='z' | '0'..='9' | '-' | '_')
}

pub type Description = Text where it.size <= 4_000
pub type CheckInSeconds = Int where 1 <= it <= 3_600

pub type Phase =
  | observing
  | scheduled(Plan)
  | on_trial(Trial)
  | retired
  | held  // It has a hold, and so keeps running.

pub fn Phase.status(self) -> Str {
  match self {
    :observing => "observing"
    :scheduled(_) => "scheduled"
    :on_trial(_) => "on_trial"
    :retired => "retired"
    :held => "held"
  }
}

pub fn Phase.plan(self) -> Plan? {
  match self {
    :scheduled(plan) => plan
    :on_trial(trial) => trial.plan
    :observing | :retired | :held => none
  }
}

// What an agent is told to do with its service.
pub type Order = run | pause | retire

pub table Phase.order(self) -> Order {
  :on_trial(_)                         => :pause
  :retired                             => :retire
  :observing or :scheduled(_) or :held => :run
}

// A change of interval that the agent will learn of in its next answer.
pub data UntoldChange {
  last_told_seconds: CheckInSeconds,
  agent_was_silent: Bool,  // when this change, or an earlier untold one, was made
}

pub data Service {
  description: Description,
  check_in_seconds: CheckInSeconds,
  watch: Watch = Watch {},
  phase: Phase = :observing,
  is_paused: Bool = false,  // as its agent last reported

  // A switch-off lasts from an order to switch it off until it's seen running again. `owes_resume`
  // says whether one is open, and `off_since` when it began. They can't be one optional, since
  // earlier releases saved only the first. Such a switch-off has no date until its next check-in,
  // when earlier_releases.stet finds one in the history.
  owes_resume: Bool = false,
  off_since: Moment? = none,
  was_told_to_run: Bool = false,  // at its last check-in, whatever its phase has become since
  is_stuck: Bool = false,         // It has stayed off after an order to run.

  // How many of the State's `dropped_plans` its plan allows for. It's none until it checks in with
  // a release that counts them.
  drops_seen: Int? = none,
  untold_change: UntoldChange? = none,
}

// Every check-in of a trial looks for stuck services, so it shouldn't have to read all the others.
pub data ServiceIndexes { is_stuck: store.Index<Bool> }

pub ServiceIndexes is store.Indexes<Text, Service> {
  fn add_keys(edit self, _name: Text, service: Service) { @is_stuck.add(service.is_stuck) }
}

// An agent is silent once it has missed three check-ins. Until it's told of a new interval, it may
// keep to the longer of the two, but that can't excuse a silence that had already begun.
pub fn Service.silence_limit(self) -> Duration {
  change = @untold_change else return 3s * @check_in_seconds
  if change.agent_was_silent { return 3s * change.last_told_seconds }
  3s * max(change.last_told_seconds, @check_in_seconds)
}

// A whole quarter shows any quarterly job at least once. Two quiet weeks rule out weekly use.
pub const observation = 24h * 92
pub const quiet_needed = 24h * 14

pub fn Service.is_ready_for_trials(self) -> Bool {
  @watch.watched >= observation and @watch.quiet >= quiet_needed
}

// Whether our orders may have had it switched off at any time since its last check-in. A pause
// outlasts its trial, and a check-in doesn't say when it ended.
pub fn Service.may_be_off(self) -> Bool { @phase.order() is not :run or @owes_resume }

// A rival's trial waits until this service is running again, which a retired one won't be.
pub fn Service.keeps_rivals_waiting(self) -> Bool { @may_be_off() and @phase is not :retired }
