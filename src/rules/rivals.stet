// Rule 4 of NOTES.md: services with a known caller in common are kept apart.
part of state

fn rival_rules(before: State, after: State, edit tx: Tx) {
  no_caller_lost = after.callers.all_changes(before.callers, (_, _, usage) => usage is not none)
  kept_no_caller_lost = tx.keeps_rule("a known caller stays known", no_caller_lost)
  proved require kept_no_caller_lost

  pause_tracked = after.services.all_changes(before.services, (_, was, service) => {
    progress.tracks_pause(was, service else return true, tx.now)
  })

  kept_pause_tracked = tx.keeps_rule("a pause counts until it's reported over", pause_tracked)
  proved require kept_pause_tracked

  stuck_tracked = after.services.all_changes(before.services, (_, was, service) => {
    progress.tracks_stuck(was else return true, service else return true, tx.now)
  })

  kept_stuck_tracked = tx.keeps_rule("only its check-ins say if a service is stuck", stuck_tracked)
  proved require kept_stuck_tracked

  // This asks the code that decides. `starts_trials_apart`, below, is proved without it.
  starts_apart = after.services.all_changes(before.services, (name, was, service) => {
    not is_on_trial(service) or is_on_trial(was) or rivals.paused_rival(after, name) is none
  })

  tx.guard_rule("no trial starts while a rival is paused", starts_apart)

  if not tx.skips_proof {
    proved require if before.keeps_trials_apart() { after.keeps_trials_apart() }
    proved require after.starts_trials_apart(before)
  }
}

fn is_on_trial(service: Service?) -> Bool { service?.phase is some(:on_trial(_)) }

// The caller is on record, or else the service has so many that it may have any.
pub spec fn State.knows_caller(self, name: Str, caller: Str) -> Bool {
  @callers.row((name, caller)) is not none or @callers.count_in(:under(name)) >= 2_000
}

pub spec fn State.share_a_caller(self, one: Str, other: Str) -> Bool {
  any caller: Text {
    caller != "" and @knows_caller(one, caller) and @knows_caller(other, caller)
  }
}

pub spec fn State.has_on_trial(self, name: Str) -> Bool {
  @services.row(name) is some(service) and service.phase is :on_trial(_)
}

// It isn't retired, and hasn't been reported running since it was last told to switch off.
pub spec fn State.awaits_resume(self, name: Str) -> Bool {
  @services.row(name) is some(service) and service.owes_resume and service.phase is not :retired
}

pub spec fn State.has_stuck(self, name: Str) -> Bool {
  @awaits_resume(name) and @services.row(name)?.is_stuck == true
}

pub spec fn State.has_stuck_rival(self, name: Str) -> Bool {
  any other: Text {
    other != name and @has_stuck(other) and @share_a_caller(name, other)
  }
}

// No two services with a known caller in common are on trial.
pub spec fn State.keeps_trials_apart(self) -> Bool {
  every one: Text {
    every other: Text {
      if one != other and @has_on_trial(one) and @has_on_trial(other) {
        not @share_a_caller(one, other)
      }
    }
  }
}

// No trial has started since `before` while a service with a caller in common may still be off.
pub spec fn State.starts_trials_apart(self, before: State) -> Bool {
  every one: Text {
    every other: Text {
      if one != other
          and @has_on_trial(one)
          and not before.has_on_trial(one)
          and @awaits_resume(other) {
        not @share_a_caller(one, other)
      }
    }
  }
}
