// Rule 6 of NOTES.md: a service passes every trial, with its likely dates, and plans move fairly.
part of state

fn trial_rules(before: State, after: State, edit tx: Tx) {
  no_step_skipped = after.services.all_changes(before.services, (_, was, service) => {
    progress.skips_no_step(was, service else return true, tx.now)
  })

  kept_no_step_skipped = tx.keeps_rule("no step is skipped", no_step_skipped)
  proved require kept_no_step_skipped

  dates_planned = after.services.all_changes(before.services, (_, was, service) => {
    coverage.plans_likely_dates(was, service else return true)
  })

  kept_dates_planned = tx.keeps_rule("a plan has its likely dates", dates_planned)
  proved require kept_dates_planned

  dates_watched = after.services.all_changes(before.services, (_, was, service) => {
    coverage.watches_likely_dates(was, service else return true, tx.now)
  })

  kept_dates_watched = tx.keeps_rule("no part of a likely date is missed", dates_watched)
  proved require kept_dates_watched

  notice_given = after.services.all_changes(before.services, (_, was, service) => {
    progress.plans_fairly(was, service else return true, tx.now)
  })

  kept_notice_given = tx.keeps_rule("a plan gives notice, and only moves up whole", notice_given)
  proved require kept_notice_given

  drops_noted = after.services.all_changes(before.services, (name, was, service) => {
    plan = was?.phase.plan() else return true
    service?.phase.plan() == plan
      or tx.now >= plan.ends
      or after.dropped_plans.get(before.dropped_plans.size()) == name
  })

  tx.guard_rule("rivals hear of a plan that's given up", drops_noted)

  if not tx.skips_proof {
    proved require if before.respects_holds() { drops_noted }
    proved require if before.plans_for_patterns() { after.plans_for_patterns() }
  }
}

// If this plan is for the last trial, it has a date for every pattern of every caller.
pub spec fn State.has_patterns_in(self, name: Str, plan: Plan) -> Bool {
  every caller: Text {
    if plan.stage is :five_weeks
        and @callers.row((name, caller)) is some(usage)
        and not usage.days.is_empty()
        and patterns.find(usage.days) returns found {
      every pattern in found.patterns { plan.includes(pattern.rhythm) }
    }
  }
}

pub spec fn State.plans_for_patterns(self) -> Bool {
  every name: Text {
    if @services.row(name) is some(service) and service.phase.plan() is some(plan) {
      @has_patterns_in(name, plan)
    }
  }
}
