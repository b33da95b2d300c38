// Rule 5 of NOTES.md: a call to a service that's switched off holds it, however late it's reported.
part of state

fn call_rules(before: State, after: State, edit tx: Tx) {
  offs_recorded = after.services.all_changes(before.services, (name, was, service) => {
    added = after.switch_offs.get((name, before.switch_offs.count_under(name)))
    progress.records_switch_off(was, service else return true, added, tx.now)
  }) and after.switch_offs.all_old_rows(before.switch_offs, _ => false)

  kept_offs_recorded = tx.keeps_rule("every switch-off stays on record", offs_recorded)
  proved require kept_offs_recorded

  use_starts_over = after.callers.all_changes(before.callers, ((name, _), _, _) => {
    after.services.get(name) is some(service) and progress.is_back_at_start(service)
  })

  kept_use_starts_over = tx.keeps_rule("a use starts the trials over", use_starts_over)
  proved require kept_use_starts_over

  need_holds = after.callers.all_changes(before.callers, ((name, _), _, _) => {
    not progress.may_have_been_off(before.services.get(name)) or after.holds.count_under(name) > 0
  })

  kept_need_holds = tx.keeps_rule("a use of a service that's off holds it", need_holds)
  proved require kept_need_holds
}

pub spec fn State.was_off_at(self, name: Str, at: Moment) -> Bool {
  (@services.row(name) is some(service) and service.off_since is some(from) and from <= at)
    or any n: Int {
      @switch_offs.row((name, n)) is some(span) and span.from <= at <= span.until
    }
}
