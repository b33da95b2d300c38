// Rule 1 of NOTES.md: a hold keeps its service running, until its owner or the successor lifts it.
part of state

fn hold_rules(before: State, after: State, edit tx: Tx) {
  holds_respected = after.holds.all_changes(before.holds, ((name, _), _, hold) => {
    hold is none or after.services.get(name)?.phase == :held
  })
    and after.services.all_changes(before.services, (name, _, service) => {
      service?.phase == :held or after.holds.count_under(name) == 0
    })

  tx.guard_rule("a service that has a hold is held", holds_respected)

  only_own_lifted = after.holds.all_old_rows(
    before.holds,
    hold => tx.role >= successor_role or hold.by?.id == tx.user_id,
  )

  kept_only_own_lifted =
    tx.keeps_rule("only whoever placed a hold, or the successor, lifts it", only_own_lifted)
  proved require kept_only_own_lifted

  if not tx.skips_proof {
    proved require if before.respects_holds() { after.respects_holds() }
  }
}

pub spec fn State.has_hold(self, name: Str) -> Bool {
  any id: Text { @holds.row((name, id)) is not none }
}

pub spec fn State.is_held(self, name: Str) -> Bool {
  @services.row(name)?.phase == :held and @holds.count_in(:under(name)) > 0
}

// A service that has a hold is held.
pub spec fn State.respects_holds(self) -> Bool {
  every key: (Text, Text) {
    if @holds.row(key) is not none {
      @services.row(key.0) is some(service) and service.phase is :held
    }
  }
}

pub spec fn State.keeps_holds_of(self, before: State) -> Bool {
  every key: (Text, Text) {
    if before.holds.row(key) is some(hold) { @holds.row(key) == hold }
  }
}
