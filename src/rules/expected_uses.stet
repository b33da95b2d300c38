// Rule 2 of NOTES.md: a service waits for its expected uses, which not just anyone can remove.
part of state

fn expected_use_rules(before: State, after: State, edit tx: Tx) {
  uses_awaited = after.expected_uses.all_changes(before.expected_uses, ((name, _), _, entry) => {
    entry is none or is_waiting(after.services.get(name))
  })
    and after.services.all_changes(before.services, (name, _, service) => {
      is_waiting(service) or after.expected_uses.count_under(name) == 0
    })

  tx.guard_rule("a service waits for its expected uses", uses_awaited)

  // The store can't see a check-in's uses, so `lifecycle.check_in` claims which entries it closes.
  only_own_removed = after.expected_uses.all_changes(
    before.expected_uses,
    ((name, _), was, entry) => {
      owner = was?.added_by() else return true
      if entry is some(kept) { return kept.added_by() == owner and kept.date == was?.date }
      tx.role >= successor_role
        or owner.id == tx.user_id
        or after.services.get(name)?.watch.last_check_in == tx.now
    },
  )

  kept_only_own_removed =
    tx.keeps_rule("only whoever expects a use, or the successor, removes it", only_own_removed)
  proved require kept_only_own_removed

  if not tx.skips_proof {
    proved require if before.awaits_expected_uses() { after.awaits_expected_uses() }
  }
}

fn is_waiting(service: Service?) -> Bool { service?.phase is some(:observing | :held) }

pub spec fn State.has_expected_use(self, name: Str) -> Bool {
  any id: Text { @expected_uses.row((name, id)) is not none }
}

// A service that has an expected use is running, with no plan.
pub spec fn State.awaits_expected_uses(self) -> Bool {
  every key: (Text, Text) {
    if @expected_uses.row(key) is not none {
      @services.row(key.0) is some(service) and service.phase is :observing | :held
    }
  }
}

// Each colleague's entry that's still open has the date and the owner that it had `before`.
pub spec fn State.keeps_owners_of(self, before: State) -> Bool {
  every key: (Text, Text) {
    if before.expected_uses.row(key) is some(was)
        and was.source is :colleague(_)
        and @expected_uses.row(key) is some(kept) {
      kept.added_by() == was.added_by() and kept.date == was.date
    }
  }
}

pub spec fn State.keeps_colleagues_entries_of(self, before: State) -> Bool {
  every key: (Text, Text) {
    if before.expected_uses.row(key)?.source is some(:colleague(_)) {
      @expected_uses.row(key) == before.expected_uses.row(key)
    }
  }
}
