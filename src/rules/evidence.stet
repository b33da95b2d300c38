// Rule 8 of NOTES.md: every retirement has its evidence, which never changes.
part of state

fn evidence_rules(before: State, after: State, edit tx: Tx) {
  history_fixed = after.history.all_old_rows(before.history, _ => false)
  kept_history_fixed = tx.keeps_rule("history is never rewritten", history_fixed)
  proved require kept_history_fixed

  evidence_filed = after.services.all_changes(before.services, (name, was, service) => {
    service?.phase != :retired
      or was?.phase == :retired
      or after.retirements.count_under(name) > before.retirements.count_under(name)
  })
    and after.retirements.all_changes(
      before.retirements,
      (key, _, _) => after.evidence_files.has(key),
    )

  kept_evidence_filed = tx.keeps_rule("every retirement has its evidence", evidence_filed)
  proved require kept_evidence_filed

  evidence_fixed = after.retirements.all_old_rows(before.retirements, _ => false)
    and after.evidence_files.all_old_rows(before.evidence_files, _ => false)

  kept_evidence_fixed = tx.keeps_rule("evidence is never rewritten", evidence_fixed)
  proved require kept_evidence_fixed
}

pub spec fn State.keeps_history_of(self, before: State) -> Bool {
  every key: (Text, Int) {
    if before.history.row(key) is not none { identical(@history.row(key), before.history.row(key)) }
  }
}
