// Rule 9 of NOTES.md: only the successor changes an interval.
part of state

fn interval_rules(before: State, after: State, edit tx: Tx) {
  successor_sets_intervals = after.services.all_changes(before.services, (_, was, service) => {
    was is none or was?.check_in_seconds == service?.check_in_seconds or tx.role >= successor_role
  })

  kept_successor_sets_intervals =
    tx.keeps_rule("only the successor changes an interval", successor_sets_intervals)
  proved require kept_successor_sets_intervals
}
