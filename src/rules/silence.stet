// Rule 3 of NOTES.md: time when an agent was silent is no evidence of disuse.
part of state

fn silence_rules(before: State, after: State, edit tx: Tx) {
  no_silence_counted = after.services.all_changes(before.services, (_, was, service) => {
    progress.counts_no_silence(was, service else return true, tx.now)
  })

  kept_no_silence_counted = tx.keeps_rule("silence is never counted", no_silence_counted)
  proved require kept_no_silence_counted

  no_silence_excused = after.services.all_changes(before.services, (_, was, service) => {
    progress.excuses_no_silence(was else return true, service else return true, tx.now)
  })

  kept_no_silence_excused = tx.keeps_rule("a new interval excuses no silence", no_silence_excused)
  proved require kept_no_silence_excused

  silences_recorded = after.services.all_changes(before.services, (name, was, service) => {
    added = after.silences.get((name, before.silences.count_under(name)))
    progress.records_silence(
      was?.watch else Watch {},
      service?.watch else return true,
      added,
      tx.now,
    )
  }) and after.silences.all_old_rows(before.silences, _ => false)

  kept_silences_recorded = tx.keeps_rule("every silence stays on record", silences_recorded)
  proved require kept_silences_recorded
}

// Its agent has checked in since this date, and no part of the date was in a silence.
pub spec fn State.watched_all_of(self, name: Str, watch: Watch, date: Int) -> Bool {
  watch.last_check_in is some(last)
    and last - Moment.epoch() >= 24h * (date + 1)
    and (if watch.broken_since is some(from) { is_outside(from, last, date) })
    and every n: Int {
      if @silences.row((name, n)) is some(span) { is_outside(span.from, span.until, date) }
    }
}

// No time between these two is on the date.
spec fn is_outside(one: Moment, other: Moment, date: Int) -> Bool {
  one == other
    or max(one, other) - Moment.epoch() <= 24h * date
    or min(one, other) - Moment.epoch() >= 24h * (date + 1)
}
