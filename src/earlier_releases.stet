// All that the server does only for data that an earlier release saved. The store's rules have to
// allow for such data too, and do so apart from this, by `progress.has_undated_switch_off`.
import server/rules
import ./history { History }
import ./service { Service }
import ./state { database }

// The first release saved no files, and wrote one up for each download. This saves those. If it
// can't, the server still starts, since a service may be waiting to be restored.
pub fn save_missing_evidence() {
  for (name, number) in database.state().retirements.all().keys() {
    if database.state().evidence_files.has((name, number)) { continue }
    database.change(
      rules.no_caller(),
      (state, _) => state.write_evidence_file(name, number),
    ) catch e {
      Log.line("couldn't save evidence {number} for {name}, and will try at the next start: {e}")
    }
  }
}

// Earlier releases saved neither the start of a switch-off nor the agent's last answer. One that
// they left open is taken to have begun with the latest trial. The walk goes backward, so the
// answer is settled by the first hold or plan after that, which is what ended the trial or the
// retirement.
pub fn date_switch_off(edit service: Service, name: Str, history: History) {
  claim if not (old service).owes_resume or (old service).off_since is not none {
    identical(service, old service)
  }

  if not service.owes_resume or service.off_since is not none { return }
  for row in history.all().under(name).reversed() {
    entry = row.value()
    match entry.event {
      :trial_started(_) => {
        service.off_since = entry.at
        return
      }
      :trial_scheduled(_) => service.was_told_to_run = true
      :hold_placed(hold) => {
        has_checked_in_since = service.watch.last_check_in is some(last) and last > entry.at
        service.was_told_to_run = hold.kind is :call or has_checked_in_since
      }
      else => {}
    }
  }
}

// Earlier releases didn't count the plans that were given up, so there may be room for one of
// theirs to move. Every check-in now saves that count.
pub fn may_have_left_room(service: Service) -> Bool { service.drops_seen is none }
