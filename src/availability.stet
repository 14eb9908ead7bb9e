// Marking officers away, and bringing them back with their credit.
part of state

pub fn State.mark_away(edit self, _: Staff, tx: Tx, id: Str, reason: Reason) {
  claim if succeeds { @is_step_from(old self, tx) }

  @set_presence(id, :away, absence: Absence { since: tx.now, mark: @mark })
  @record_with_reason(tx, :roster(id, :marked_away), id, reason)
}

// Everyone is back and credited before anything is dealt, so that they share the files that wait.
pub fn State.make_available(edit self, _: Staff, tx: Tx, ids: [Text]) {
  claim if succeeds { @follows(old self, tx) }
  claim if succeeds { @is_stuck_only_at([], old self) }
  claim if succeeds { counts_add_up(old self, self) }

  for id in ids {
    invariant @follows(old self, tx)
    invariant identical(@files, old @files)
    invariant every other: Text { not @is_retired(other) or (old self).is_retired(other) }

    @bring_back(tx, id)
  }

  @deal_waiting(tx)
  proof steps_pass_the_counts_rule(old self, self, tx.user_id, tx.now)
}

fn State.bring_back(edit self, tx: Tx, id: Str) {
  claim if succeeds { @is_step_from(old self, tx) }

  // The credit depends on the absence, which coming back erases.
  credit = @find_officer(id).credit_due(@mark)
  @set_presence(id, :available)
  @add_to_credit(id, credit)
  _ = @record(tx, :roster(id, :made_available_with(credit)))
}

fn State.set_presence(edit self, id: Str, presence: Presence, absence: Absence? = none) {
  officer = @find_officer(id)
  if officer.presence == presence or officer.presence == :retired {
    fail calls.invalid("{@name_of(id)} is already {officer.presence.name}.")
  }

  @officers.put(id, Officer { ..officer, presence, absence })
}

fn State.find_officer(self, id: Str) -> Officer {
  @officers.get(id) else fail calls.not_found("There's no such officer.")
}
