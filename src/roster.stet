// Who takes part in the turn, and who is available.
part of state

// Returns why this account can't be given this role, or none if it can.
pub fn State.role_refusal(self, _: Staff, id: Str, role: Role) -> Text? {
  match (role, @officers.get(id)?.presence) {
    (:officer, some(:retired)) => "{@name_of(id)} has been retired, and can't rejoin the turn."
    (:clerk | :supervisor, some(:available | :away)) =>
      "{@name_of(id)} has a place in the turn. Retire them from it first."
    else => none
  }
}

// A new officer takes the last place in the fixed order. One who has a place keeps it.
pub fn State.give_place(edit self, tx: Tx, id: Str) {
  claim @follows(old self, tx)

  if @officers.has(id) { return }
  @officers.insert(id, Officer { place: @officers.size() + 1 })
  _ = @record(tx, :roster(id, :joined))
  prove @is_step_from(old self, tx)
}

pub fn State.mark_away(edit self, _: Staff, tx: Tx, id: Str, reason: Reason) {
  claim if succeeds { @is_step_from(old self, tx) }

  _ = @set_presence(id, :away, absence: Absence { since: tx.now, mark: @mark })
  @record_with_reason(tx, :roster(id, :marked_away), id, reason)
}

// Everyone is back and credited before anything is dealt, so that they share the files that wait.
pub fn State.make_available(edit self, _: Staff, tx: Tx, ids: [Text]) {
  claim if succeeds { @follows(old self, tx) }
  claim if succeeds { @is_stuck_only_at([], old self) }
  claim if succeeds { counts_add_up(old self, self) }

  for id in ids {
    invariant @follows(old self, tx)
    invariant identical(@files, old @files)
    invariant every other: Text { not @is_retired(other) or (old self).is_retired(other) }

    @bring_back(tx, id)
  }

  @deal_waiting(tx)
  proof steps_pass_the_counts_rule(old self, self, tx.user_id, tx.now)
}

fn State.bring_back(edit self, tx: Tx, id: Str) {
  claim if succeeds { @is_step_from(old self, tx) }

  credit = @set_presence(id, :available).credit_due(@mark)
  @add_to_credit(id, credit)
  _ = @record(tx, :roster(id, :made_available_with(credit)))
}

// This and a handover are the only ways to take open files from someone in the turn. Each takes all
// of them, so that it's no use for picking one out.
pub fn State.retire(edit self, _: Staff, tx: Tx, id: Str, reason: Reason) {
  claim if succeeds { @follows(old self, tx) }
  claim if succeeds { @is_stuck_only_at([], old self) }
  claim if succeeds { counts_add_up(old self, self) }

  @close_place(tx, id, reason)
  open = @open_keys(id)
  for key in open {
    invariant @is_retired(id)
    invariant @follows(old self, tx)
    invariant @is_stuck_only_at(open, old self)

    @take_back(tx, key, id)
  }

  @deal_again(tx, open)
  proof steps_pass_the_counts_rule(old self, self, tx.user_id, tx.now)
}

fn State.take_back(edit self, tx: Tx, key: Str, id: Str) {
  proved require @officers.row(id)?.presence == :retired
  claim @is_step_from(old self, tx)

  file = @file(key)
  if file.stage != :open(id) { panic("the index has only their open files") }
  @release(tx, key, file.stepped_aside)
  _ = @record(tx, :file(key, :taken_back(id)))
}

// The officer stays away, and is credited for each file, so their total stays as it was.
pub fn State.hand_over(edit self, _: Staff, tx: Tx, id: Str, reason: Reason) {
  claim succeeds
    == ((old self).has_been_away_a_week(id, tx.now)
      and any key: Text { old @files.row(key)?.stage == Stage.open(id) })
  claim if fails { identical(self, old self) }

  // It takes every one of their open files, and moves nobody else's.
  claim if succeeds {
    every key: Text {
      if old @files.row(key)?.stage == Stage.open(id) {
        @files.row(key)?.holder() != id
      } else {
        @files.row(key) == old @files.row(key)
      }
    }
  }

  claim if succeeds { @follows(old self, tx) }
  claim if succeeds { @is_stuck_only_at([], old self) }
  claim if succeeds { counts_add_up(old self, self) }

  @check_is_long_away(id, tx.now)
  open = @open_keys(id)
  if open.is_empty() { fail calls.invalid("{@name_of(id)} has no open files.") }

  prove @lists_open_files(open, id) and @files.row(open[0])?.stage == Stage.open(id)
  @record_with_reason(tx, :handover(id, open.size), id, reason)
  handover = @entries.size()
  prove @is_step_from(old self, tx)
  for done, key in open {
    invariant every other: Text {
      if open[..done].has(other) {
        @files.row(other)?.stage == Stage.waiting
      } else {
        @files.row(other) == old @files.row(other)
      }
    }

    invariant @has_been_away_a_week(id, tx.now) and @is_handover(handover, id, tx.user_id, tx.now)
    invariant @follows(old self, tx)
    invariant @is_stuck_only_at(open, old self)

    @hand_over_file(tx, key, id, handover)
  }

  @deal_again(tx, open)
  proof steps_pass_the_counts_rule(old self, self, tx.user_id, tx.now)
}

fn State.check_is_long_away(self, id: Str, now: Moment) {
  claim succeeds == @has_been_away_a_week(id, now)

  officer = @officers.get(id) else fail calls.not_found("There's no such officer.")
  if officer.presence != :away {
    fail calls.invalid(
      "{@name_of(id)} is {officer.presence.name}, so there's nothing to hand over."
    )
  }

  absence = officer.absence else fail calls.invalid("{@name_of(id)} hasn't started yet.")
  if now - absence.since < long_absence {
    fail calls.invalid("{@name_of(id)} hasn't yet been away for seven full days.")
  }
}

fn State.hand_over_file(edit self, tx: Tx, key: Str, id: Str, handover: Int) {
  claim if (old self).has_been_away_a_week(id, tx.now)
      and (old self).is_handover(handover, id, tx.user_id, tx.now) {
    @is_step_from(old self, tx)
  }

  file = @file(key)
  if file.stage != :open(id) { panic("the index has only their open files") }
  @release(tx, key, file.stepped_aside)
  @add_to_credit(id, 1)
  _ = @record(tx, :file(key, :handed_over(id, handover)))
}

// The keys of an officer's open files, oldest first.
fn State.open_keys(self, id: Str) -> List<Text> {
  claim @lists_open_files(result, id)

  @files.all_with_key(it => it.open, id).keys().sorted_by(key => @file(key).number)
}

// Takes an officer out of the turn for good. Their place isn't given to anyone else.
fn State.close_place(edit self, tx: Tx, id: Str, reason: Reason) {
  claim if succeeds { @is_step_from(old self, tx) }

  _ = @set_presence(id, :retired)
  @record_with_reason(tx, :roster(id, :retired), id, reason)
}

// Returns the officer as they were before.
fn State.set_presence(edit self, id: Str, presence: Presence, absence: Absence? = none) -> Officer {
  officer = @officers.get(id) else fail calls.not_found("There's no such officer.")
  if officer.presence == presence or officer.presence == :retired {
    fail calls.invalid("{@name_of(id)} is already {officer.presence.name}.")
  }

  @officers.put(id, Officer { ..officer, presence, absence })
  officer
}
