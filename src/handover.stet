// Handing over the open files of an officer who has long been away.
part of state

const long_absence = 168h

// From when a supervisor may hand over the officer's open files, if they stay away.
pub fn Absence.handover_from(self) -> Moment { @since + long_absence }

// Both the button and the action ask this, so that they agree.
pub fn Absence.allows_handover(self, now: Moment) -> Bool { now - @since >= long_absence }

// The officer stays away, and is credited for each file, so their total stays as it was.
pub fn State.hand_over(edit self, _: Staff, tx: Tx, id: Str, reason: Reason) {
  claim succeeds
    == ((old self).has_been_away_a_week(id, tx.now)
      and any key: Text { old @files.row(key)?.stage == Stage.open(id) })
  claim if fails { identical(self, old self) }

  // It takes every one of their open files, and moves nobody else's.
  claim if succeeds {
    every key: Text {
      if old @files.row(key)?.stage == Stage.open(id) {
        @files.row(key)?.holder() != id
      } else {
        @files.row(key) == old @files.row(key)
      }
    }
  }

  claim if succeeds { @follows(old self, tx) }
  claim if succeeds { @is_stuck_only_at([], old self) }
  claim if succeeds { counts_add_up(old self, self) }

  @check_is_long_away(id, tx.now)
  open = @open_keys(id)
  if open.is_empty() { fail calls.invalid("{@name_of(id)} has no open files.") }

  prove @lists_open_files(open, id) and @files.row(open[0])?.stage == Stage.open(id)
  @record_with_reason(tx, :handover(id, open.size), id, reason)
  handover = @entries.size()
  prove @is_step_from(old self, tx)
  for done, key in open {
    invariant every other: Text {
      if open[..done].has(other) {
        @files.row(other)?.stage == Stage.waiting
      } else {
        @files.row(other) == old @files.row(other)
      }
    }

    invariant @has_been_away_a_week(id, tx.now) and @is_handover(handover, id, tx.user_id, tx.now)
    invariant @follows(old self, tx)
    invariant @is_stuck_only_at(open, old self)

    @hand_over_file(tx, key, id, handover)
  }

  @deal_again(tx, open)
  proof steps_pass_the_counts_rule(old self, self, tx.user_id, tx.now)
}

fn State.check_is_long_away(self, id: Str, now: Moment) {
  claim succeeds == @has_been_away_a_week(id, now)

  officer = @find_officer(id)
  if officer.presence != :away {
    fail calls.invalid(
      "{@name_of(id)} is {officer.presence.name}, so there's nothing to hand over."
    )
  }

  absence = officer.absence else fail calls.invalid("{@name_of(id)} hasn't started yet.")
  if not absence.allows_handover(now) {
    fail calls.invalid("{@name_of(id)} hasn't yet been away for seven full days.")
  }
}

fn State.hand_over_file(edit self, tx: Tx, key: Str, id: Str, handover: Int) {
  claim if (old self).has_been_away_a_week(id, tx.now)
      and (old self).is_handover(handover, id, tx.user_id, tx.now) {
    @is_step_from(old self, tx)
  }

  @release(tx, key, id)
  @add_to_credit(id, 1)
  _ = @record(tx, :file(key, :handed_over(id, handover)))
}
