// Reopening a finished file.
part of state

// The file never left its officer's count, so giving it back to them uses no turn.
pub fn State.reopen(edit self, staff: Staff, tx: Tx, key: Str, reason: Reason) {
  // Any finished file can be reopened, however old, unless its officer is away. A refusal changes
  // nothing.
  claim succeeds
    == (old @files.row(key)?.stage is some(:finished(finisher))
      and old @officers.row(finisher)?.presence != :away)
  claim if fails { identical(self, old self) }
  claim every other: Text { other == key or @files.row(other) == old @files.row(other) }

  // Unless they've retired, whoever finished it has it open, and nobody's turn has moved.
  claim if succeeds and old @files.row(key)?.stage is some(:finished(finisher)) {
    if old @officers.row(finisher)?.presence == :retired {
      @files.row(key)?.stage is some(:waiting | :open(_)) and @files.row(key)?.holder() != finisher
    } else {
      @files.row(key)?.stage == Stage.open(finisher)
        and identical(@officers, old @officers)
        and @mark == old @mark
    }
  }

  claim if succeeds { @follows(old self, tx) }

  file = @any_file(staff, key)
  :finished(id) = file.stage else fail calls.invalid(
    "{file.reference} is {file.stage.status().name}, and only a finished file can be reopened."
  )

  // Otherwise a supervisor could pick one file to hand over, when a favored officer is next.
  if @officers.get(id)?.presence == :away {
    fail calls.invalid(status.reopening_waits_for(@name_of(id)))
  }

  @files.put(key, File { ..file, stage: :open(id), changed_at: tx.now })
  @record_with_reason(tx, :file(key, :reopened(id)), id, reason)
  prove @is_step_from(old self, tx)

  // Someone who has retired would never work on it, so it goes the way of their other open files.
  if @is_retired(id) {
    @take_back(tx, key, id)
    @deal_or_wait(tx, key)
  }
}
