// The everyday work on files: registering, finishing and stepping aside.
part of state

pub fn State.register_all(edit self, tx: Tx, batch: [Reference]) {
  claim if succeeds { @follows(old self, tx) }
  claim if succeeds { counts_add_up(old self, self) }

  for reference in batch {
    invariant @follows(old self, tx)

    @register(tx, reference)
  }

  proof steps_pass_the_counts_rule(old self, self, tx.user_id, tx.now)
}

fn State.register(edit self, tx: Tx, reference: Reference) {
  claim if succeeds { @follows(old self, tx) }

  @check_may_register(tx.role, reference)
  file = File {
    reference: reference.text,
    number: @files.size() + 1,
    registered_at: tx.now,
    changed_at: tx.now,
  }

  @files.insert(reference.key, file)
  _ = @record(tx, :file(reference.key, :registered))
  prove @is_step_from(old self, tx)
  @deal_or_wait(tx, reference.key)
}

fn State.check_may_register(self, rank: Int, reference: Reference) {
  // A clerk can register any new file, whoever is available, and no file is registered twice.
  spec is_new = @files.row(reference.key) is none and every key: Text {
    if @files.row(key) is some(file) { not references.are_same(file.reference, reference.text) }
  }

  claim succeeds == (rank == Role.clerk.rank and is_new)

  check_is_clerk(rank)
  alike = @files.all_with_key(it => it.outline, references.outline(reference.text)).values()
  for earlier in alike {
    if references.are_same(earlier.reference, reference.text) { fail already_registered(earlier) }
  }

  if @files.get(reference.key) is some(earlier) { fail already_registered(earlier) }
}

fn already_registered(file: File) -> calls.CallError {
  calls.invalid("{file.reference} is already registered.", field: "typed")
}

// `shown` is how many times the file had left their desk when their screen was drawn.
pub fn State.finish(edit self, tx: Tx, key: Str, shown: TimesLeft) {
  // An officer can finish any open file of theirs, unless their screen has missed a reopening. That
  // changes nobody's count.
  claim succeeds
    == (old @files.row(key)?.stage == Stage.open(tx.user_id)
      and not freshness.has_missed_reopening((old self).moves(key, tx.user_id), shown))
  claim if succeeds { @files.row(key)?.stage == Stage.finished(tx.user_id) }
  claim identical(@officers, old @officers)
  claim if succeeds { @is_step_from(old self, tx) }

  file = @own_open_file(tx.user_id, key)
  if freshness.has_missed_reopening(@moves(key, tx.user_id), shown) {
    fail calls.invalid("{file.reference} has been reopened. Look at it again before you finish it.")
  }

  @files.put(key, File { ..file, stage: :finished(tx.user_id), changed_at: tx.now })
  _ = @record(tx, :file(key, :finished(tx.user_id)))
}

pub fn State.step_aside(edit self, tx: Tx, key: Str, reason: Reason) {
  // An officer can step aside from any open file of theirs, even if nobody else could take it.
  claim succeeds == (old @files.row(key)?.stage == Stage.open(tx.user_id))
  claim if succeeds {
    @files.row(key) is some(after)
      and after.stepped_aside.has(tx.user_id)
      and after.holder() != tx.user_id
  }

  claim if succeeds {
    (@officers.row(tx.user_id)?.count else 0) == (old @officers.row(tx.user_id)?.count else 0) - 1
  }

  claim if succeeds { @follows(old self, tx) }

  _ = @own_open_file(tx.user_id, key)
  @release(tx, key, tx.user_id, is_stepping_aside: true)
  @record_with_reason(tx, :file(key, :stepped_aside(tx.user_id)), tx.user_id, reason)
  prove @is_step_from(old self, tx)
  @deal_or_wait(tx, key)
}
