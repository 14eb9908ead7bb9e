// What people do to files.
part of state

pub fn State.register(edit self, tx: Tx, reference: Reference) {
  claim if succeeds { @follows(old self, tx) }

  @check_may_register(tx.role, reference.key)
  file = File {
    reference: reference.text,
    number: @files.size() + 1,
    registered_at: tx.now,
    changed_at: tx.now,
  }

  @files.insert(reference.key, file)
  _ = @record(tx, :file(reference.key, :registered))
  prove @is_step_from(old self, tx)
  @deal_or_wait(tx, reference.key)
}

fn State.check_may_register(self, rank: Int, key: Str) {
  // A clerk can register any new file, whoever is available, and no file is registered twice.
  claim succeeds == (rank == Role.clerk.rank and @files.row(key) is none)

  check_is_clerk(rank)
  if @files.get(key) is some(earlier) {
    fail calls.invalid("{earlier.reference} is already registered.", field: "typed")
  }
}

pub fn State.finish(edit self, tx: Tx, key: Str) {
  // An officer can finish any open file of theirs, and that changes nobody's count.
  claim succeeds == (old @files.row(key)?.stage == Stage.open(tx.user_id))
  claim if succeeds { @files.row(key)?.stage == Stage.finished(tx.user_id) }
  claim identical(@officers, old @officers)
  claim if succeeds { @is_step_from(old self, tx) }

  file = @own_open_file(tx.user_id, key)
  @files.put(key, File { ..file, stage: :finished(tx.user_id), changed_at: tx.now })
  _ = @record(tx, :file(key, :finished(tx.user_id)))
}

pub fn State.step_aside(edit self, tx: Tx, key: Str, reason: Reason) {
  // An officer can step aside from any open file of theirs, even if nobody else could take it.
  claim succeeds == (old @files.row(key)?.stage == Stage.open(tx.user_id))
  claim if succeeds {
    @files.row(key) is some(after)
      and after.stepped_aside.has(tx.user_id)
      and after.holder() != tx.user_id
  }

  claim if succeeds {
    (@officers.row(tx.user_id)?.count else 0) == (old @officers.row(tx.user_id)?.count else 0) - 1
  }

  claim if succeeds { @follows(old self, tx) }

  file = @own_open_file(tx.user_id, key)
  @release(tx, key, file.stepped_aside + [copy tx.user_id])
  @record_with_reason(tx, :file(key, :stepped_aside(tx.user_id)), tx.user_id, reason)
  prove @is_step_from(old self, tx)
  @deal_or_wait(tx, key)
}
