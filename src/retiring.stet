// Taking an officer out of the turn for good.
part of state

// This and a handover are the only ways to take open files from someone in the turn. Each takes all
// of them, so that it's no use for picking one out.
pub fn State.retire(edit self, _: Staff, tx: Tx, id: Str, reason: Reason) {
  claim if succeeds { @follows(old self, tx) }
  claim if succeeds { @is_stuck_only_at([], old self) }
  claim if succeeds { counts_add_up(old self, self) }

  @close_place(tx, id, reason)
  open = @open_keys(id)
  for key in open {
    invariant @is_retired(id)
    invariant @follows(old self, tx)
    invariant @is_stuck_only_at(open, old self)

    @take_back(tx, key, id)
  }

  @deal_again(tx, open)
  proof steps_pass_the_counts_rule(old self, self, tx.user_id, tx.now)
}

// Their place isn't given to anyone else.
fn State.close_place(edit self, tx: Tx, id: Str, reason: Reason) {
  claim if succeeds { @is_step_from(old self, tx) }

  @set_presence(id, :retired)
  @record_with_reason(tx, :roster(id, :retired), id, reason)
}

fn State.take_back(edit self, tx: Tx, key: Str, id: Str) {
  proved require @officers.row(id)?.presence == :retired
  claim @is_step_from(old self, tx)

  @release(tx, key, id)
  _ = @record(tx, :file(key, :taken_back(id)))
}
