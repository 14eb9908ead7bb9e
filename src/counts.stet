// Lemmas which show that any series of steps keeps each officer's count equal to their files, as
// `State.invariants` requires.
part of state

// The prover can work this out for a simple mutation, but one that deals in a loop has to cite it.
proof fn steps_pass_the_counts_rule(before: State, after: State, by: Str, at: Moment) {
  require has_steps(before, after, by, at)
  claim counts_add_up(before, after)

  steps_keep_counts(before, after, by, at)
  sums_are_enough(before, after)
}

// The sum has to be written out here, in just the form that `totals_match` gives it.
proof fn sums_are_enough(before: State, after: State) {
  require after.officers.has_same_origin(before.officers), after.files.has_same_origin(before.files)
  require every id: Text {
    after.files.sum_change(before.files, file => if (file.holder() else "") == id {
      if file.holder() is none { 0 } else { 1 }
    } else {
      0
    }) == after.count_of(id) - before.count_of(id)
  }

  claim counts_add_up(before, after)
}

proof fn steps_keep_counts(before: State, after: State, by: Str, at: Moment) {
  require has_steps(before, after, by, at)
  decreases after.entries.size()
  claim counts_follow_files(before, after)

  prove every last: State {
    if is_last_stop(before, last, after, by, at) { counts_follow_files(before, after) }
  } by {
    steps_keep_counts(before, last, by, at)
    prove counts_follow_files(last, after)
  }
}

// Each officer's count has moved by as much as the number of files that are theirs.
spec fn counts_follow_files(before: State, after: State) -> Bool {
  after.officers.has_same_origin(before.officers)
    and after.files.has_same_origin(before.files)
    and every id: Text {
      after.files.sum_change(before.files, file => if (file.holder() else "") == id {
        if file.holder() is none { 0 } else { 1 }
      } else {
        0
      }) == after.count_of(id) - before.count_of(id)
    }
}
