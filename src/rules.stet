// The rules that every change has to follow, including any that's added later. A change that breaks
// one saves nothing. Those with `proved require` are also proved for every mutation. The folder
// rules/ has them by subject.
//
// Only the first rule that a change breaks is reported, and rules.tests expects that one by name.
// So the order matters, both here and within each subject. A narrow rule has to come before a wider
// one that the same change would break, which is why the truth of the record comes last.
part of state

pub State is saved_state.Stored {
  keeps_members = true
  keeps_jobs = true
  staff_role = Role.supervisor.rank

  fn rules(before: State, after: State, edit tx: Tx) {
    // A new table won't compile until it's listed here.
    State { names: _, officers: _, files: _, entries: _, reasons: _, mark: _, has_mark } = after

    check_names(before, after, edit tx)
    check_officers(before, after, edit tx)
    check_files(before, after, edit tx)
    check_record(before, after, edit tx)

    // Opening older data is the one change that isn't made of recorded steps.
    if has_mark != before.has_mark { return check_opening(before, after, edit tx) }

    tx.guard_rule("the record says what happened", records_truly(before, after, tx))

    // Every deal is in turn, every entry is true, and nothing happens without one (steps.stet).
    // Keep this line here. Only a function with a `proved require` of its own passes its helpers'
    // on to the mutations.
    if not tx.skips_proof {
      proved require after.follows(before, tx)
    }
  }

  fn invariants(before: State, after: State, edit checks: saved_state.Checks) {
    kept_counts = checks.keeps_rule(
      "an officer's count is their open and finished files",
      counts_add_up(before, after),
    )
    proved require kept_counts

    checks.guard_rule("no two officers share a place", has_own_places(after))
  }
}

pub proof fn new_office_is_sound() {
  claim State {}.is_in_order() and State {}.has_true_mark()
  claim every key: Text { not State {}.is_stuck(key) }
}

fn is_supervisor(tx: Tx) -> Bool { tx.role >= Role.supervisor.rank }
