// The rule on opening data from before there were credits, which ../opening.stet does.
part of state

fn check_opening(before: State, after: State, edit tx: Tx) {
  tx.guard_rule("saved data opens as it stood", only_starts_mark(before, after))

  // Once main has opened the data, no change comes this way, so each has to be made of steps.
  if not tx.skips_proof {
    proved require not before.has_mark
  }
}

// With no new entry, no file can have changed either.
fn only_starts_mark(before: State, after: State) -> Bool {
  highest = before.officers.all().values().map(it => it.count).max() else 0
  only_absences = after.officers.all_changes(before.officers, (_, old_officer, new_officer) => {
    officer = new_officer else return false
    old_officer == Officer { ..officer, presence: :away, absence: none }
      and officer.absence?.mark == highest
  })

  after.has_mark
    and after.mark == highest
    and only_absences
    and after.entries.size() == before.entries.size()
}
