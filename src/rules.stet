// The rules that every change has to follow, including any that's added later. A change that breaks
// one saves nothing. Those with `proved require` are also proved for every mutation.
part of state

pub State is saved_state.Stored {
  keeps_members = true
  keeps_jobs = true
  staff_role = Role.supervisor.rank

  fn rules(before: State, after: State, edit tx: Tx) {
    // A new table won't compile until it's listed here.
    State { names, officers: _, entries, reasons } = after

    only_own_name = names.all_changes(before.names, (id, _, _) => id == tx.user_id)
    tx.guard_rule(
      "only a supervisor can set someone else's name",
      only_own_name or is_supervisor(tx),
    )

    kept_order = tx.keeps_rule("the fixed order never changes", keeps_order(before, after))
    proved require kept_order

    kept_roster = tx.keeps_rule(
      "only a supervisor decides who is in the turn",
      is_supervisor(tx) or keeps_presence(before, after),
    )
    proved require kept_roster

    kept_record = tx.keeps_rule(
      "the record is never changed",
      entries.all_old_rows(before.entries, _ => false)
        and reasons.all_old_rows(before.reasons, _ => false),
    )
    proved require kept_record

    tx.guard_rule("everything is recorded", records_everything(before, after))
  }
}

fn is_supervisor(tx: Tx) -> Bool { tx.role >= Role.supervisor.rank }

// Nobody is moved or removed, a newcomer goes after everyone else, and nobody who has retired
// comes back.
fn keeps_order(before: State, after: State) -> Bool {
  after.officers.all_changes(before.officers, (_, old_officer, new_officer) => {
    officer = new_officer else return false
    was = old_officer else return officer.place > before.officers.size()
    officer.place == was.place and (was.presence != :retired or officer.presence == :retired)
  })
}

fn keeps_presence(before: State, after: State) -> Bool {
  after.officers.all_changes(before.officers, (_, old_officer, new_officer) => {
    old_officer?.presence == new_officer?.presence
  })
}

fn records_everything(before: State, after: State) -> Bool {
  after.officers.all_changes(before.officers, (id, old_officer, new_officer) => {
    old_officer?.presence == new_officer?.presence
      or after.entries.count_by(it => it.roster, id) > before.entries.count_by(it => it.roster, id)
  })
}
