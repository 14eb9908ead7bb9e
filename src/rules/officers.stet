// The rules on who is in the turn, and in what order.
part of state

fn check_officers(before: State, after: State, edit tx: Tx) {
  kept_order = tx.keeps_rule("the fixed order never changes", keeps_order(before, after))
  proved require kept_order

  // `invariants` checks this too. Here it's proved that no mutation is ever refused for it.
  if not tx.skips_proof {
    proved require if before.is_in_order() { after.is_in_order() }
  }

  kept_roster = tx.keeps_rule(
    "only a supervisor decides who is in the turn",
    is_supervisor(tx) or keeps_presence(before, after),
  )
  proved require kept_roster

  tx.guard_rule("everyone in the turn has an account that suits it", suits_accounts(after, tx))
}

// Nobody is moved or removed, a newcomer goes straight after everyone else, and nobody who has
// retired comes back.
fn keeps_order(before: State, after: State) -> Bool {
  after.officers.all_changes(before.officers, (_, old_officer, new_officer) => {
    officer = new_officer else return false
    was = old_officer else return before.officers.size() < officer.place <= after.officers.size()
    officer.place == was.place and (was.presence != :retired or officer.presence == :retired)
  })
}

// Every tie rests on this. The places count from 1, so the one after the last is always free.
spec fn State.is_in_order(self) -> Bool {
  every id: Text {
    if @officers.row(id) is some(officer) {
      1 <= officer.place <= @officers.size()
        and every other: Text { other == id or @officers.row(other)?.place != officer.place }
    }
  }
}

fn has_own_places(after: State) -> Bool {
  claim result == after.is_in_order()

  officers = after.officers.all().to_list()
  prove every (id, officer) in officers { after.officers.row(id) == officer }
  officers.all(((id, officer)) => {
    1 <= officer.place <= officers.size
      and officers.all(((other_id, other)) => other.place != officer.place or other_id == id)
  })
}

fn keeps_presence(before: State, after: State) -> Bool {
  after.officers.all_changes(before.officers, (_, old_officer, new_officer) => {
    old_officer?.presence == new_officer?.presence
  })
}

// A clerk or a supervisor who was dealt files could choose their own, and someone who can't sign in
// would never see theirs. This reads every officer, since an account can change while they don't.
fn suits_accounts(after: State, tx: Tx) -> Bool {
  after.officers.all().to_list().all(((id, officer)) => {
    tx.members.get(id) is not some(account) or suits(officer.presence, account)
  })
}

fn suits(presence: Presence, account: members.Member) -> Bool {
  is_officer = account.role == Role.officer.rank
  match presence {
    :available => is_officer and not account.disabled and not account.invited
    :away => is_officer
    :retired => true
  }
}

fn counts_add_up(before: State, after: State) -> Bool {
  after.files.totals_match(
    before.files,
    key: file => file.holder() else "",
    amount: file => if file.holder() is none { 0 } else { 1 },
    totals: after.officers,
    totals_before: before.officers,
    total: officer => officer.count,
  )
}
