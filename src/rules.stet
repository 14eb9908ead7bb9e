// The rules that every change has to follow, including any that's added later. A change that breaks
// one saves nothing. Those with `proved require` are also proved for every mutation.
part of state

pub State is saved_state.Stored {
  keeps_members = true
  keeps_jobs = true
  staff_role = Role.supervisor.rank

  fn rules(before: State, after: State, edit tx: Tx) {
    // A new table won't compile until it's listed here.
    State { names, officers: _, files, entries, reasons, mark: _, has_mark } = after

    only_own_name = names.all_changes(before.names, (id, _, _) => id == tx.user_id)
    tx.guard_rule(
      "only a supervisor can set someone else's name",
      only_own_name or is_supervisor(tx),
    )

    // The record holds ids, so changing a name would change what it says.
    kept_names = tx.keeps_rule("a name never changes", names.all_old_rows(before.names, _ => false))
    proved require kept_names

    tx.guard_rule("no two people go by one name", gives_own_names(before, after, tx))

    kept_direction = tx.keeps_rule(
      "no new name sets the direction of text",
      names.all_changes(
        before.names,
        (_, _, name) => name is not some(it) or not wording.sets_direction(it),
      ),
    )
    proved require kept_direction

    kept_order = tx.keeps_rule("the fixed order never changes", keeps_order(before, after))
    proved require kept_order

    // `invariants` checks this too. Here it's proved that no mutation is ever refused for it.
    if not tx.skips_proof {
      proved require if before.is_in_order() { after.is_in_order() }
    }

    kept_roster = tx.keeps_rule(
      "only a supervisor decides who is in the turn",
      is_supervisor(tx) or keeps_presence(before, after),
    )
    proved require kept_roster

    tx.guard_rule("everyone in the turn has an account that suits it", suits_accounts(after, tx))

    kept_intake = tx.keeps_rule(
      "only a clerk registers a file",
      files.all_changes(
        before.files,
        (_, old_file, _) => old_file is not none or tx.role == Role.clerk.rank,
      ),
    )
    proved require kept_intake

    tx.guard_rule("no file is registered twice", registers_once(before, after))

    kept_files = tx.keeps_rule("no file is lost or renamed", keeps_files(before, after))
    proved require kept_files

    kept_holders = tx.keeps_rule(
      "a file stays with its officer until they finish it, step aside, retire or are long away",
      leaves_with_holder(before, after, tx.user_id, is_supervisor(tx), tx.now),
    )
    proved require kept_holders

    tx.guard_rule(
      "nobody picks which of an officer's files are taken",
      takes_all_or_none(before, after),
    )

    kept_distance = tx.keeps_rule(
      "a file never returns to someone who stepped aside from it",
      never_returns(before, after),
    )
    proved require kept_distance

    kept_own_choice = tx.keeps_rule(
      "only a file's own officer can step aside from it",
      steps_aside_in_person(before, after, tx.user_id),
    )
    proved require kept_own_choice

    kept_availability = tx.keeps_rule(
      "a file is only dealt to an officer who is available",
      deals_to_available(before, after),
    )
    proved require kept_availability

    tx.guard_rule("a file goes to whoever's turn it is", deals_in_turn(before, after))
    tx.guard_rule("no file waits while someone could take it", leaves_none_waiting(after))
    tx.guard_rule("no file is left with someone who has retired", strands_none(before, after))

    // Those two are proved as well, since no change gets a file stuck.
    if not tx.skips_proof {
      proved require after.is_stuck_only_at([], before)
    }

    kept_record = tx.keeps_rule(
      "the record is never changed",
      entries.all_old_rows(before.entries, _ => false)
        and reasons.all_old_rows(before.reasons, _ => false),
    )
    proved require kept_record

    kept_owners = tx.keeps_rule(
      "a reason belongs to the officer that it's about",
      gives_reasons_to_owners(before, after),
    )
    proved require kept_owners

    tx.guard_rule("everything is recorded", records_everything(before, after))
    is_opening = has_mark != before.has_mark
    tx.guard_rule("the record says what happened", is_opening or records_truly(before, after, tx))
    tx.guard_rule("saved data opens as it stood", not is_opening or only_starts_mark(before, after))

    // Every deal is in turn, every entry is true, and nothing happens without one (steps.stet).
    // That only leaves out the opening, since main makes it first, and no step undoes it.
    if not tx.skips_proof {
      proved require if before.has_mark { after.follows(before, tx) }
    }
  }

  fn invariants(before: State, after: State, edit checks: saved_state.Checks) {
    kept_counts = checks.keeps_rule(
      "an officer's count is their open and finished files",
      counts_add_up(before, after),
    )
    proved require kept_counts

    checks.guard_rule("no two officers share a place", has_own_places(after))
  }
}

// Every tie rests on this. The places count from 1, so the one after the last is always free.
spec fn State.is_in_order(self) -> Bool {
  every id: Text {
    if @officers.row(id) is some(officer) {
      1 <= officer.place <= @officers.size()
        and every other: Text { other == id or @officers.row(other)?.place != officer.place }
    }
  }
}

// It's waiting though someone could take it, or it's open with someone who has retired.
spec fn State.is_stuck(self, key: Str) -> Bool {
  match @files.row(key)?.stage {
    some(:waiting) => any id: Text { @could_take(id, key) }
    some(:open(id)) => @officers.row(id)?.presence == :retired
    else => false
  }
}

// Whether the only files to have got stuck since `before` are among these.
pub spec fn State.is_stuck_only_at(self, keys: [Text], before: State) -> Bool {
  every key: Text {
    if @is_stuck(key) { keys.has(key) or before.is_stuck(key) }
  }
}

pub proof fn new_office_is_sound() {
  claim State {}.is_in_order() and State {}.has_true_mark()
  claim every key: Text { not State {}.is_stuck(key) }
}

fn counts_add_up(before: State, after: State) -> Bool {
  after.files.totals_match(
    before.files,
    key: file => file.holder() else "",
    amount: file => if file.holder() is none { 0 } else { 1 },
    totals: after.officers,
    totals_before: before.officers,
    total: officer => officer.count,
  )
}

fn has_own_places(after: State) -> Bool {
  claim result == after.is_in_order()

  officers = after.officers.all().to_list()
  prove every (id, officer) in officers { after.officers.row(id) == officer }
  officers.all(((id, officer)) => {
    1 <= officer.place <= officers.size
      and officers.all(((other_id, other)) => other.place != officer.place or other_id == id)
  })
}

fn is_supervisor(tx: Tx) -> Bool { tx.role >= Role.supervisor.rank }

// The record shows only names. One whose invitation was withdrawn never acted, so it's free again.
fn gives_own_names(before: State, after: State, tx: Tx) -> Bool {
  after.names.all_changes(before.names, (id, _, new_name) => {
    name = new_name else return true
    after.names.all().to_list().all(((other_id, other)) => {
      other_id == id or tx.members.get(other_id) is none or not wording.read_alike(name, other)
    })
  })
}

// Nobody is moved or removed, a newcomer goes straight after everyone else, and nobody who has
// retired comes back.
fn keeps_order(before: State, after: State) -> Bool {
  after.officers.all_changes(before.officers, (_, old_officer, new_officer) => {
    officer = new_officer else return false
    was = old_officer else return before.officers.size() < officer.place <= after.officers.size()
    officer.place == was.place and (was.presence != :retired or officer.presence == :retired)
  })
}

fn keeps_presence(before: State, after: State) -> Bool {
  after.officers.all_changes(before.officers, (_, old_officer, new_officer) => {
    old_officer?.presence == new_officer?.presence
  })
}

// A clerk or a supervisor who was dealt files could choose their own, and someone who can't sign in
// would never see theirs. This reads every officer, since an account can change while they don't.
fn suits_accounts(after: State, tx: Tx) -> Bool {
  after.officers.all().to_list().all(((id, officer)) => {
    tx.members.get(id) is not some(account) or suits(officer.presence, account)
  })
}

fn suits(presence: Presence, account: members.Member) -> Bool {
  is_officer = account.role == Role.officer.rank
  match presence {
    :available => is_officer and not account.disabled and not account.invited
    :away => is_officer
    :retired => true
  }
}

fn registers_once(before: State, after: State) -> Bool {
  after.files.all_changes(before.files, (_, old_file, new_file) => {
    (none, some(file)) = (old_file, new_file) else return true
    alike = after.files.all_with_key(it => it.outline, references.outline(file.reference)).values()
    alike.count(other => references.are_same(other.reference, file.reference)) == 1
  })
}

fn keeps_files(before: State, after: State) -> Bool {
  after.files.all_changes(before.files, (_, old_file, new_file) => {
    file = new_file else return false
    was = old_file else return true
    file.reference == was.reference and file.number == was.number
  })
}

fn leaves_with_holder(
  before: State,
  after: State,
  user_id: Str,
  by_supervisor: Bool,
  now: Moment,
) -> Bool {
  after.files.all_changes(before.files, (_, old_file, new_file) => {
    file = new_file else return false
    match old_file?.stage else :waiting {
      :waiting => file.stage is not :finished(_)
      :open(id) => match file.stage {
        :finished(finisher) => finisher == id and id == user_id
        else => file.stage == :open(id)
          or file.stepped_aside.has(id)
          or after.is_retired(id)
          or (by_supervisor and is_long_away(before.officers.get(id), now))
      }
      :finished(id) => match file.stage {
        :finished(finisher) => finisher == id
        else => by_supervisor and (file.stage == :open(id) or after.is_retired(id))
      }
    }
  })
}

fn is_long_away(officer: Officer?, now: Moment) -> Bool {
  some(Officer { presence: :away, absence: some(absence), .. }) = officer else return false
  now - absence.since >= 168h
}

fn takes_all_or_none(before: State, after: State) -> Bool {
  after.files.all_changes(before.files, (_, old_file, new_file) => {
    (some(:open(id)), some(file)) = (old_file?.stage, new_file) else return true
    file.holder() == id
      or file.stepped_aside.has(id)
      or after.files.count_by(it => it.open, id) == 0
  })
}

// File's `where` keeps a file from those on its list, so this only has to keep them on that.
fn never_returns(before: State, after: State) -> Bool {
  after.files.all_changes(before.files, (_, old_file, new_file) => {
    was = old_file else return true
    new_file is some(file) and was.stepped_aside.all(id => file.stepped_aside.has(id))
  })
}

// Otherwise someone could steer a file by putting every other officer on its list.
fn steps_aside_in_person(before: State, after: State, user_id: Str) -> Bool {
  after.files.all_changes(before.files, (_, old_file, new_file) => {
    file = new_file else return false
    was = old_file else return file.stepped_aside.is_empty()
    file.stepped_aside.all(
      id => was.stepped_aside.has(id) or (id == user_id and was.stage == :open(id))
    )
  })
}

fn deals_to_available(before: State, after: State) -> Bool {
  after.files.all_changes(before.files, (_, old_file, new_file) => {
    id = new_file?.holder() else return true
    old_file?.holder() == id or after.officers.get(id)?.presence == :available
  })
}

fn gives_reasons_to_owners(before: State, after: State) -> Bool {
  after.reasons.all_changes(before.reasons, (number, _, new_reason) => {
    reason = new_reason else return false
    after.entries.get(number)?.event.reason_owner() == reason.owner
  })
}

fn records_everything(before: State, after: State) -> Bool {
  has_roster = after.officers.all_changes(before.officers, (id, old_officer, new_officer) => {
    old_officer?.presence == new_officer?.presence
      or after.entries.count_by(it => it.roster, id) > before.entries.count_by(it => it.roster, id)
  })

  has_files = after.files.all_changes(before.files, (key, _, _) => {
    after.entries.count_by(it => it.file, key) > before.entries.count_by(it => it.file, key)
  })

  has_reasons = after.entries.all_changes(before.entries, (number, _, entry) => {
    entry?.event.reason_owner() is none or after.reasons.has(number)
  })

  has_roster and has_files and has_reasons
}

// With no new entry, no file can have changed either.
fn only_starts_mark(before: State, after: State) -> Bool {
  highest = before.officers.all().values().map(it => it.count).max() else 0
  only_absences = after.officers.all_changes(before.officers, (_, old_officer, new_officer) => {
    officer = new_officer else return false
    old_officer == Officer { ..officer, presence: :away, absence: none }
      and officer.absence?.mark == highest
  })

  after.has_mark
    and after.mark == highest
    and only_absences
    and after.entries.size() == before.entries.size()
}
