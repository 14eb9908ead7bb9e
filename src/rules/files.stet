// The rules on how a file is registered, dealt and moved. audit.stet has the checks of the turn.
part of state

fn check_files(before: State, after: State, edit tx: Tx) {
  kept_intake = tx.keeps_rule(
    "only a clerk registers a file",
    after.files.all_changes(
      before.files,
      (_, old_file, _) => old_file is not none or tx.role == Role.clerk.rank,
    ),
  )
  proved require kept_intake

  tx.guard_rule("no file is registered twice", registers_once(before, after))

  kept_files = tx.keeps_rule("no file is lost or renamed", keeps_files(before, after))
  proved require kept_files

  kept_stages = tx.keeps_rule(
    "a file stays with its officer, and stays finished until a supervisor reopens it",
    leaves_or_reopens_rightly(before, after, tx.user_id, is_supervisor(tx), tx.now),
  )
  proved require kept_stages

  tx.guard_rule(
    "nobody picks which of an officer's files are taken",
    takes_all_or_none(before, after),
  )

  kept_distance = tx.keeps_rule(
    "a file never returns to someone who stepped aside from it",
    never_returns(before, after),
  )
  proved require kept_distance

  kept_own_choice = tx.keeps_rule(
    "only a file's own officer can step aside from it",
    steps_aside_in_person(before, after, tx.user_id),
  )
  proved require kept_own_choice

  kept_availability = tx.keeps_rule(
    "a file is only dealt to an officer who is available",
    deals_to_available(before, after),
  )
  proved require kept_availability

  tx.guard_rule("a file goes to whoever's turn it is", deals_in_turn(before, after))
  tx.guard_rule("no file waits while someone could take it", leaves_none_waiting(after))
  tx.guard_rule("no file is left with someone who has retired", strands_none(before, after))

  // Those two are proved as well, since no change gets a file stuck.
  if not tx.skips_proof {
    proved require after.is_stuck_only_at([], before)
  }
}

fn registers_once(before: State, after: State) -> Bool {
  after.files.all_changes(before.files, (_, old_file, new_file) => {
    (none, some(file)) = (old_file, new_file) else return true
    alike = after.files.all_with_key(it => it.outline, references.outline(file.reference)).values()
    alike.count(other => references.are_same(other.reference, file.reference)) == 1
  })
}

fn keeps_files(before: State, after: State) -> Bool {
  after.files.all_changes(before.files, (_, old_file, new_file) => {
    file = new_file else return false
    was = old_file else return true
    file.reference == was.reference and file.number == was.number
  })
}

// An open file stays with its officer until they finish it, step aside, retire or are long away,
// and a finished one until it's reopened. One pass judges both, since a change may move thousands.
fn leaves_or_reopens_rightly(
  before: State,
  after: State,
  user_id: Str,
  by_supervisor: Bool,
  now: Moment,
) -> Bool {
  after.files.all_changes(before.files, (_, old_file, new_file) => {
    file = new_file else return false
    match old_file?.stage else :waiting {
      :waiting => file.stage is not :finished(_)
      :open(id) => match file.stage {
        :finished(finisher) => finisher == id and id == user_id
        else => file.stage == :open(id)
          or file.stepped_aside.has(id)
          or after.is_retired(id)
          or (by_supervisor and is_long_away(before.officers.get(id), now))
      }
      :finished(id) => file.stage == :finished(id) or may_reopen(after, file, id, by_supervisor)
    }
  })
}

// Only a supervisor reopens a file that officer `id` finished, and it goes back to them unless
// they've retired. That they aren't away is checked in replay.stet, and proved from steps.stet.
fn may_reopen(after: State, file: File, id: Str, by_supervisor: Bool) -> Bool {
  by_supervisor
    and file.stage is not :finished(_)
    and (file.stage == :open(id) or after.is_retired(id))
}

fn is_long_away(officer: Officer?, now: Moment) -> Bool {
  some(Officer { presence: :away, absence: some(absence), .. }) = officer else return false
  now - absence.since >= 168h
}

fn takes_all_or_none(before: State, after: State) -> Bool {
  after.files.all_changes(before.files, (_, old_file, new_file) => {
    (some(:open(id)), some(file)) = (old_file?.stage, new_file) else return true
    file.holder() == id
      or file.stepped_aside.has(id)
      or after.files.count_by(it => it.open, id) == 0
  })
}

// File's `where` keeps a file from those on its list, so this only has to keep them on that.
fn never_returns(before: State, after: State) -> Bool {
  after.files.all_changes(before.files, (_, old_file, new_file) => {
    was = old_file else return true
    new_file is some(file) and was.stepped_aside.all(id => file.stepped_aside.has(id))
  })
}

// Otherwise someone could steer a file by putting every other officer on its list.
fn steps_aside_in_person(before: State, after: State, user_id: Str) -> Bool {
  after.files.all_changes(before.files, (_, old_file, new_file) => {
    file = new_file else return false
    was = old_file else return file.stepped_aside.is_empty()
    file.stepped_aside.all(
      id => was.stepped_aside.has(id) or (id == user_id and was.stage == :open(id))
    )
  })
}

fn deals_to_available(before: State, after: State) -> Bool {
  after.files.all_changes(before.files, (_, old_file, new_file) => {
    id = new_file?.holder() else return true
    old_file?.holder() == id or after.officers.get(id)?.presence == :available
  })
}

// It's waiting though someone could take it, or it's open with someone who has retired.
spec fn State.is_stuck(self, key: Str) -> Bool {
  match @files.row(key)?.stage {
    some(:waiting) => any id: Text { @could_take(id, key) }
    some(:open(id)) => @officers.row(id)?.presence == :retired
    else => false
  }
}

// Whether the only files to have got stuck since `before` are among these.
pub spec fn State.is_stuck_only_at(self, keys: [Text], before: State) -> Bool {
  every key: Text {
    if @is_stuck(key) { keys.has(key) or before.is_stuck(key) }
  }
}
