// A step in steps.stet that allowed too much would be proved too. So these say what must never
// happen, and prove it from the steps.
part of state

// Nobody, the dealer included, has a choice between two officers.
pub proof fn it_is_one_officers_turn(db: State, key: Text, id: Text, other_id: Text) {
  require db.is_in_order(), db.is_turn_of(id, key), db.is_turn_of(other_id, key)
  claim id == other_id
}

// No file reaches an officer unless the record has a new entry that deals it to them.
pub proof fn no_file_is_handed_over_unseen(
  before: State,
  after: State,
  by: Text,
  at: Moment,
  key: Text,
  id: Text,
) {
  require has_steps(before, after, by, at)
  require not before.is_held_by(key, id), after.is_held_by(key, id)
  decreases after.entries.size()
  claim after.has_deal_since(before, key, id)

  prove every last: State {
    if is_last_stop(before, last, after, by, at) { after.has_deal_since(before, key, id) }
  } by {
    if last.is_held_by(key, id) {
      no_file_is_handed_over_unseen(before, last, by, at, key, id)
    } else {
      prove after.is_deal(last.entries.size() + 1, key, id)
    }
  }
}

// Nobody is ruled out of a file unless they did that themselves, and the record has their reason.
pub proof fn nobody_is_ruled_out_unseen(
  before: State,
  after: State,
  by: Text,
  at: Moment,
  key: Text,
  id: Text,
) {
  require has_steps(before, after, by, at)
  require not before.is_ruled_out(key, id), after.is_ruled_out(key, id)
  decreases after.entries.size()
  claim id == by and after.has_reason_since(before, key, id)

  prove every last: State {
    if is_last_stop(before, last, after, by, at) {
      id == by and after.has_reason_since(before, key, id)
    }
  } by {
    if last.is_ruled_out(key, id) {
      nobody_is_ruled_out_unseen(before, last, by, at, key, id)
    } else {
      prove after.is_reason(last.entries.size() + 1, key, id)
    }
  }
}

spec fn State.is_held_by(self, key: Str, id: Str) -> Bool {
  @files.row(key)?.stage is some(:open(holder) | :finished(holder)) and holder == id
}

spec fn State.is_ruled_out(self, key: Str, id: Str) -> Bool {
  @files.row(key) is some(file) and file.stepped_aside.has(id)
}

spec fn State.has_deal_since(self, before: State, key: Str, id: Str) -> Bool {
  any number in before.entries.size() + 1..=@entries.size() { @is_deal(number, key, id) }
}

spec fn State.is_deal(self, number: Int, key: Str, id: Str) -> Bool {
  @entries.row(number)?.event is some(:file(file_key, :dealt(to, _)))
    and file_key == key
    and to == id
}

spec fn State.has_reason_since(self, before: State, key: Str, id: Str) -> Bool {
  any number in before.entries.size() + 1..=@entries.size() { @is_reason(number, key, id) }
}

spec fn State.is_reason(self, number: Int, key: Str, id: Str) -> Bool {
  @entries.row(number)?.event is some(:file(file_key, :stepped_aside(who)))
    and file_key == key
    and who == id
    and @reasons.row(number)?.owner == id
}

// ## Counts

// The prover can work this out for a simple mutation, but one that deals in a loop has to cite it.
proof fn steps_pass_the_counts_rule(before: State, after: State, by: Str, at: Moment) {
  require has_steps(before, after, by, at)
  claim counts_add_up(before, after)

  steps_keep_counts(before, after, by, at)
  sums_are_enough(before, after)
}

// The sum has to be written out here, in just the form that `totals_match` gives it.
proof fn sums_are_enough(before: State, after: State) {
  require after.officers.has_same_origin(before.officers), after.files.has_same_origin(before.files)
  require every id: Text {
    after.files.sum_change(before.files, file => if (file.holder() else "") == id {
      if file.holder() is none { 0 } else { 1 }
    } else {
      0
    }) == after.count_of(id) - before.count_of(id)
  }

  claim counts_add_up(before, after)
}

proof fn steps_keep_counts(before: State, after: State, by: Str, at: Moment) {
  require has_steps(before, after, by, at)
  decreases after.entries.size()
  claim counts_follow_files(before, after)

  prove every last: State {
    if is_last_stop(before, last, after, by, at) { counts_follow_files(before, after) }
  } by {
    steps_keep_counts(before, last, by, at)
    prove counts_follow_files(last, after)
  }
}

// Each officer's count has moved by as much as the number of files that are theirs.
spec fn counts_follow_files(before: State, after: State) -> Bool {
  after.officers.has_same_origin(before.officers)
    and after.files.has_same_origin(before.files)
    and every id: Text {
      after.files.sum_change(before.files, file => if (file.holder() else "") == id {
        if file.holder() is none { 0 } else { 1 }
      } else {
        0
      }) == after.count_of(id) - before.count_of(id)
    }
}

spec fn State.count_of(self, id: Str) -> Int { @officers.row(id)?.count else 0 }
