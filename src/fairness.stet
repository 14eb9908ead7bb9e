// A step in steps.stet that allowed too much would be proved too. So these say what must never
// happen, and prove it from the steps.
part of state

// Nobody, the dealer included, has a choice between two officers.
pub proof fn it_is_one_officers_turn(db: State, key: Text, id: Text, other_id: Text) {
  require db.is_in_order(), db.is_turn_of(id, key), db.is_turn_of(other_id, key)
  claim id == other_id
}

// No file reaches an officer unless the record has a new entry that deals it to them.
pub proof fn no_file_is_dealt_unseen(
  before: State,
  after: State,
  by: Text,
  at: Moment,
  key: Text,
  id: Text,
) {
  require has_steps(before, after, by, at)
  require not before.is_held_by(key, id), after.is_held_by(key, id)
  decreases after.entries.size()
  claim after.has_deal_since(before, key, id)

  prove every last: State {
    if is_last_stop(before, last, after, by, at) { after.has_deal_since(before, key, id) }
  } by {
    if last.is_held_by(key, id) {
      no_file_is_dealt_unseen(before, last, by, at, key, id)
    } else {
      prove after.is_deal(last.entries.size() + 1, key, id)
    }
  }
}

// Nobody is ruled out of a file unless they did that themselves, and the record has their reason.
pub proof fn nobody_is_ruled_out_unseen(
  before: State,
  after: State,
  by: Text,
  at: Moment,
  key: Text,
  id: Text,
) {
  require has_steps(before, after, by, at)
  require not before.is_ruled_out(key, id), after.is_ruled_out(key, id)
  decreases after.entries.size()
  claim id == by and after.has_stepping_aside_since(before, key, id)

  prove every last: State {
    if is_last_stop(before, last, after, by, at) {
      id == by and after.has_stepping_aside_since(before, key, id)
    }
  } by {
    if last.is_ruled_out(key, id) {
      nobody_is_ruled_out_unseen(before, last, by, at, key, id)
    } else {
      prove after.is_stepping_aside_with_reason(last.entries.size() + 1, key, id)
    }
  }
}

// No finished file is opened or moved unless the record has a new entry that reopens it, with a
// reason that belongs to the officer who had finished it.
pub proof fn no_file_is_reopened_unseen(
  before: State,
  after: State,
  by: Text,
  at: Moment,
  key: Text,
  id: Text,
) {
  require has_steps(before, after, by, at)
  require before.is_finished_by(key, id), not after.is_finished_by(key, id)
  decreases after.entries.size()
  claim after.has_reopening_since(before, key, id)

  prove every last: State {
    if is_last_stop(before, last, after, by, at) { after.has_reopening_since(before, key, id) }
  } by {
    if last.is_finished_by(key, id) {
      prove after.is_reopening_with_reason(last.entries.size() + 1, key, id)
    } else {
      no_file_is_reopened_unseen(before, last, by, at, key, id)
    }
  }
}

// Nobody can add to the open files of an officer who is away, and so choose what a handover takes.
pub proof fn nothing_is_opened_for_someone_away(before: State, after: State, key: Text, id: Text) {
  require is_any_step(before, after), before.officers.row(id)?.presence == :away
  claim if after.files.row(key)?.stage == Stage.open(id) {
    before.files.row(key)?.stage == Stage.open(id)
  }
}

spec fn State.is_held_by(self, key: Str, id: Str) -> Bool {
  @files.row(key)?.stage is some(:open(holder) | :finished(holder)) and holder == id
}

spec fn State.is_ruled_out(self, key: Str, id: Str) -> Bool {
  @files.row(key) is some(file) and file.stepped_aside.has(id)
}

spec fn State.has_deal_since(self, before: State, key: Str, id: Str) -> Bool {
  any number in before.entries.size() + 1..=@entries.size() { @is_deal(number, key, id) }
}

spec fn State.is_deal(self, number: Int, key: Str, id: Str) -> Bool {
  @entries.row(number)?.event is some(:file(file_key, :dealt(to, _)))
    and file_key == key
    and to == id
}

spec fn State.has_stepping_aside_since(self, before: State, key: Str, id: Str) -> Bool {
  any number in before.entries.size() + 1..=@entries.size() {
    @is_stepping_aside_with_reason(number, key, id)
  }
}

spec fn State.is_stepping_aside_with_reason(self, number: Int, key: Str, id: Str) -> Bool {
  @entries.row(number)?.event is some(:file(file_key, :stepped_aside(who)))
    and file_key == key
    and who == id
    and @reasons.row(number)?.owner == id
}

spec fn State.is_finished_by(self, key: Str, id: Str) -> Bool {
  @files.row(key)?.stage == Stage.finished(id)
}

spec fn State.has_reopening_since(self, before: State, key: Str, id: Str) -> Bool {
  any number in before.entries.size() + 1..=@entries.size() {
    @is_reopening_with_reason(number, key, id)
  }
}

spec fn State.is_reopening_with_reason(self, number: Int, key: Str, id: Str) -> Bool {
  @entries.row(number)?.event is some(:file(file_key, :reopened(who)))
    and file_key == key
    and who == id
    and @reasons.row(number)?.owner == id
}

// ## Credit

// `office` is how it stood before an officer was marked away, and then after each step, by anyone
// and at any time, up to the one that brought them back.
pub proof fn comes_back_as_far_behind_the_mark(office: [State], id: Text) {
  require office.size >= 3, is_history(office)
  require office[0].is_available(id), office[office.size - 1].is_available(id)
  require every i in 1..office.size - 1 { office[i].officers.row(id)?.presence == :away }
  claim office[office.size - 1].behind_the_mark(id)
    == office[0].behind_the_mark(id) + office[1..].count(it => it.has_just_stepped_aside(id))

  absence_keeps_the_gap(office, id)
}

proof fn absence_keeps_the_gap(office: [State], id: Text) {
  require office.size >= 1, is_history(office)
  require every i in 1..office.size {
    office[i - 1].officers.row(id)?.presence == :away
      or (office[i - 1].is_available(id) and office[i].officers.row(id)?.presence == :away)
  }

  require every i in 0..office.size { office[i].officers.row(id)?.presence != :retired }
  decreases office.size
  claim office[office.size - 1].gap(id)
    == office[0].gap(id) + office[1..].count(it => it.has_just_stepped_aside(id))

  if office.size > 1 {
    absence_keeps_the_gap(office[..office.size - 1], id)
    prove office[office.size - 1].gap(id)
      == office[office.size - 2].gap(id)
        + (if office[office.size - 1].has_just_stepped_aside(id) { 1 } else { 0 })
  }
}

spec fn is_history(office: [State]) -> Bool {
  every i in 1..office.size { is_any_step(office[i - 1], office[i]) }
}

spec fn is_any_step(before: State, after: State) -> Bool {
  after.entries.row(before.entries.size() + 1) is some(entry)
    and is_step(before, after, entry.by, entry.at)
}

spec fn State.is_available(self, id: Str) -> Bool { @officers.row(id)?.presence == :available }

spec fn State.has_just_stepped_aside(self, id: Str) -> Bool {
  @entries.row(@entries.size())?.event is some(:file(_, :stepped_aside(who))) and who == id
}

spec fn State.behind_the_mark(self, id: Str) -> Int { @mark - @count_of(id) - @credit_of(id) }

// How far behind they are, or would be if they came back now.
spec fn State.gap(self, id: Str) -> Int {
  officer = @officers.row(id) else return 0
  left_at = if officer.presence == :away { officer.absence?.mark else 0 } else { @mark }
  left_at - officer.count - officer.credit
}

pub proof fn credits_and_the_mark_never_fall(before: State, after: State, by: Text, at: Moment) {
  require has_steps(before, after, by, at), before.has_true_mark()
  decreases after.entries.size()
  claim after.has_true_mark() and after.has_only_risen_from(before)

  prove every last: State {
    if is_last_stop(before, last, after, by, at) {
      after.has_true_mark() and after.has_only_risen_from(before)
    }
  } by {
    credits_and_the_mark_never_fall(before, last, by, at)
    prove after.has_true_mark()
    prove after.has_only_risen_from(last)
  }
}

// Nobody is ahead of the mark, or would be if they came back, and nobody left at a higher one.
spec fn State.has_true_mark(self) -> Bool {
  @mark >= 0 and every id: Text {
    if @officers.row(id) is some(officer) {
      @behind_the_mark(id) >= 0 and @gap(id) >= 0 and (officer.absence?.mark else 0) <= @mark
    }
  }
}

spec fn State.has_only_risen_from(self, before: State) -> Bool {
  @mark >= before.mark and every id: Text { @credit_of(id) >= before.credit_of(id) }
}

spec fn State.count_of(self, id: Str) -> Int { @officers.row(id)?.count else 0 }
spec fn State.credit_of(self, id: Str) -> Int { @officers.row(id)?.credit else 0 }
