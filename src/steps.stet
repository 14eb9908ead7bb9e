// All that a change may do to the files, the officers, the mark and the record, for proofs. It has
// to be a series of steps, each of which adds one entry and does just what that entry says. Only a
// `dealt` step puts a file in an officer's count, and only the one whose turn it is.
//
// rules.stet has that proved of every mutation. None of this runs, and it calls no code of ours.
part of state

// Whether steps that were taken in this transaction lead from `before` to here.
pub spec fn State.follows(self, before: State, tx: Tx) -> Bool {
  has_steps(before, self, tx.user_id, tx.now)
}

spec fn State.is_step_from(self, before: State, tx: Tx) -> Bool {
  is_step(before, self, tx.user_id, tx.now)
}

// Names have rules of their own.
spec fn has_steps(before: State, after: State, by: Str, at: Moment) -> Bool {
  opaque

  decreases after.entries.size()
  claim if result { before.entries.size() <= after.entries.size() }

  identical(after, State { ..before, names: after.names }) or any last: State {
    last.entries.size() < after.entries.size()
      and has_steps(before, last, by, at)
      and is_step(last, after, by, at)
  }
}

spec fn is_step(before: State, after: State, by: Str, at: Moment) -> Bool {
  opaque

  number = before.entries.size() + 1
  entry = after.entries.row(number) else return false
  before.entries.row(number) is none
    and after.entries.differs_only_at(before.entries, number)
    and after.entries.size() == number
    and entry.by == by
    and entry.at == at
    and has_right_reason(before, after, number, entry.event)
    and after.has_mark == before.has_mark
    and after.mark == mark_after(before, entry.event)
    and match entry.event {
      :roster(id, change) => identical(after.files, before.files)
        and after.officers.differs_only_at(before.officers, id)
        and is_roster_step(before, after, id, change, at)
      :handover(id, files) => identical(after.files, before.files)
        and identical(after.officers, before.officers)
        and before.has_been_away_a_week(id, at)
        and files > 0
        and any keys: List<Text> { keys.size == files and before.lists_open_files(keys, id) }
      :file(key, :registered) => identical(after.officers, before.officers)
        and after.files.differs_only_at(before.files, key)
        and is_registration(before, after, key, at)
      :file(key, step) => after.files.differs_only_at(before.files, key)
        and is_file_step(before, after, key, step, by, at)
    }
}

// Only a deal takes a total to where none has been.
spec fn mark_after(before: State, event: Event) -> Int {
  :file(_, :dealt(id, _)) = event else return before.mark
  winner = before.officers.row(id) else return before.mark
  max(before.mark, winner.count + winner.credit + 1)
}

spec fn State.has_been_away_a_week(self, id: Str, at: Moment) -> Bool {
  @officers.row(id) is some(officer)
    and officer.presence == :away
    and officer.absence is some(absence)
    and at - absence.since >= 168h
}

// Each of their open files is listed once, and no other is.
spec fn State.lists_open_files(self, keys: [Text], id: Str) -> Bool {
  (every key: Text { keys.has(key) == (@files.row(key)?.stage == Stage.open(id)) })
    and every i, key in keys {
      every j in 0..i { keys[j] != key }
    }
}

spec fn has_right_reason(before: State, after: State, number: Int, event: Event) -> Bool {
  match event {
    :file(_, :stepped_aside(id) | :reopened(id))
      | :roster(id, :marked_away | :retired)
      | :handover(id, _) => after.reasons.differs_only_at(before.reasons, number)
        and after.reasons.row(number)?.owner == id
    else => identical(after.reasons, before.reasons)
  }
}

spec fn is_roster_step(
  before: State,
  after: State,
  id: Str,
  change: RosterChange,
  at: Moment,
) -> Bool {
  officer = after.officers.row(id) else return false
  was = before.officers.row(id)
    else return change == :joined
      and officer.place == before.officers.size() + 1
      and officer.presence == :away
      and officer.count == 0
      and officer.credit == 0
      and officer.absence is none

  officer.place == was.place and officer.count == was.count and match change {
    :joined | :made_available => false
    :made_available_with(credit) => was.presence == :away
      and officer.presence == :available
      and credit == before.mark - (was.absence?.mark else 0)
      and officer.credit == was.credit + credit
      and officer.absence is none
    :marked_away => was.presence == :available
      and officer.presence == :away
      and officer.credit == was.credit
      and officer.absence is some(absence)
      and absence.since == at
      and absence.mark == before.mark
    :retired => was.presence != :retired
      and officer.presence == :retired
      and officer.credit == was.credit
      and officer.absence is none
  }
}

spec fn is_registration(before: State, after: State, key: Str, at: Moment) -> Bool {
  file = after.files.row(key) else return false
  before.files.row(key) is none
    and file.number == before.files.size() + 1
    and file.registered_at == at
    and file.changed_at == at
    and file.stage == :waiting
    and file.stepped_aside.is_empty()
}

spec fn is_file_step(
  before: State,
  after: State,
  key: Str,
  step: Step,
  by: Str,
  at: Moment,
) -> Bool {
  was = before.files.row(key) else return false
  file = after.files.row(key) else return false
  keeps_the_rest(was, file, step, at) and match step {
    :registered => false
    :dealt(id, standings) => was.stage == :waiting
      and file.stage == :open(id)
      and before.is_turn_of(id, key)
      and before.stands_as(standings, was.stepped_aside)
      and moves_count(before, after, id, 1, credit: 0)
    :left_waiting(standings) => was.stage == :waiting
      and file.stage == :waiting
      and (every id: Text { not before.could_take(id, key) })
      and before.stands_as(standings, was.stepped_aside)
      and identical(after.officers, before.officers)
    :stepped_aside(id) => was.stage == :open(id)
      and file.stage == :waiting
      and id == by
      and moves_count(before, after, id, -1, credit: 0)
    :taken_back(id) => was.stage == :open(id)
      and file.stage == :waiting
      and before.officers.row(id)?.presence == :retired
      and moves_count(before, after, id, -1, credit: 0)
    :handed_over(id, handover) => was.stage == :open(id)
      and file.stage == :waiting
      and before.has_been_away_a_week(id, at)
      and before.is_handover(handover, id, by, at)
      and moves_count(before, after, id, -1, credit: 1)
    :finished(id) => was.stage == :open(id)
      and file.stage == :finished(id)
      and id == by
      and identical(after.officers, before.officers)
    :reopened(id) => was.stage == :finished(id)
      and file.stage == :open(id)
      and before.officers.row(id)?.presence != :away
      and identical(after.officers, before.officers)
  }
}

spec fn State.is_handover(self, number: Int, id: Str, by: Str, at: Moment) -> Bool {
  @entries.row(number) is some(entry)
    and entry.by == by
    and entry.at == at
    and entry.event is :handover(officer_id, _)
    and officer_id == id
}

// What a step does to a file, apart from its stage.
spec fn keeps_the_rest(was: File, file: File, step: Step, at: Moment) -> Bool {
  file.reference == was.reference
    and file.number == was.number
    and file.registered_at == was.registered_at
    and file.changed_at == (if step is :left_waiting(_) { was.changed_at } else { at })
    and file.stepped_aside
      == (if step is :stepped_aside(id) { was.stepped_aside + [id] } else { was.stepped_aside })
}

spec fn moves_count(before: State, after: State, id: Str, files: Int, credit: Int) -> Bool {
  was = before.officers.row(id) else return false
  officer = after.officers.row(id) else return false
  after.officers.differs_only_at(before.officers, id)
    and officer.place == was.place
    and officer.presence == was.presence
    and officer.absence == was.absence
    and officer.count == was.count + files
    and officer.credit == was.credit + credit
}

// They could take it, and nobody else who could has a lower total, or the same and an earlier
// place.
spec fn State.is_turn_of(self, id: Str, key: Str) -> Bool {
  @could_take(id, key)
    and every other: Text { not (@could_take(other, key) and @comes_before(other, id)) }
}

spec fn State.could_take(self, id: Str, key: Str) -> Bool {
  @officers.row(id)?.presence == :available
    and @files.row(key) is some(file)
    and not file.stepped_aside.has(id)
}

spec fn State.comes_before(self, id: Str, other_id: Str) -> Bool {
  @officers.row(id) is some(officer)
    and @officers.row(other_id) is some(other)
    and (officer.count + officer.credit < other.count + other.credit
      or (officer.count + officer.credit == other.count + other.credit
        and officer.place < other.place))
}

// Everyone who hasn't retired is listed once, as they stand, and nobody else is.
spec fn State.stands_as(self, standings: [Standing], stepped_aside: [Text]) -> Bool {
  (every line in standings { @is_standing(line, stepped_aside.has(line.officer_id)) })
    and (every id: Text {
      if @officers.row(id) is some(officer) and officer.presence != :retired {
        any line in standings { line.officer_id == id }
      }
    })
    and every i, line in standings {
      every j in 0..i { standings[j].officer_id != line.officer_id }
    }
}

spec fn State.is_standing(self, line: Standing, has_stepped_aside: Bool) -> Bool {
  officer = @officers.row(line.officer_id) else return false
  officer.presence != :retired
    and line.place == officer.place
    and line.count == officer.count
    and line.credit == officer.credit
    and (line.eligibility == :stepped_aside) == has_stepped_aside
    and (line.eligibility == :eligible)
      == (officer.presence == :available and not has_stepped_aside)
}

// ## Lemmas, which the prover uses without being asked

proof fn no_steps_are_a_series(before: State, after: State, by: Str, at: Moment) {
  require identical(after, State { ..before, names: after.names })

  about has_steps(before, after, by, at)
  claim has_steps(before, after, by, at)
}

proof fn one_step_is_a_series(before: State, after: State, by: Str, at: Moment) {
  require is_step(before, after, by, at)

  about is_step(before, after, by, at)
  claim has_steps(before, after, by, at)

  prove has_steps(before, before, by, at)
}

spec fn is_last_stop(before: State, last: State, after: State, by: Str, at: Moment) -> Bool {
  last.entries.size() < after.entries.size()
    and has_steps(before, last, by, at)
    and is_step(last, after, by, at)
}

proof fn series_join(a: State, b: State, c: State, by: Str, at: Moment) {
  require has_steps(a, b, by, at), has_steps(b, c, by, at)

  about has_steps(a, b, by, at), has_steps(b, c, by, at)

  decreases c.entries.size()

  claim has_steps(a, c, by, at)

  prove every last: State {
    if is_last_stop(b, last, c, by, at) { has_steps(a, last, by, at) }
  } by {
    series_join(a, b, last, by, at)
  }
}
