// Checks that the entries which a change adds are true, and are all that it did, by playing them
// over the office as it was. Like audit.stet, it shares no code with the dealer on purpose.
part of state

// Where a file has got to.
data Progress { stage: Stage = :waiting, stepped_aside: List<Text> = [] }

fn progress_of(file: File?) -> Progress? {
  File { stage, stepped_aside, .. } = try file
  Progress { stage, stepped_aside }
}

fn records_truly(before: State, after: State, tx: Tx) -> Bool {
  var officers = before.officers.all().to_map(), files = Map<Text, Progress?>()
  var mark = before.mark
  for number in before.entries.size() + 1..=after.entries.size() {
    Entry { at, by, event } = after.entries.get(number) else return false
    is_true = match event {
      :roster(id, change) => replay_roster_change(edit officers, id, change, at, mark)
      :handover(id, size) => is_long_away(officers.get(id), at)
        and size > 0
        and size == before.files.count_by(it => it.open, id)
        and size == files_handed_over(after, id, number)
      :file(key, step) => {
        if step is :handed_over(id, handover) {
          is_new = before.entries.size() < handover < number
          some(:handover(owner_id, _)) = after.entries.get(handover)?.event else return false
          if not is_new or owner_id != id { return false }
        }

        if step is :reopened(_) and not is_supervisor(tx) { return false }
        edit file = files.get_or_insert(key, progress_of(before.files.get(key)))
        replay_step(edit officers, edit file, step, by)
      }
    }

    if not is_true or at != tx.now or by != tx.user_id { return false }
    for _, officer in officers { mark = max(mark, officer.count + officer.credit) }
  }

  // Counts are left to `State.invariants`, which adds them up from the files.
  has_officers = officers.size == after.officers.size() and officers.all((id, told) => {
    after.officers.get(id) is some(saved) and Officer { ..saved, count: told.count } == told
  })

  has_officers
    and after.mark == mark
    and files.all((key, told) => progress_of(after.files.get(key)) == told)
    and after.files.all_changes(before.files, (key, _, _) => files.has(key))
}

fn files_handed_over(after: State, id: Str, handover: Int) -> Int {
  after.entries.all().after(handover).values().count(entry => {
    entry.event is :file(_, step) and step == :handed_over(id, handover)
  })
}

fn replay_roster_change(
  edit officers: Map<Text, Officer>,
  id: Str,
  change: RosterChange,
  at: Moment,
  mark: Int,
) -> Bool {
  presence = presence_after(officers.get(id)?.presence, change) else return false
  newcomer = Officer { place: officers.size + 1 }
  edit officer = officers.get_or_insert(id, newcomer)
  if change is :made_available_with(credit) {
    if (officer.absence?.mark else 0) + credit != mark { return false }
    officer.credit += credit
  }

  officer.presence = presence
  officer.absence = if change is :marked_away { Absence { since: at, mark } } else { none }
  true
}

// Gives none if that can't happen to them.
table presence_after(was: Presence?, change: RosterChange) -> Presence? {
  none                            | :joined                 => :away
  some(:away)                     | :made_available_with(_) => :available
  some(:available)                | :marked_away            => :away
  some(:available) or some(:away) | :retired                => :retired
  _                               | _                       => none
}

// Returns false if this step can't have happened, or `by` can't have taken it.
fn replay_step(
  edit officers: Map<Text, Officer>,
  edit progress: Progress?,
  step: Step,
  by: Str,
) -> Bool {
  if progress is none {
    progress = Progress {}
    return step is :registered
  }

  edit file = progress else return false
  if step.outcome() is some((id, _)) and file.stage != :open(id) { return false }
  match step {
    :registered => false
    :left_waiting(standings) => file.stage == :waiting and explains(standings, none, officers, file)
    :dealt(id, standings) => {
      if file.stage != :waiting or not explains(standings, id, officers, file) { return false }
      officers[id].count += 1
      file.stage = :open(id)
      true
    }
    :finished(id) => {
      file.stage = :finished(id)
      id == by
    }
    :reopened(id) => {
      if file.stage != :finished(id) { return false }
      file.stage = :open(id)
      officers.get(id)?.presence != :away
    }
    :handed_over(id, _) => {
      edit officer = officers.get(id) else return false
      officer.count -= 1
      officer.credit += 1
      file.stage = :waiting
      officer.presence == :away
    }
    :stepped_aside(id) | :taken_back(id) => {
      edit officer = officers.get(id) else return false
      officer.count -= 1
      file.stage = :waiting
      if step is :taken_back(_) { return officer.presence == :retired }
      file.stepped_aside.push(id)
      id == by
    }
  }
}

// Whether these are the standings of everyone in the turn, and they lead to `chosen`.
fn explains(
  standings: [Standing],
  chosen: Str?,
  officers: Map<Text, Officer>,
  file: Progress,
) -> Bool {
  var serving = 0, first: Standing? = none
  for id, officer in officers {
    if officer.presence == :retired { continue }
    line = standings.first_where(it => it.officer_id == id) else return false
    is_right = match line.eligibility {
      :stepped_aside => file.stepped_aside.has(id)
      :away => officer.presence == :away and not file.stepped_aside.has(id)
      :eligible => officer.presence == :available and not file.stepped_aside.has(id)
    }

    if not is_right or line.place != officer.place or line.count != officer.count { return false }
    if line.credit != officer.credit { return false }
    is_ahead = first is not some(rival)
      or (line.count + line.credit, line.place) < (rival.count + rival.credit, rival.place)
    if line.eligibility == :eligible and is_ahead { first = line }
    serving += 1
  }

  standings.size == serving and first?.officer_id == chosen
}
