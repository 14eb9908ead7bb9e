// Checks of a whole change against the rules of the turn, for rules/files.stet. They share no code
// with dealing.stet or turn.stet on purpose, so that one slip can't be in both.
part of state

// One change may deal many files, each of which moves the counts. So this takes them back, from the
// youngest to the oldest, and checks each against the totals that it met.
fn deals_in_turn(before: State, after: State) -> Bool {
  var officers = after.officers.all().to_map()
  for file in newly_dealt(before, after).sorted_by(file => -file.number) {
    id = file.holder() else return false
    edit holder = officers.get(id) else return false
    holder.count -= 1
    holders_turn = (holder.count + holder.credit, holder.place)
    for other_id, other in officers {
      if could_take(file, other_id, other)
          and (other.count + other.credit, other.place) < holders_turn {
        return false
      }
    }
  }

  true
}

fn newly_dealt(before: State, after: State) -> List<File> {
  var dealt = List<File>()
  _ = after.files.all_changes(before.files, (_, old_file, new_file) => {
    if new_file is some(file) and file.holder() is some(id) and old_file?.holder() != id {
      dealt.push(file)
    }

    true
  })

  dealt
}

// If a file could be held back, whoever released it could pick their moment, and so its officer.
fn leaves_none_waiting(after: State) -> Bool {
  officers = after.officers.all().to_map()
  waiting = after.files.all_by(it => it.waiting).values()
  not waiting.any(file => officers.any((id, officer) => could_take(file, id, officer)))
}

// Retiring an officer changes no finished file, and reopening one changes no officer.
fn strands_none(before: State, after: State) -> Bool {
  after.officers.all_changes(before.officers, (id, _, _) => {
    not after.is_retired(id) or after.files.count_by(it => it.open, id) == 0
  })
    and after.files.all_changes(before.files, (_, _, file) => {
      file?.stage is not some(:open(id)) or not after.is_retired(id)
    })
}

fn could_take(file: File, id: Str, officer: Officer) -> Bool {
  officer.presence == :available and not file.stepped_aside.has(id)
}
