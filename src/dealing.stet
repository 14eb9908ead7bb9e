// Giving files to officers. No caller can say which, since nobody may choose.
part of state

// Gives a waiting file to whoever's turn it is, and returns whether anyone could take it.
fn State.deal(edit self, tx: Tx, key: Str) -> Bool {
  // It's dealt whenever anyone could take it, and then to someone who could.
  claim result == (any id: Text { (old self).could_take(id, key) })
  claim if result {
    @files.row(key)?.stage is some(:open(winner)) and (old self).could_take(winner, key)
  }

  // Nobody else who could take it had a lower total, or the same and an earlier place.
  claim every id: Text {
    if (old self).could_take(id, key) {
      @files.row(key)?.stage is some(:open(winner)) and not (old self).comes_before(id, winner)
    }
  }

  claim if result { @is_step_from(old self, tx) } else { identical(self, old self) }

  file = @file(key)
  if file.stage != :waiting { panic("only a waiting file is dealt") }

  standings = @standings(file.stepped_aside)
  chosen = turn.next(standings) else return false
  id = copy chosen.officer_id
  @add_to_count(id, 1)
  @mark = max(@mark, chosen.total() + 1)
  @files.put(key, File { ..file, stage: :open(id), changed_at: tx.now })
  _ = @record(tx, :file(key, :dealt(id, standings)))
  true
}

// Deals a file that has just become free, or else records why it has to wait.
fn State.deal_or_wait(edit self, tx: Tx, key: Str) {
  claim @is_step_from(old self, tx)
  claim not @is_stuck(key) and @is_stuck_only_at([], old self)

  if @deal(tx, key) { return }
  _ = @record(tx, :file(key, :left_waiting(@standings(@file(key).stepped_aside))))
}

fn State.deal_again(edit self, tx: Tx, keys: [Text]) {
  claim @follows(old self, tx)
  claim every key: Text { keys.has(key) or @files.row(key) == old @files.row(key) }
  claim every key in keys {
    @files.row(key)?.holder() is not some(id) or old @officers.row(id)?.presence == :available
  }

  claim every key: Text {
    if @is_stuck(key) { (old self).is_stuck(key) and not keys.has(key) }
  }

  for done, key in keys {
    invariant @follows(old self, tx)
    invariant every id: Text {
      @officers.row(id)?.presence == old @officers.row(id)?.presence
    }

    invariant every dealt in keys[..done] {
      @files.row(dealt)?.holder() is not some(id) or old @officers.row(id)?.presence == :available
    }

    invariant every other: Text {
      if @is_stuck(other) { (old self).is_stuck(other) and not keys[..done].has(other) }
    }

    @deal_or_wait(tx, key)
  }
}

// The keys of an officer's open files, oldest first.
fn State.open_keys(self, id: Str) -> List<Text> {
  claim @lists_open_files(result, id)

  @files.all_with_key(it => it.open, id).keys().sorted_by(key => @file(key).number)
}

// Takes an open file off its officer's count, so that it can be dealt again.
fn State.release(edit self, tx: Tx, key: Str, id: Str, is_stepping_aside: Bool = false) {
  file = @file(key)
  if file.stage != :open(id) {
    panic("a file is only released by the officer who has it open")
  }

  var stepped_aside = copy file.stepped_aside
  if is_stepping_aside { stepped_aside.push(id) }
  @add_to_count(id, -1)
  @files.put(key, File { ..file, stage: :waiting, stepped_aside, changed_at: tx.now })
}

// Deals each waiting file that someone can now take, oldest first.
fn State.deal_waiting(edit self, tx: Tx) {
  claim @follows(old self, tx)

  // Afterward, no file waits that someone could take, and none is newly with a retired officer.
  claim every key: Text {
    if @is_stuck(key) {
      (old self).is_stuck(key)
        and @files.row(key)?.stage != Stage.waiting
        and old @files.row(key)?.stage != Stage.waiting
    }
  }

  waiting = @files.all_by(it => it.waiting).keys()
  for done, key in waiting {
    invariant @follows(old self, tx)
    invariant every other: Text {
      if @is_stuck(other) {
        (old self).is_stuck(other)
          and @files.row(other)?.stage == old @files.row(other)?.stage
          and (@files.row(other)?.stage != Stage.waiting or waiting[done..].has(other))
      }
    }

    _ = @deal(tx, key)
  }
}

fn State.standings(self, stepped_aside: [Text]) -> List<Standing> {
  claim @stands_as(result, stepped_aside)

  officers = @officers.all().to_list()
  prove every i in 0..officers.size {
    every j in 0..i { officers[j].0 != officers[i].0 }
  }

  var found = List<Standing>()
  for at, (id, officer) in officers {
    invariant every line in found {
      every k in at..officers.size { officers[k].0 != line.officer_id }
    }

    invariant every i, line in found {
      every j in 0..i { found[j].officer_id != line.officer_id }
    }

    if officer.presence == :retired { continue }
    found.push(Standing {
      officer_id: id,
      place: officer.place,
      count: officer.count,
      credit: officer.credit,
      eligibility: eligibility(officer.presence, has_stepped_aside: stepped_aside.has(id)),
    })
  }

  found
}

table eligibility(presence: Presence, has_stepped_aside: Bool) -> Eligibility {
  _          | true  => :stepped_aside
  :available | false => :eligible
  _          | false => :away
}

fn State.file(self, key: Str) -> File { @files.get(key) else panic("files are never removed") }

fn State.add_to_count(edit self, id: Str, files: Int) {
  officer = @officers.get(id) else panic("officers are never removed")
  @officers.put(id, Officer { ..officer, count: officer.count + files })
}

fn State.add_to_credit(edit self, id: Str, files: Int) {
  officer = @officers.get(id) else panic("officers are never removed")
  @officers.put(id, Officer { ..officer, credit: officer.credit + files })
}
