// Giving files to officers. Nothing here takes an officer as an argument, since nobody may choose.
part of state

// Gives a waiting file to whoever's turn it is, and returns whether anyone could take it.
fn State.deal(edit self, tx: Tx, key: Str) -> Bool {
  file = @files.get(key) else panic("files are never removed")
  if file.stage != :waiting { panic("only a waiting file is dealt") }

  standings = @standings()
  id = turn.next(standings)?.officer_id else return false
  @add_to_count(id, 1)
  @files.put(key, File { ..file, stage: :open(id), changed_at: tx.now })
  _ = @record(tx, :file(key, :dealt(id, standings)))
  true
}

// Deals a file that has just become free, or else records why it has to wait.
fn State.deal_or_wait(edit self, tx: Tx, key: Str) {
  if @deal(tx, key) { return }
  _ = @record(tx, :file(key, :left_waiting(@standings())))
}

// Deals each waiting file that someone can now take, oldest first.
fn State.deal_waiting(edit self, tx: Tx) {
  for key in @files.all_by(it => it.waiting).keys() { _ = @deal(tx, key) }
}

fn State.standings(self) -> List<Standing> {
  serving = @officers.all().to_list().filter(((_, officer)) => officer.presence != :retired)
  serving.map(((id, officer)) => Standing {
    officer_id: id,
    place: officer.place,
    count: officer.count,
    eligibility: if officer.presence == :available { :eligible } else { :away },
  })
}

fn State.add_to_count(edit self, id: Str, files: Int) {
  officer = @officers.get(id) else panic("officers are never removed")
  @officers.put(id, Officer { ..officer, count: officer.count + files })
}
