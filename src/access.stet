// Who may see and do what. Queries get their rows from these functions, and don't test the user
// themselves. Only a supervisor can be `Staff`.
part of state

fn check_role(rank: Int, role: Role, refusal: Str) {
  if rank != role.rank { fail calls.forbidden(refusal) }
}

// The reason that was given with an entry, if there is one and this user may read it.
pub fn State.reason(self, user: User, number: Int) -> Text? {
  claim (result is not none)
    == (@reasons.row(number) is some(saved)
      and (user.role >= Role.supervisor.rank or saved.owner == user.id))

  stored = try @reasons.get(number)
  reader = if user.role >= Role.supervisor.rank { stored.owner } else { user.id }
  Text(try stored.read(private_rows.read_as(reader)))
}

// ## A clerk sees every file, but never who has it
// The turn is predictable, so a clerk who could watch it could time a file for a chosen officer.

pub data Receipt { key: Text, reference: Text, number: Int, registered_at: Moment, status: Status }

pub fn Receipt.new(key: Str, file: File) -> Receipt {
  File { reference, number, registered_at, stage, .. } = file
  Receipt { key, reference, number, registered_at, status: stage.status() }
}

pub proof fn receipt_hides_the_officer(key: Text, file: File, other: File) {
  require other.reference == file.reference, other.number == file.number
  require other.registered_at == file.registered_at, other.stage.status() == file.stage.status()
  claim Receipt(key, other) == Receipt(key, file)
}

pub fn State.receipts(self, user: User) -> List<Receipt> {
  check_is_clerk(user.role)
  @files.all().map(row => Receipt(row.key(), row.value()))
}

pub fn State.clerks_totals(self, user: User) -> Totals {
  check_is_clerk(user.role)
  @totals()
}

fn check_is_clerk(rank: Int) { check_role(rank, :clerk, "Only a clerk can register files.") }

fn State.totals(self) -> Totals {
  waiting = @files.all_by(it => it.waiting).count()
  open = @files.all_by(it => it.open).count()
  Totals { waiting, open, finished: @files.size() - waiting - open }
}

// ## An officer sees only what's theirs

// Returns their row, and the number of the entry that last changed their availability.
pub fn State.own_standing(self, user: User) -> (Officer, Int) {
  claim if succeeds { @officers.row(user.id) == result.0 }

  check_is_officer(user)
  officer = @officers.get(user.id) else panic("every officer is given a place")
  (officer, @last_roster_entry(user.id, before: none).0)
}

pub fn State.own_open_files(self, user: User) -> List<(Text, File)> {
  claim succeeds == (user.role == Role.officer.rank)
  claim if succeeds {
    every (key, file) in result {
      @files.row(key) == file and file.stage == Stage.open(user.id)
    }
  }

  // None of theirs is left out, where it could be forgotten.
  claim if succeeds {
    every key: Text {
      if @files.row(key)?.stage == Stage.open(user.id) {
        any (listed, _) in result { listed == key }
      }
    }
  }

  check_is_officer(user)
  @files.all_with_key(it => it.open, user.id).to_list()
}

// Why this file was reopened, if that's the last thing that happened to it and this user may know.
pub fn State.why_reopened(self, user: User, key: Str) -> Text? {
  number = try @entries.all_with_key(it => it.file, key).reversed().limit(1).keys().first()
  reason = try @reason(user, number)
  if @entries.get(number)?.event is some(:file(_, :reopened(_))) { reason } else { none }
}

pub fn State.own_times_left(self, user: User, key: Str) -> TimesLeft {
  freshness.times_left(@moves(key, user.id))
}

// The entries at which a file left their desk, oldest first.
pub fn State.own_past(self, user: User) -> List<(Int, Entry)> {
  claim if succeeds {
    every (_, entry) in result {
      entry.event
          is :file(_, :finished(id) | :stepped_aside(id) | :taken_back(id) | :handed_over(id, _))
        and id == user.id
    }
  }

  check_is_officer(user)
  @entries.all_with_key(it => it.past, user.id).to_list()
}

fn check_is_officer(user: User) {
  check_role(user.role, :officer, "Only officers are dealt files.")
}

// Someone else's file is refused in the same words as one that doesn't exist.
fn State.own_open_file(self, user_id: Str, key: Str) -> File {
  if @files.get(key) is some(file) {
    if file.stage == :open(user_id) { return file }
    if file.stage == :finished(user_id) {
      fail calls.invalid("You've already finished {file.reference}.")
    }

    if file.stepped_aside.has(user_id) {
      fail calls.invalid("You've stepped aside from {file.reference}, so it's no longer yours.")
    }
  }

  fail calls.not_found("That isn't one of your open files.")
}

// Nothing calls this. It proves that someone who tries to act on a file that was never theirs is
// told just what an office with no files would tell them.
pub fn refusal_hides_others_files(
  edit db: State,
  tx: Tx,
  key: Str,
  reason: Reason?,
  shown: TimesLeft,
) -> ProofOnly<Bool> fails nothing {
  claim result

  if db.files.get(key) is some(file) {
    if file.holder() == tx.user_id or file.stepped_aside.has(tx.user_id) { return proof_only(true) }
  }

  var empty = State {}
  here = refusal_of(edit db, tx, key, reason, shown)

  // allow(lost-edit): only the refusal is wanted
  in_empty_office = refusal_of(edit empty, tx, key, reason, shown)
  proof_only(here is not none and identical(here, in_empty_office))
}

// Steps aside if there's a reason, and otherwise finishes the file.
fn refusal_of(
  edit db: State,
  tx: Tx,
  key: Str,
  reason: Reason?,
  shown: TimesLeft,
) -> calls.CallError? {
  match reason {
    some(why) => db.step_aside(tx, key, why) catch refusal { return refusal }
    none => db.finish(tx, key, shown) catch refusal { return refusal }
  }

  none
}

// ## A supervisor sees everything

// Every officer there has ever been, in the fixed order.
pub fn State.all_officers(self, _: Staff) -> List<(Text, Officer)> {
  @officers.all().to_list().sorted_by(((_, officer)) => officer.place)
}

pub fn State.presence_of(self, _: Staff, id: Str) -> Presence? { @officers.get(id)?.presence }

pub fn State.last_roster_change(self, _: Staff, id: Str, before: Int? = none) -> (Int, Entry) {
  @last_roster_entry(id, before)
}

pub fn State.open_count(self, _: Staff, id: Str) -> Int { @files.count_by(it => it.open, id) }

pub fn State.times_stepped_aside(self, _: Staff, id: Str) -> Int {
  @entries.count_by(it => it.stepped_aside, id)
}

pub fn State.mark_now(self, _: Staff) -> Int { @mark }

pub fn State.standings_now(self, _: Staff) -> List<Standing> { @standings(stepped_aside: []) }

pub fn State.all_totals(self, _: Staff) -> Totals { @totals() }

pub fn State.oldest_waiting(self, _: Staff, limit: Int) -> List<Text> {
  @files.all_by(it => it.waiting).limit(limit).keys()
}

pub fn State.all_files(self, _: Staff) -> List<(Text, File)> { @files.all().to_list() }

pub fn State.any_file(self, _: Staff, key: Str) -> File {
  @files.get(key) else fail calls.not_found("No file has that reference.")
}

pub fn State.file_entries(self, _: Staff, key: Str) -> List<(Int, Entry)> {
  @entries.all_with_key(it => it.file, key).to_list()
}

// A `taken_back` entry doesn't say whether a retirement or a reopening led to it. But a reopening
// takes its file back in the very next entry, and a retirement records itself before its first.
pub fn State.is_taken_back_on_reopening(self, _: Staff, number: Int) -> Bool {
  @entries.get(number - 1)?.event is some(:file(_, :reopened(_)))
}

pub fn State.newest_entries(self, _: Staff) -> store.Iter<Int, Entry> {
  from self
  claim not result.has_started

  @entries.all().reversed()
}
