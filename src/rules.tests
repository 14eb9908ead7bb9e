// These tests break each rule on purpose. The mutations never do, so nothing else would notice if
// one were weakened. Each expects the first rule that's broken, so it depends on their order.

import sim
import tasks
import ./state { first_broken }

// Ann and Bo are available, Cy is away, and Di has retired. Ann has finished file 0 and has file 1
// open. Bo has file 2 open, from which Cy stepped aside. So Bo is next.
fn office() -> State {
  var sample = State {}
  sample.names.insert("bo", "Bo")
  sample.officers.insert("ann", Officer { place: 1, presence: :available })
  sample.officers.insert("bo", Officer { place: 2, presence: :available })
  sample.officers.insert("cy", Officer { place: 3, presence: :away })
  sample.officers.insert("di", Officer { place: 4, presence: :retired })
  sample.record_with_reason(tx_of("sara", :supervisor), :roster("cy", :marked_away), "cy", "Ill")
  sample.force_new("0", :finished("ann"))
  sample.force_new("1", :open("ann"))
  sample.force_new("2", :open("bo"))
  sample.force_aside("2", ["cy"])
  sample
}

fn tx_of(user_id: Str, role: Role) -> Tx { saved_state.fake_tx(user_id, Moment.epoch(), role.rank) }

// Returns the name of the first rule that this edit of the office breaks, or "" if there's none.
fn broken_by(user_id: Str, role: Role, make_edit: fn(edit State) fails calls.CallError) -> Text {
  broken_in(office(), user_id, role, make_edit)
}

fn broken_in(
  before: State,
  user_id: Str,
  role: Role,
  make_edit: fn(edit State) fails calls.CallError,
) -> Text {
  var after = copy before, tx = tx_of(user_id, role)
  make_edit(edit after)
  for number in before.entries.size() + 1..=after.entries.size() {
    _ = after.entries.update(number, entry => if entry.by == "" { entry.by = user_id })
  }

  first_broken(before, after, edit tx)
}

fn State.force_presence(edit self, id: Str, presence: Presence) {
  absence = if presence is :away {
    some(Absence { since: Moment.epoch(), mark: @mark })
  } else {
    none
  }

  _ = @officers.update(id, officer => { officer = Officer { ..officer, presence, absence } })
}

fn State.force_new(edit self, key: Str, stage: Stage) {
  (number, at) = (@files.size() + 1, Moment.epoch())
  @files.insert(key, File { reference: key, number, registered_at: at, changed_at: at })
  _ = @record(unsigned(), :file(key, :registered))
  @force_stage(key, stage)
}

// `broken_in` puts the user's id in the entries that are recorded with this.
fn unsigned() -> Tx { tx_of("", :officer) }

// Moves a file with none of the usual checks, but keeps the counts and the record in step.
fn State.force_stage(edit self, key: Str, stage: Stage) {
  var file = @files.get(key) else panic("no such file")
  var passed_over = copy file.stepped_aside
  if file.holder() is some(id) {
    @add_to_count(id, -1)
    if stage is :open(_) {
      @record_with_reason(unsigned(), :file(key, :stepped_aside(id)), id, "A friend")
      passed_over.push(id)
    }
  }

  match stage {
    :waiting => {}
    :open(id) => _ = @record(unsigned(), :file(key, :dealt(id, @standings(passed_over))))
    :finished(id) => _ = @record(unsigned(), :file(key, :finished(id)))
  }

  file.stage = stage
  if file.holder() is some(id) { @add_to_count(id, 1) }
  for officer in @officers.all().values() { @mark = max(@mark, officer.total()) }
  @files.put(key, file)
}

fn State.force_aside(edit self, key: Str, ids: List<Text>) {
  _ = @files.update(key, file => { file.stepped_aside = ids })
}

// ## Names

test "only a supervisor can set someone else's name" {
  expect broken_by("sara", :supervisor, db => db.give_name("ann", "Ann")) == ""
  expect broken_by("bo", each(:officer, :clerk), db => db.give_name("ann", "Ann"))
    == "only a supervisor can set someone else's name"
}

test "a name never changes" {
  expect broken_by("sara", :supervisor, db => db.names.put("bo", "Bea")) == "a name never changes"
  expect broken_by("bo", :officer, db => db.names.remove("bo")) == "a name never changes"
}

test "no two people go by one name" {
  (name, has_account) = (each("Ed Ng", "ED NG", "Ed Ngo"), each(true, false))
  var before = State {}, tx = tx_of("sara", :supervisor)
  id = members.add_account(edit tx, "ed@example.com", members.no_password(), database).id
  before.names.insert(if has_account { id } else { "withdrawn" }, "Ed Ng")
  var after = copy before
  after.names.insert("newcomer", name)

  is_allowed = name == "Ed Ngo" or not has_account
  expect first_broken(before, after, edit tx)
    == if is_allowed { "" } else { "no two people go by one name" }
}

test "no new name sets the direction of text, though a saved one may" {
  expect broken_by(
    "sara",
    :supervisor,
    db => db.names.insert("ed", each("\u{202e}dE", "Ed\u{200f}")),
  ) == "no new name sets the direction of text"

  var saved = office()
  saved.names.insert("ed", "\u{202e}dE")
  expect broken_in(saved, "sara", :supervisor, db => db.give_name("ann", "Ann")) == ""
}

// ## Officers

test "the fixed order never changes" {
  rule = "the fixed order never changes"
  expect broken_by("sara", :supervisor, db => db.give_place(tx_of("sara", :supervisor), "ed")) == ""
  expect broken_by("sara", :supervisor, db => db.officers.put("ed", Officer { place: each(4, 6) }))
    == rule
  expect broken_by("sara", :supervisor, db => db.officers.put("cy", Officer { place: 0 })) == rule
  expect broken_by("sara", :supervisor, db => db.officers.remove("cy")) == rule
  expect broken_by("sara", :supervisor, db => db.force_presence("di", :away)) == rule
}

// Di's place is one that Cy has, or that the next newcomer would be given.
test "no two officers share a place" {
  var saved = office()
  saved.officers.put("di", Officer { place: each(3, 5), presence: :retired })
  expect broken_in(
    saved,
    "sara",
    :supervisor,
    db => db.give_place(tx_of("sara", :supervisor), "ed"),
  ) == "no two officers share a place"
}

test "only a supervisor decides who is in the turn" {
  (rule, role) = ("only a supervisor decides who is in the turn", each(Role.officer, Role.clerk))
  expect broken_by("ann", role, db => db.force_presence("ann", :away)) == rule
  expect broken_by("ed", role, db => db.give_place(tx_of("sara", :supervisor), "ed")) == rule
}

// Ed has no password, so he's only invited.
test "everyone in the turn has an account that suits it" {
  (presence, role) = (each(Presence.all), each(Role.all))
  var db = State {}, tx = tx_of("sara", :supervisor)
  id = members.add_account(edit tx, "ed@example.com", members.no_password(), database).id
  members.set_role(edit tx, id, role.rank, members.allowed_by_app(), database)
  db.officers.insert(id, Officer { place: 1, presence })

  is_allowed = presence == :retired or (presence == :away and role == :officer)
  expect first_broken(db, db, edit tx)
    == if is_allowed { "" } else { "everyone in the turn has an account that suits it" }
}

test "an account that can sign in is only available if it's an officer's" {
  (role, disabled) = (each(Role.all), each(false, true))
  account = members.Member { id: "ed", name: "ed@example.com", role: role.rank, disabled }
  expect suits(:available, account) == (role == :officer and not disabled)
}

test "an officer's count is their open and finished files" {
  expect broken_by("sara", :supervisor, db => db.add_to_count("ann", each(-1, 1)))
    == "an officer's count is their open and finished files"
}

// ## Files

test "only a clerk registers a file" {
  expect broken_by("cleo", :clerk, db => db.force_new("3", :open("bo"))) == ""
  expect broken_by("bo", each(:officer, :supervisor), db => db.force_new("3", :open("bo")))
    == "only a clerk registers a file"
}

test "no file is registered twice" {
  expect broken_by("cleo", :clerk, db => db.force_new(each("01", "0-"), :open("bo")))
    == "no file is registered twice"
}

test "no file is lost or renamed" {
  rule = "no file is lost or renamed"
  expect broken_by("cleo", :clerk, db => db.files.remove("1")) == rule
  expect broken_by("cleo", :clerk, db => _ = db.files.update("1", it => { it.reference = "9" }))
    == rule
}

const wrongly_moved =
  "a file stays with its officer, and stays finished until a supervisor reopens it"

test "a file stays with its officer until they finish it, step aside, retire or are long away" {
  rule = wrongly_moved
  expect broken_by("ann", :officer, db => db.force_stage("1", :finished("ann"))) == ""
  expect broken_by("bo", :officer, db => db.force_stage("1", :finished(each("ann", "bo")))) == rule
  expect broken_by("ann", :officer, db => db.force_stage("1", :open("bo"))) == rule
  expect broken_by("sara", :supervisor, db => db.force_stage("1", :open("bo"))) == rule
  expect broken_by("cleo", :clerk, db => db.force_new("3", :finished("bo"))) == rule
}

test "a file never returns to someone who stepped aside from it" {
  rule = "a file never returns to someone who stepped aside from it"
  expect broken_by("cy", :officer, it => it.force_aside("2", [])) == rule

  sim.allow_panics(1)
  stage: Stage = each(:open("cy"), :finished("cy"))
  expect tasks.isolated(() => {
    var db = office()
    db.force_stage("2", stage)
  }) fails _
}

test "only a file's own officer can step aside from it" {
  (user_id, list) = (each("ann", "bo"), each(0, 1))
  broken = broken_by(user_id, :officer, db => {
    db.force_stage("1", :open("bo"))
    db.force_aside("1", if list == 0 { ["ann"] } else { ["ann", "cy"] })
  })

  is_allowed = user_id == "ann" and list == 0
  expect broken == if is_allowed { "" } else { "only a file's own officer can step aside from it" }
}

test "a file is only dealt to an officer who is available" {
  expect broken_by("cleo", :clerk, db => db.force_new("3", :open(each("cy", "di"))))
    == "a file is only dealt to an officer who is available"
}

test "each file of a batch goes to whoever's turn it is" {
  holders = [each("ann", "bo"), each("ann", "bo"), each("ann", "bo")]
  broken = broken_by("cleo", :clerk, db => {
    for i, id in holders { db.force_new("{i + 3}", :open(id)) }
  })

  is_in_turn = holders == ["bo", "ann", "bo"]
  expect broken == if is_in_turn { "" } else { "a file goes to whoever's turn it is" }
}

test "no file waits while someone could take it" {
  expect broken_by("cleo", :clerk, db => db.force_new("3", :waiting))
    == "no file waits while someone could take it"
}

test "no file is left with someone who has retired" {
  expect broken_by("sara", :supervisor, db => db.force_presence("ann", :retired))
    == "no file is left with someone who has retired"
}

// ## The record

test "the record is never changed" {
  rule = "the record is never changed"
  expect broken_by("sara", :supervisor, db => db.entries.remove(1)) == rule
  expect broken_by("sara", :supervisor, db => db.reasons.put(1, Private("cy", "Well"))) == rule
}

test "a reason belongs to the officer that it's about" {
  (tx, owner) = (tx_of("sara", :supervisor), each("bo", "ann", "sara"))
  broken = broken_by("sara", :supervisor, db => {
    db.force_presence("bo", :away)
    db.record_with_reason(tx, :roster("bo", :marked_away), owner, "Ill")
  })

  expect broken
    == if owner == "bo" { "" } else { "a reason belongs to the officer that it's about" }
}

test "everything is recorded" {
  without_reason = Event.file("1", :stepped_aside("ann"))
  expect broken_by("ann", :officer, db => _ = db.record(tx_of("ann", :officer), without_reason))
    == "everything is recorded"
  expect broken_by("ann", :officer, db => _ = db.files.update("1", it => { it.changed_at += 1s }))
    == "everything is recorded"
  expect broken_by("sara", :supervisor, db => db.force_presence("ann", :away))
    == "everything is recorded"
}

// ## The truth of the record
// Each test makes a real change, and then falsifies one part of what it saved.

const untrue = "the record says what happened"

// The office's entries all come before those of the change.
fn State.falsify(edit self, position: Int, make_false: fn(edit Entry)) {
  expect @entries.update(office().entries.size() + position, entry => make_false(edit entry))
}

// File 3 is registered, and dealt to Bo.
fn register_one(edit db: State) {
  db.register(tx_of("cleo", :clerk), references.parse("3") else panic("it's a reference"))
}

// Ann steps aside from file 1, which is dealt to Bo.
fn ann_steps_aside(edit db: State) { db.step_aside(tx_of("ann", :officer), "1", "My aunt") }

test "true entries are accepted" {
  expect broken_by("cleo", :clerk, register_one) == ""
  expect broken_by("ann", :officer, ann_steps_aside) == ""
  expect broken_by("bo", :officer, db => db.step_aside(tx_of("bo", :officer), "2", "Mine")) == ""
}

test "a deal's entry has to name the officer who got the file" {
  expect broken_by("cleo", :clerk, db => {
    register_one(edit db)
    db.falsify(2, entry => {
      entry.event = :file("3", :dealt(each("ann", "cy", "nobody"), office().standings([])))
    })
  }) == untrue
}

type StandingSlip =
  | count
  | credit
  | place
  | away
  | eligible
  | stepped_aside
  | left_out
  | twice
  | retired

test "a deal's entry has to give everyone's standing as it was" {
  var standings = office().standings([])
  expect standings.map(it => it.officer_id) == ["ann", "bo", "cy"]
  match each(StandingSlip.all) {
    :count => standings[0].count += 1
    :credit => standings[0].credit += 1
    :place => standings[2].place = 9
    :away => standings[0].eligibility = :away
    :eligible => standings[2].eligibility = :eligible
    :stepped_aside => standings[0].eligibility = :stepped_aside
    :left_out => _ = standings.remove(0)
    :twice => standings.push(standings[0])
    :retired =>
      standings.push(Standing { officer_id: "di", place: 4, count: 0, eligibility: :away })
  }

  expect broken_by("cleo", :clerk, db => {
    register_one(edit db)
    db.falsify(2, entry => { entry.event = :file("3", :dealt("bo", standings)) })
  }) == untrue
}

test "an entry has to say who did it, and when" {
  expect broken_by("ann", :officer, db => {
    ann_steps_aside(edit db)
    db.falsify(each(1, 2), entry => if each(true, false) {
      entry.by = "bo"
    } else {
      entry.at += 1s
    })
  }) == untrue
}

test "nobody is put on a file's list without an entry that says that they stepped aside" {
  standings = office().standings([])
  instead: Step = each(:taken_back("ann"), :finished("ann"), :left_waiting(standings), :registered)
  expect broken_by("ann", :officer, db => {
    ann_steps_aside(edit db)
    db.falsify(1, entry => { entry.event = :file("1", instead) })
    db.reasons.remove(db.entries.size() - 1)
  }) == untrue
}

test "an entry can't tell of something that didn't happen" {
  event: Event = each(
    :file("1", :finished("ann")),
    :file("0", :finished("ann")),
    :file("9", :registered),
    :file("1", :left_waiting(office().standings([]))),
    :roster("cy", :made_available),
    :roster("ann", :made_available),
    :roster("cy", :made_available_with(2)),
    :roster("ann", :made_available_with(2)),
    :roster("ann", :joined),
    :roster("ed", :joined),
  )

  expect broken_by("ann", :officer, db => _ = db.record(tx_of("ann", :officer), event)) == untrue
}

test "a file isn't said to have waited while someone could take it" {
  tx = tx_of("cleo", :clerk)
  expect broken_by("cleo", :clerk, db => {
    db.force_new("3", :waiting)
    _ = db.record(tx, :file("3", :left_waiting(db.standings([]))))
    expect db.deal(tx, "3")
  }) == untrue
}

test "an entry about availability has to say which way it went" {
  expect broken_by("sara", :supervisor, db => {
    db.force_presence("bo", :away)
    db.record_with_reason(tx_of("sara", :supervisor), :roster("bo", :retired), "bo", "Left")
  }) == untrue
}

// Cy has never been available, and the mark is 2.
test "a credit has to be the one that's due, and the one that's recorded" {
  (given, told) = (each(1, 2, 3), each(1, 2, 3))
  broken = broken_by("sara", :supervisor, db => {
    db.force_presence("cy", :available)
    db.add_to_credit("cy", given)
    _ = db.record(unsigned(), :roster("cy", :made_available_with(told)))
  })

  expect broken == if given == 2 and told == 2 { "" } else { untrue }
}

test "an absence has to begin now, and at the mark" {
  (since, mark) = (Moment.epoch() - each(0h, 168h), each(1, 2, 3))
  broken = broken_by("sara", :supervisor, db => {
    db.set_presence("bo", :away, absence: Absence { since, mark })
    db.record_with_reason(unsigned(), :roster("bo", :marked_away), "bo", "Ill")
  })

  expect broken == if since == Moment.epoch() and mark == 2 { "" } else { untrue }
}

test "neither a credit nor the mark moves by itself" {
  expect broken_by("sara", :supervisor, db => db.add_to_credit("bo", each(-1, 1))) == untrue
  expect broken_by("sara", :supervisor, db => { db.mark += each(-1, 1) }) == untrue
}

// ## Handovers

// Ann has files 1 and 3 open, and has been away for this long.
fn office_without_ann(away_for: Duration) -> State {
  var db = office()
  db.force_new("3", :open("ann"))
  db.set_presence("ann", :away, absence: Absence {
    since: Moment.epoch() - away_for,
    mark: 3,
  }) catch _ {
    panic("she's available")
  }

  db
}

// Makes a handover with none of the usual checks, and says that it took `told` files.
fn State.force_handover(edit self, keys: [Text], told: Int) {
  @record_with_reason(unsigned(), :handover("ann", told), "ann", "Ill")
  handover = @entries.size()
  for key in keys { @hand_over_file(unsigned(), key, "ann", handover) }
  @deal_again(unsigned(), keys)
}

test "only a supervisor takes files from someone who is away, and only after seven full days" {
  (away_for, role) = (each(168h - 1ms, 168h), each(Role.all))
  saved = office_without_ann(away_for)
  expect broken_in(saved, "sara", role, db => db.force_handover(["1", "3"], told: 2))
    == if away_for == 168h and role == :supervisor { "" } else { wrongly_moved }

  is_accepted = {
    saved.check_is_long_away("ann", Moment.epoch())
    true
  } catch _ {
    false
  }

  expect is_accepted == (away_for == 168h)
}

test "nobody picks which of an officer's files are taken" {
  keys: List<Text> = [each("1", "3")]
  expect broken_in(
    office_without_ann(168h),
    "sara",
    :supervisor,
    db => db.force_handover(keys, told: 1),
  ) == "nobody picks which of an officer's files are taken"
}

type HandoverSlip = wrong_size | nothing_taken | wrong_credit | no_entry_of_its_own

test "a handover's entries have to say what it did" {
  saved = office_without_ann(168h)
  slip = each(HandoverSlip.all)
  expect broken_in(saved, "sara", :supervisor, db => match slip {
    :wrong_size => db.force_handover(["1", "3"], told: each(1, 3))
    :nothing_taken => db.force_handover([], told: each(0, 2))
    :wrong_credit => {
      db.force_handover(["1", "3"], told: 2)
      db.add_to_credit("ann", each(-1, 1))
    }
    :no_entry_of_its_own => {
      // Its files point at an older entry. The first has Cy's reason, and the second has none.
      older = each(1, 2)
      for key in ["1", "3"] { db.hand_over_file(unsigned(), key, "ann", handover: older) }
      db.deal_again(unsigned(), ["1", "3"])
    }
  }) == untrue
}

// ## Reopening

// Opens a file with none of the usual checks, and records that `told` had finished it.
fn State.force_reopen(edit self, key: Str, id: Str, told: Str, owner: Str) {
  file = @file(key)
  @add_to_count(file.holder() else panic("it has an officer"), -1)
  @add_to_count(id, 1)
  @files.put(key, File { ..file, stage: :open(id) })
  @record_with_reason(unsigned(), :file(key, :reopened(told)), owner, "New papers")
}

test "only a supervisor reopens a file, and only for the officer who finished it" {
  (role, id) = (each(Role.all), each("ann", "bo"))
  expect broken_by("sara", role, db => db.force_reopen("0", id, told: id, owner: id))
    == if role == :supervisor and id == "ann" { "" } else { wrongly_moved }
  expect broken_by("ann", :officer, db => db.force_stage("0", :open("ann"))) == wrongly_moved
  expect broken_by("bo", role, db => db.force_stage("0", :finished("bo"))) == wrongly_moved
}

test "no file is reopened for an officer who is away, however briefly" {
  saved = office_without_ann(each(0h, 168h))
  expect broken_in(
    saved,
    "sara",
    :supervisor,
    db => db.force_reopen("0", "ann", told: "ann", owner: "ann"),
  ) == untrue
}

test "an officer can't hide a reopening by finishing the file again" {
  expect broken_by("ann", :officer, db => {
    db.force_reopen("0", "ann", told: "ann", owner: "ann")
    db.finish(tx_of("ann", :officer), "0", shown: 1)
  }) == untrue
}

test "a reopening needs a reason, which belongs to the officer who finished the file" {
  expect broken_by("sara", :supervisor, db => {
    db.force_reopen("0", "ann", told: "ann", owner: "ann")
    db.reasons.remove(db.entries.size())
  }) == "everything is recorded"

  expect broken_by("sara", :supervisor, db => {
    db.force_reopen("0", "ann", told: "ann", owner: each("bo", "sara"))
  }) == "a reason belongs to the officer that it's about"
}

test "a reopening's entry has to name a finished file, and who finished it" {
  (key, told) = each(("1", "ann"), ("0", "bo"))
  expect broken_by("sara", :supervisor, db => db.force_reopen(key, "ann", told: told, owner: told))
    == untrue
}

// Di finished file 3 before she retired. Bo is next.
test "a retired officer's file is reopened only by a supervisor, and then dealt in turn" {
  var saved = office()
  saved.force_new("3", :finished("di"))
  (role, goes_to) = (each(Role.all), each("ann", "bo", "di"))
  broken = broken_in(saved, "sara", role, db => {
    db.force_reopen("3", "di", told: "di", owner: "di")
    if goes_to != "di" {
      db.take_back(unsigned(), "3", "di")
      db.force_stage("3", :open(goes_to))
    }
  })

  expect broken == match (role, goes_to) {
    (:supervisor, "bo") => ""
    (:supervisor, "ann") => "a file goes to whoever's turn it is"
    (:supervisor, _) => "no file is left with someone who has retired"
    else => wrongly_moved
  }
}
