// These tests break each rule on purpose. The mutations never do, so nothing else would notice if
// one were weakened.

// Ann and Bo are available, Cy is away, and Di has retired.
fn office() -> State {
  var sample = State {}
  sample.officers.insert("ann", Officer { place: 1, presence: :available })
  sample.officers.insert("bo", Officer { place: 2, presence: :available })
  sample.officers.insert("cy", Officer { place: 3, presence: :away })
  sample.officers.insert("di", Officer { place: 4, presence: :retired })
  sample.record_with_reason(tx_of("sara", :supervisor), :roster("cy", :marked_away), "cy", "Ill")
  sample
}

fn tx_of(user_id: Str, role: Role) -> Tx { saved_state.fake_tx(user_id, Moment.epoch(), role.rank) }

// Returns the name of the first rule that this edit of the office breaks, or "" if there's none.
fn broken_by(user_id: Str, role: Role, make_edit: fn(edit State)) -> Text {
  before = office()
  var after = copy before, tx = tx_of(user_id, role)
  make_edit(edit after)
  saved_state.run_rules(before, after, edit tx)
  if tx.broken_rule is some(rule) { "{rule.text()}" } else { "" }
}

fn State.force_presence(edit self, id: Str, presence: Presence) {
  _ = @officers.update(id, officer => { officer.presence = presence })
}

test "only a supervisor can set someone else's name" {
  expect broken_by("sara", :supervisor, db => db.set_name("ann", "Ann")) == ""
  expect broken_by("bo", each(:officer, :clerk), db => db.set_name("ann", "Ann"))
    == "only a supervisor can set someone else's name"
}

test "the fixed order never changes" {
  rule = "the fixed order never changes"
  expect broken_by(
    "sara",
    :supervisor,
    db => db.follow_role(tx_of("sara", :supervisor), "ed", :officer),
  ) == ""
  expect broken_by("sara", :supervisor, db => db.officers.put("ed", Officer { place: 4 })) == rule
  expect broken_by("sara", :supervisor, db => db.officers.put("cy", Officer { place: 0 })) == rule
  expect broken_by("sara", :supervisor, db => db.officers.remove("cy")) == rule
  expect broken_by("sara", :supervisor, db => db.force_presence("di", :away)) == rule
}

test "only a supervisor decides who is in the turn" {
  (rule, role) = ("only a supervisor decides who is in the turn", each(Role.officer, Role.clerk))
  expect broken_by("ann", role, db => db.force_presence("ann", :away)) == rule
  expect broken_by("ed", role, db => db.follow_role(tx_of("sara", :supervisor), "ed", :officer))
    == rule
}

test "the record is never changed" {
  rule = "the record is never changed"
  expect broken_by("sara", :supervisor, db => db.entries.remove(1)) == rule
  expect broken_by("sara", :supervisor, db => db.reasons.put(1, Private("cy", "Well"))) == rule
}

test "a change of availability has to be recorded" {
  expect broken_by("sara", :supervisor, db => db.force_presence("ann", :away))
    == "everything is recorded"
}
