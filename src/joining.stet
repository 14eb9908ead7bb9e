// Who has a place in the turn, and which roles that leaves open to them.
part of state

// Returns why this account can't be given this role, or none if it can.
pub fn State.role_refusal(self, _: Staff, id: Str, role: Role) -> Text? {
  match (role, @officers.get(id)?.presence) {
    (:officer, some(:retired)) => "{@name_of(id)} has been retired, and can't rejoin the turn."
    (:clerk | :supervisor, some(:available | :away)) =>
      "{@name_of(id)} has a place in the turn. Retire them from it first."
    else => none
  }
}

// A new officer takes the last place in the fixed order. One who has a place keeps it.
pub fn State.give_place(edit self, tx: Tx, id: Str) {
  claim @follows(old self, tx)

  if @officers.has(id) { return }
  @officers.insert(id, Officer { place: @officers.size() + 1 })
  _ = @record(tx, :roster(id, :joined))
  prove @is_step_from(old self, tx)
}
