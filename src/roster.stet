// Who takes part in the turn.
part of state

// Keeps the turn in step with the role that an account is being given. A new officer takes the last
// place in the fixed order.
pub fn State.follow_role(edit self, id: Str, role: Role) {
  match (role, @officers.get(id)?.presence) {
    (:officer, none) => @officers.insert(id, Officer { place: @officers.size() + 1 })
    (:officer, some(:retired)) =>
      fail calls.invalid("{@name_of(id)} has been retired, and can't rejoin the turn.")
    (:clerk | :supervisor, some(:available | :away)) =>
      fail calls.invalid("{@name_of(id)} has a place in the turn. Retire them from it first.")
    else => {}
  }
}

// For an officer whose invitation is withdrawn. Their place isn't given to anyone else.
pub fn State.close_place(edit self, id: Str) {
  _ = @officers.update(id, officer => { officer.presence = :retired })
}
