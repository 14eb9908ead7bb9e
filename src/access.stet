// Who may see and do what. Queries get their rows from these functions, and don't test the user
// themselves. Only a supervisor can be `Staff`.
part of state

fn check_role(rank: Int, role: Role, refusal: Str) {
  if rank != role.rank { fail calls.forbidden(refusal) }
}

// Every officer there has ever been, in the fixed order.
pub fn State.all_officers(self, _: Staff) -> List<(Text, Officer)> {
  @officers.all().to_list().sorted_by(((_, officer)) => officer.place)
}

// The entry that made an officer what they are now, with its number.
pub fn State.last_roster_change(self, _: Staff, id: Str) -> (Int, Entry) {
  latest = @entries.all_with_key(it => it.roster, id).reversed().limit(1).to_list()
  latest.first() else panic("joining is recorded")
}

// The reason that was given with an entry, if there is one and this user may read it.
pub fn State.reason(self, user: User, number: Int) -> Text? {
  claim if result is not none {
    user.role >= Role.supervisor.rank or @reasons.row(number)?.owner == user.id
  }

  stored = try @reasons.get(number)
  reader = if user.role >= Role.supervisor.rank { stored.owner } else { user.id }
  Text(try stored.read(private_rows.read_as(reader)))
}
