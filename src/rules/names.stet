// The rules on people's names.
part of state

fn check_names(before: State, after: State, edit tx: Tx) {
  only_own_name = after.names.all_changes(before.names, (id, _, _) => id == tx.user_id)
  tx.guard_rule("only a supervisor can set someone else's name", only_own_name or is_supervisor(tx))

  // The record holds ids, so changing a name would change what it says.
  kept_names =
    tx.keeps_rule("a name never changes", after.names.all_old_rows(before.names, _ => false))
  proved require kept_names

  tx.guard_rule("no two people go by one name", gives_own_names(before, after, tx))

  kept_direction = tx.keeps_rule(
    "no new name sets the direction of text",
    after.names.all_changes(
      before.names,
      (_, _, name) => name is not some(it) or not wording.sets_direction(it),
    ),
  )
  proved require kept_direction
}

// The record shows only names. One whose invitation was withdrawn never acted, so it's free again.
fn gives_own_names(before: State, after: State, tx: Tx) -> Bool {
  after.names.all_changes(before.names, (id, _, new_name) => {
    name = new_name else return true
    after.names.all().to_list().all(((other_id, other)) => {
      other_id == id or tx.members.get(other_id) is none or not wording.read_alike(name, other)
    })
  })
}
