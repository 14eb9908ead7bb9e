// What people do to files.
part of state

pub fn State.register(edit self, tx: Tx, reference: Reference) {
  check_role(tx.role, :clerk, "Only a clerk can register files.")
  if @files.get(reference.key) is some(earlier) {
    fail calls.invalid("{earlier.reference} is already registered.", field: "typed")
  }

  file = File {
    reference: reference.text,
    number: @files.size() + 1,
    registered_at: tx.now,
    changed_at: tx.now,
  }

  @files.insert(reference.key, file)
  _ = @record(tx, :file(reference.key, :registered))
  @deal_or_wait(tx, reference.key)
}
