// Who may see and do what. Queries get their rows from these functions, and don't test the user
// themselves. Only a supervisor can be `Staff`.
part of state

// Every officer there has ever been, in the fixed order.
pub fn State.all_officers(self, _: Staff) -> List<(Text, Officer)> {
  @officers.all().to_list().sorted_by(((_, officer)) => officer.place)
}
