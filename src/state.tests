// What the tests of the rules share.

// Returns the name of the first rule that a change breaks, or "" if there's none.
pub fn first_broken(before: State, after: State, edit tx: Tx) -> Text {
  saved_state.run_rules(before, after, edit tx)
  if tx.broken_rule is some(rule) { "{rule.text()}" } else { "" }
}
