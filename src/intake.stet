// The clerk's work. Nothing that's sent from here depends on who has a file.
import calls
import server/backend { Tx, User }
import ../share/references
import ./state { State }

// `typed` has one reference on each line. If any of them is refused, none is registered.
export mutation register(_: User, edit db: State, edit tx: Tx, typed: Text) {
  batch = references.parse_batch(typed) catch problem {
    fail calls.invalid(problem.message(), field: "typed")
  }

  for reference in batch { db.register(tx, reference) }
}
