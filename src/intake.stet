// The clerk's work. Nothing that's sent from here depends on who has a file.
import calls
import fields
import extra/data_table { Query, ServerPage }
import server/backend { Tx, User }
import ../share/references
import ../share/status { Status, Totals }
import ./listing
import ./state { State }

// `typed` has one reference on each line. If any of them is refused, none is registered.
export mutation register(_: User, edit db: State, edit tx: Tx, typed: Text) {
  batch = references.parse_batch(typed) catch problem {
    fail calls.invalid(problem.message(), field: "typed")
  }

  db.register_all(tx, batch)
}

pub data RegisteredFile { reference: Text, registered_at: Moment, status: Status }

pub RegisteredFile is fields.Fields

export query totals(user: User, db: State) -> Totals { db.clerks_totals(user) }

export query list(user: User, db: State, query: Query) -> ServerPage<RegisteredFile> {
  found = listing.matching(db.receipts(user), query)
  query.page_of(found.map(it => {
    RegisteredFile { reference: it.reference, registered_at: it.registered_at, status: it.status }
  }))
}
