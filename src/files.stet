// The supervisor's table of every file, and their reopening of a finished one.
import fields
import extra/data_table { Query, ServerPage }
import server/backend { Staff, Tx }
import ../share/status { Status }
import ./listing
import ./state { Receipt, State }

pub type Reason = state.Reason

// `officer` is whose count it's in, and `stepped_aside` has the names of those who have.
pub data FileLine {
  key: Text,
  reference: Text,
  status: Status,
  officer: Text?,
  stepped_aside: Text,
  registered_at: Moment,
}

pub FileLine is fields.Fields

export query list(staff: Staff, db: State, query: Query) -> ServerPage<FileLine> {
  officer_ids = query.filter_values("officer")
  var files = db.all_files(staff)
  if not officer_ids.is_empty() {
    files.retain(((_, file)) => file.holder() is some(id) and officer_ids.has(id))
  }

  page = query.page_of(listing.matching(files.map(((key, file)) => Receipt(key, file)), query))
  ServerPage { rows: page.rows.map(it => line_for(staff, db, it.key)), total: page.total, query }
}

fn line_for(staff: Staff, db: State, key: Str) -> FileLine {
  file = db.any_file(staff, key)
  FileLine {
    key,
    reference: file.reference,
    status: file.stage.status(),
    officer: file.holder().map(id => db.name_of(id)),
    stepped_aside: file.stepped_aside.map(id => db.name_of(id)).join(", "),
    registered_at: file.registered_at,
  }
}

pub data Holder { id: Text, name: Text }

// The officers to filter by, including any who retired with finished files.
export query holders(staff: Staff, db: State) -> List<Holder> {
  db.all_officers(staff)
    .filter(((_, officer)) => officer.presence != :retired or officer.count > 0)
    .map(((id, _)) => Holder { id, name: db.name_of(id) })
}

export mutation reopen(staff: Staff, edit db: State, edit tx: Tx, key: Text, reason: Reason) {
  db.reopen(staff, tx, key, reason)
}
