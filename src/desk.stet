// An officer's own files. Nothing that's sent from here says where anyone else stands, or
// what the mark is.
import fields
import extra/data_table { Query, ServerPage }
import server/backend { Tx, User }
import ../share/references
import ../share/status { Outcome }
import ./freshness { TimesLeft }
import ./state { State }

pub type Presence = state.Presence
pub type Reason = state.Reason

// `since` is when they were dealt it, or when it was reopened if there's a `why_reopened`.
// `times_left` is how often it has left their desk, which Finish sends back.
pub data OpenFile {
  key key: Text,
  reference: Text,
  since: Moment,
  why_reopened: Text?,
  times_left: TimesLeft,
}

// `reason` is why the supervisor marked them away or retired them. `open` is oldest first.
pub data Desk { presence: Presence, reason: Text?, count: Int, credit: Int, open: List<OpenFile> }

export query mine(user: User, db: State) -> Desk {
  (officer, last_change) = db.own_standing(user)
  open = db.own_open_files(user).sorted_by(((_, file)) => (file.changed_at, file.number))
  Desk {
    presence: officer.presence,
    reason: db.reason(user, last_change),
    count: officer.count,
    credit: officer.credit,
    open: open.map(((key, file)) => OpenFile {
      key,
      reference: file.reference,
      since: file.changed_at,
      why_reopened: db.why_reopened(user, key),
      times_left: db.own_times_left(user, key),
    }),
  }
}

// A file that was finished or handed over may come back, and leave again. So the key is `position`,
// which counts only this officer's past.
pub data PastFile { position: Int, reference: Text, outcome: Outcome, at: Moment, reason: Text? }

pub PastFile is fields.Fields

export query past(user: User, db: State, query: Query) -> ServerPage<PastFile> {
  (search, outcomes) = (references.Search(query.search), query.filter_values("outcome"))
  var found = List<PastFile>()
  for position, (number, entry) in db.own_past(user) {
    :file(key, step) = entry.event else continue
    (_, outcome) = step.outcome() else continue
    reference = db.reference_of(key)
    if search.finds(reference, key) and (outcomes.is_empty() or outcomes.has(outcome.name)) {
      found.push(PastFile {
        position,
        reference,
        outcome,
        at: entry.at,
        reason: db.reason(user, entry.reason_number(number)),
      })
    }
  }

  if query.order("-at").is_descending { found.reverse() }
  query.page_of(found)
}

// A tab that's still on an earlier release sends no `times_left`, and counts as the oldest screen.
export mutation finish(_: User, edit db: State, edit tx: Tx, key: Text, times_left: TimesLeft = 0) {
  db.finish(tx, key, shown: times_left)
}

export mutation step_aside(_: User, edit db: State, edit tx: Tx, key: Text, reason: Reason) {
  db.step_aside(tx, key, reason)
}
