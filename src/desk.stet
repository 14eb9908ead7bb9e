// An officer's own files. Nothing that's sent from here says where anyone else stands.
import server/backend { Tx, User }
import ./state { State }

pub type Presence = state.Presence
pub type Reason = state.Reason

pub data OpenFile { key key: Text, reference: Text, dealt_at: Moment }

// `reason` is why the supervisor marked them away or retired them. `open` is oldest first.
pub data Desk { presence: Presence, reason: Text?, count: Int, open: List<OpenFile> }

export query mine(user: User, db: State) -> Desk {
  (officer, last_change) = db.own_standing(user)
  open = db.own_open_files(user).sorted_by(((_, file)) => (file.changed_at, file.number))
  Desk {
    presence: officer.presence,
    reason: db.reason(user, last_change),
    count: officer.count,
    open: open.map(((key, file)) => {
      OpenFile { key, reference: file.reference, dealt_at: file.changed_at }
    }),
  }
}

export mutation finish(_: User, edit db: State, edit tx: Tx, key: Text) { db.finish(tx, key) }

export mutation step_aside(_: User, edit db: State, edit tx: Tx, key: Text, reason: Reason) {
  db.step_aside(tx, key, reason)
}
