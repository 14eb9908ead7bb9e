// The supervisor's view of the turn, and their control of who is available.
import calls
import fields
import server/backend { Now, Staff, Tx, User }
import ../share/status { Totals }
import ./turn
import ./state { Officer, State }

pub type Reason = state.Reason

// From when an away officer's open files may be handed over, and whether that time has come.
pub data Handover { from: Moment, is_allowed: Bool }

// `since` is when their availability last changed, and `reason` is why, if they were marked away.
// `credit_due` is what making them available would add to their credit now.
pub data OfficerLine {
  key id: Text,
  name: Text,
  place: Int,
  is_available: Bool,
  since: Moment,
  reason: Text?,
  count: Int,
  credit: Int,
  total: Int,
  credit_due: Int,
  open: Int,
  stepped_aside: Int,
  handover: Handover?,
}

pub OfficerLine is fields.Fields

pub data WaitingFile { key key: Text, reference: Text }

// `upcoming` has the names of those who'd get the next few files.
pub data Board {
  officers: List<OfficerLine>,
  mark: Int,
  upcoming: List<Text>,
  totals: Totals,
  oldest_waiting: List<WaitingFile>,
}

const files_shown = 8

export query board(staff: Staff, db: State, now: Now) -> Board {
  serving = db.all_officers(staff).filter(((_, officer)) => officer.presence != :retired)
  waiting = db.oldest_waiting(staff, files_shown)
  Board {
    officers: serving.map(((id, officer)) => line_for(staff, db, id, officer, now)),
    mark: db.mark_now(staff),
    upcoming: turn.upcoming(db.standings_now(staff), files_shown).map(id => db.name_of(id)),
    totals: db.all_totals(staff),
    oldest_waiting: waiting.map(key => WaitingFile { key, reference: db.reference_of(key) }),
  }
}

fn line_for(staff: Staff, db: State, id: Str, officer: Officer, now: Moment) -> OfficerLine {
  (number, entry) = db.last_roster_change(staff, id)
  open = db.open_count(staff, id)
  handover = officer.absence.map(absence => {
    Handover { from: absence.handover_from(), is_allowed: absence.allows_handover(now) }
  })

  OfficerLine {
    id,
    name: db.name_of(id),
    place: officer.place,
    is_available: officer.presence == :available,
    since: entry.at,
    reason: db.reason(User.of_staff(staff), number),
    count: officer.count,
    credit: officer.credit,
    total: officer.total(),
    credit_due: if officer.presence is :away { officer.credit_due(db.mark_now(staff)) } else { 0 },
    open,
    stepped_aside: db.times_stepped_aside(staff, id),
    handover: if open > 0 { handover } else { none },
  }
}

export mutation mark_away(staff: Staff, edit db: State, edit tx: Tx, id: Text, reason: Reason) {
  db.mark_away(staff, tx, id, reason)
}

export mutation make_available(staff: Staff, edit db: State, edit tx: Tx, ids: List<Text>) {
  if ids.is_empty() { fail calls.invalid("Choose at least one officer.") }

  // Nobody is dealt files that they couldn't sign in to see.
  for id in ids {
    account = tx.members.get(id) else fail calls.not_found("There's no such officer.")
    name = db.name_of(id)
    if account.invited {
      fail calls.invalid("{name} hasn't accepted their invitation yet.")
    }

    if account.disabled { fail calls.invalid("{name}'s account is disabled.") }
  }

  db.make_available(staff, tx, ids)
}

export mutation hand_over(staff: Staff, edit db: State, edit tx: Tx, id: Text, reason: Reason) {
  db.hand_over(staff, tx, id, reason)
}

export mutation retire(staff: Staff, edit db: State, edit tx: Tx, id: Text, reason: Reason) {
  db.retire(staff, tx, id, reason)
}
