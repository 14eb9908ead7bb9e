// The record, in words, for the supervisor.
import fields
import server/backend { Staff, User }
import ../share/status { Status }
import ./explain { Named, Verdict }
import ./state { Entry, Event, State }
import ./turn { Standing }

pub type Kind =
  | registered
  | dealt
  | left_waiting
  | stepped_aside
  | taken_back
  | handed_over
  | finished
  | reopened
  | roster

// One entry of the record. `why` explains a deal or a wait, and `reason` is what a person wrote.
pub data Happening {
  key number: Int,
  at: Moment,
  kind: Kind,
  headline: Text,
  why: Text?,
  reason: Text?,
}

// `marked_away_by` and `reason` tell of their absence, if that's what kept the file from them. One
// who hadn't started yet has neither.
pub data StandingLine {
  id: Text,
  name: Text,
  count: Int,
  credit: Int,
  total: Int,
  verdict: Verdict,
  marked_away_by: Text?,
  reason: Text?,
}

pub StandingLine is fields.Fields

// `standings` is in the fixed order, and is empty unless this is a deal or a wait.
pub data Chapter { happening: Happening, standings: List<StandingLine> }

pub type Presence = state.Presence

// `officer` is whose count it's in, and `presence` is theirs now.
pub data Story {
  reference: Text,
  status: Status,
  officer: Text?,
  presence: Presence?,
  chapters: List<Chapter>,
}

export query story(staff: Staff, db: State, key: Text) -> Story {
  file = db.any_file(staff, key)
  Story {
    reference: file.reference,
    status: file.stage.status(),
    officer: file.holder().map(id => db.name_of(id)),
    presence: if file.holder() is some(id) { db.presence_of(staff, id) } else { none },
    chapters: db.file_entries(staff, key).map(((number, entry)) => Chapter {
      happening: describe(staff, db, number, entry),
      standings: standing_lines(staff, db, number, entry),
    }),
  }
}

pub type Topic = everything | stepping_aside | availability

pub data FileLink { key: Text, reference: Text }
pub data RecordLine { happening: Happening, file: FileLink? }

// `next` is the cursor of the page after this, if there is one.
pub data RecordPage { lines: List<RecordLine>, next: Text? }

const page_size = 30

export query recent(staff: Staff, db: State, topic: Topic, cursor: Text) -> RecordPage {
  page = db.newest_entries(staff).page(cursor, page_size, (number, entry) => {
    if not is_about(topic, entry.event) { return none }
    some(RecordLine {
      happening: describe(staff, db, number, entry),
      file: link_to(db, entry.event),
    })
  })

  RecordPage { lines: page.items, next: page.next }
}

table is_about(topic: Topic, event: Event) -> Bool {
  :everything     | _                           => true
  :stepping_aside | :file(_, :stepped_aside(_)) => true
  :availability   | :roster(_, _)               => true
  :availability   | :handover(_, _)             => true
  _               | _                           => false
}

fn link_to(db: State, event: Event) -> FileLink? {
  :file(key, _) = event else return none
  FileLink { key, reference: db.reference_of(key) }
}

fn describe(staff: Staff, db: State, number: Int, entry: Entry) -> Happening {
  (kind, headline) = summarize(staff, db, number, entry)
  Happening {
    number,
    at: entry.at,
    kind,
    headline,
    why: line_up(db, entry).map(it => explain.why(it.officers, it.chosen)),
    reason: db.reason(User.of_staff(staff), entry.reason_number(number)),
  }
}

fn summarize(staff: Staff, db: State, number: Int, entry: Entry) -> (Kind, Text) {
  by = db.name_of(entry.by)
  match entry.event {
    :file(_, :registered) => (:registered, "Registered by {by}")
    :file(_, :dealt(id, _)) => (:dealt, "Dealt to {db.name_of(id)}")
    :file(_, :left_waiting(_)) => (:left_waiting, "Left waiting")
    :file(_, :stepped_aside(id)) => (:stepped_aside, "{db.name_of(id)} stepped aside")
    :file(_, :taken_back(id)) if db.is_taken_back_on_reopening(staff, number) =>
      (:taken_back, "Taken back, since {db.name_of(id)} had retired")
    :file(_, :taken_back(id)) => (:taken_back, "Taken back when {by} retired {db.name_of(id)}")
    :file(_, :handed_over(id, _)) =>
      (:handed_over, "Handed over by {by} while {db.name_of(id)} was away")
    :file(_, :finished(id)) => (:finished, "Finished by {db.name_of(id)}")
    :file(_, :reopened(_)) => (:reopened, "Reopened by {by}")
    :roster(id, :joined) => (:roster, "{by} added {db.name_of(id)} to the fixed order")
    :roster(id, :made_available | :made_available_with(0)) =>
      (:roster, "{by} made {db.name_of(id)} available")
    :roster(id, :made_available_with(credit)) =>
      (:roster, "{by} made {db.name_of(id)} available, which added {credit} to their credit")
    :roster(id, :marked_away) => (:roster, "{by} marked {db.name_of(id)} away")
    :roster(id, :retired) => (:roster, "{by} retired {db.name_of(id)}")
    :handover(id, files) => (
      :handed_over,
      "{by} handed over {db.name_of(id)}'s {files.with_noun("open file", "open files")}, which added {files} to their credit",
    )
  }
}

// The officers as they stood at a deal or a wait, in the fixed order.
data LineUp { officers: List<Named>, chosen: Named? }

fn line_up(db: State, entry: Entry) -> LineUp? {
  match entry.event {
    :file(_, :dealt(id, standings)) => {
      officers = with_names(db, standings)
      LineUp { chosen: officers.first_where(it => it.standing.officer_id == id), officers }
    }
    :file(_, :left_waiting(standings)) => LineUp {
      officers: with_names(db, standings),
      chosen: none,
    }
    else => none
  }
}

fn with_names(db: State, standings: [Standing]) -> List<Named> {
  in_order = standings.sorted_by(it => it.place)
  in_order.map(standing => Named { name: db.name_of(standing.officer_id), standing })
}

fn standing_lines(staff: Staff, db: State, number: Int, entry: Entry) -> List<StandingLine> {
  LineUp { officers, chosen } = line_up(db, entry) else return []
  officers.map(officer => {
    id = officer.standing.officer_id
    verdict = explain.verdict(officer.standing, chosen?.standing)
    away = if verdict is :away { why_away(staff, db, id, before: number) } else { none }
    StandingLine {
      id,
      name: officer.name,
      count: officer.standing.count,
      credit: officer.standing.credit,
      total: officer.standing.total(),
      verdict,
      marked_away_by: away?.marked_by,
      reason: away?.reason,
    }
  })
}

data WhyAway { marked_by: Text, reason: Text }

// Gives none for someone who hadn't started yet, since joining has no reason.
fn why_away(staff: Staff, db: State, id: Str, before: Int) -> WhyAway? {
  (number, entry) = db.last_roster_change(staff, id, before: before)
  WhyAway { marked_by: db.name_of(entry.by), reason: try db.reason(User.of_staff(staff), number) }
}
