// The record of everything that has happened. Entries are only ever added to it.
part of state

pub type Reason = SavedReason where wording.says_something(it), "Give a reason, in words."

// A type that's saved can't be narrowed, since older rows have to fit it.
pub type SavedReason = Text
  where not it.is_blank() and it.char_count() <= 500, "Give a reason, in up to 500 characters."

pub type RosterChange =
  | joined
  | made_available  // only in entries from before there were credits
  | marked_away
  | retired
  | made_available_with(credit: Int)

// `standings` is how every officer stood just before, which is what explains a deal. `handover`
// is the number of the entry that a file's handing over was part of.
pub type Step =
  | registered
  | dealt(officer_id: Text, standings: List<Standing>)
  | left_waiting(standings: List<Standing>)
  | stepped_aside(officer_id: Text)
  | taken_back(officer_id: Text)  // because they were retired, just now or before it was reopened
  | finished(officer_id: Text)
  | handed_over(officer_id: Text, handover: Int)
  | reopened(officer_id: Text)  // who had finished it

// Whose desk a file left at this step, and how.
pub table Step.outcome(self) -> (Text, Outcome)? {
  :finished(officer_id)       => (officer_id, :finished)
  :stepped_aside(officer_id)  => (officer_id, :stepped_aside)
  :taken_back(officer_id)     => (officer_id, :taken_back)
  :handed_over(officer_id, _) => (officer_id, :handed_over)
  else                        => none
}

pub type Event =
  | roster(officer_id: Text, change: RosterChange)
  | file(key: Text, step: Step)
  | handover(officer_id: Text, files: Int)

// If this needs a reason, returns the officer that it's about.
fn Event.reason_owner(self) -> Text? {
  match self {
    :file(_, :stepped_aside(id) | :reopened(id)) => id
    :roster(id, :marked_away | :retired) | :handover(id, _) => id
    else => none
  }
}

// `by` is the account whose action led to it.
pub data Entry { at: Moment, by: Text, event: Event }

// The number that this entry's reason is saved under, given its own. A handover's files share one.
pub fn Entry.reason_number(self, number: Int) -> Int {
  if @event is :file(_, :handed_over(_, handover)) { handover } else { number }
}

// `file` is by a file's key, and the others are by an officer's id.
pub data EntryIndexes {
  roster: store.Index<Text>,
  file: store.Index<Text>,
  past: store.Index<Text>,
  stepped_aside: store.Index<Text>,
}

pub EntryIndexes is store.Indexes<Int, Entry> {
  fn add_keys(edit self, _number: Int, entry: Entry) {
    match entry.event {
      :roster(officer_id, _) => @roster.add(officer_id)
      :handover(_, _) => {}
      :file(key, step) => {
        @file.add(key)
        if step.outcome() is some((officer_id, _)) { @past.add(officer_id) }
        if step is :stepped_aside(officer_id) { @stepped_aside.add(officer_id) }
      }
    }
  }
}

// Adds an entry, and returns its number.
fn State.record(edit self, tx: Tx, take event: Event) -> Int {
  number = @entries.size() + 1
  @entries.insert(number, Entry { at: tx.now, by: tx.user_id, event })
  number
}

// A reason may mention someone's family or health, so it's private to the officer that it's about.
fn State.record_with_reason(edit self, tx: Tx, take event: Event, officer_id: Str, reason: Reason) {
  @reasons.insert(@record(tx, event), Private(officer_id, reason))
}

// What each of a file's entries means to this officer, oldest first.
fn State.moves(self, key: Str, officer_id: Str) -> List<Move> {
  @entries.all_with_key(it => it.file, key).map(row => match row.value().event {
    :file(_, :reopened(_)) => Move.reopened
    :file(_, step) if step.outcome() is some((id, _)) and id == officer_id => Move.left_their_desk
    else => Move.other
  })
}

// The last entry about an officer's availability, or the last before a given one, with its number.
fn State.last_roster_entry(self, id: Str, before: Int?) -> (Int, Entry) {
  latest = @entries.all_with_key(it => it.roster, id).before(before).reversed().limit(1).to_list()
  latest.first() else panic("joining is recorded")
}
