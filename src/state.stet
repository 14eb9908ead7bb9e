// What the server saves. The tables are private to this module and its parts, so the rest of the
// server reads them through access.stet, and changes them through the other parts.
part access
part audit
part availability
part casework
part counts
part dealing
part fairness
part handover
part joining
part opening
part record
part reopening
part replay
part retiring
part rules
part rules/files
part rules/names
part rules/officers
part rules/opening
part rules/record
part steps

import calls
import server/backend { Staff, User }
import server/members
import server/private_rows { Private }
import server/saved_state { Tx }
import server/store
import ../share/references { Reference }
import ../share/roles { Role }
import ../share/status { Outcome, Status, Totals }
import ../share/wording
import ./freshness { Move, TimesLeft }
import ./turn { Eligibility, Standing }

// A form shows the message that follows each `where`.
pub type UserName = SavedName
  where wording.says_something(it), "Enter a name, with a letter or a digit.",
    not wording.sets_direction(it),
    "This name has an unseen character that sets the direction of text. Type it afresh."

// A type that's saved can't be narrowed, since older rows have to fit it.
pub type SavedName = Text
  where not it.is_blank() and it.char_count() <= 100, "Enter a name of up to 100 characters."

pub type Presence = available | away | retired

// When an officer was marked away, and what the mark was then.
pub data Absence { since: Moment, mark: Int }

// `place` is where they come in the fixed order, and `count` is how many files are theirs, whether
// open or finished. Someone who is away has an `absence`, unless they've never been available.
pub data Officer {
  place: Int,
  presence: Presence = :away,
  count: Int = 0,
  credit: Int = 0,
  absence: Absence? = none,
}

pub fn Officer.total(self) -> Int { @count + @credit }

// What someone who is away would be credited if they were made available at this mark.
pub fn Officer.credit_due(self, mark: Int) -> Int {
  if @absence is some(absence) { mark - absence.mark } else { mark }
}

pub type Stage = waiting | open(officer_id: Text) | finished(officer_id: Text)

// The officer whose count a file is in.
table Stage.holder(self) -> Text? {
  :waiting              => none
  :open(officer_id)     => officer_id
  :finished(officer_id) => officer_id
}

pub table Stage.status(self) -> Status {
  :waiting     => :waiting
  :open(_)     => :open
  :finished(_) => :finished
}

// `number` counts files in the order of their registration, and `changed_at` is when this one
// reached its stage. A file that's held by someone who stepped aside from it can't even be built.
pub data File {
  reference: Text,
  number: Int,
  registered_at: Moment,
  changed_at: Moment,
  stage: Stage = :waiting,
  stepped_aside: List<Text> = [],  // the ids of the officers who have
} where stage.holder() is not some(id) or not stepped_aside.has(id)

pub fn File.holder(self) -> Text? { @stage.holder() }

pub data FileIndexes {
  waiting: store.Index<Int>,
  open: store.Index<Text>,
  outline: store.Index<Text>,
}

pub FileIndexes is store.Indexes<Text, File> {
  fn add_keys(edit self, _key: Text, file: File) {
    @outline.add(references.outline(file.reference))
    match file.stage {
      :waiting => @waiting.add(file.number)
      :open(officer_id) => @open.add(officer_id)
      :finished(_) => {}
    }
  }
}

pub type State {
  names: store.Table<Text, SavedName> = store.Table(),  // by account id
  officers: store.Table<Text, Officer> = store.Table(),  // by account id
  files: store.Table<Text, File, store.InMemory, FileIndexes> = store.Table(),  // by Reference.key
  entries: store.Table<Int, Entry, store.InMemory, EntryIndexes> = store.Table(),  // from 1
  reasons: store.Table<Int, Private<SavedReason>> = store.Table(),  // by their entry's number
  mark: Int = 0,  // the highest total that any officer has ever had
  pub readonly has_mark: Bool = false,  // false in data from before there were credits
}

pub State is store.Tables

pub const database = saved_state.Database<State>.new()

// Users sign in with an email address that they've shown is theirs. Their session is in a cookie.
pub const store_options: saved_state.Options = saved_state.Options {
  members: members.Options {
    token_transport: :cookie,
    names: :confirmed_emails,
    top_role: Role.supervisor.rank,  // so that a supervisor who leaves can be removed by another
  },
  max_change_bytes: 70 << 20,  // The usual 64 MB, and room for the credits that each deal records.
}

pub fn State.name_of(self, id: Str) -> Text { @names.get(id) else "" }
pub fn State.reference_of(self, key: Str) -> Text { @file(key).reference }

fn State.is_retired(self, id: Str) -> Bool { @officers.get(id)?.presence == :retired }

// Returns the name of another account that a reader would take for this one, if there is any.
pub fn State.namesake(self, tx: Tx, id: Str, name: Str) -> Text? {
  others = tx.members.list().items.filter(it => it.id != id)
  others.map(it => @name_of(it.id)).first_where(other => wording.read_alike(name, other))
}

// The record looks names up each time that it's read, so an account keeps the first one it's given.
pub fn State.give_name(edit self, id: Str, name: UserName) {
  if not @names.has(id) { @names.insert(id, name) }
}
