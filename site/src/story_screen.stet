// One file's story, which shows the supervisor why it went where it did. A printout may reach the
// applicant, so every reason here has the class `no-print`.
import icons { Icon }
import extra/data_table
import ../../share/status
import ../../src/explain { Verdict }
import ../../src/files
import ../../src/history { StandingLine, Story }
import ./happening { HappeningItem }
import ./parts { StatusBadge }
import ./reason_dialog { ReasonDialog }
import ./shell { Shell }

// What reopening the file would do. `finisher` is the name of the officer who finished it.
type Reopening =
  | not_finished
  | goes_back(finisher: Text)
  | dealt_again(finisher: Text)
  | has_to_wait(finisher: Text)

fn reopening_of(story: Story) -> Reopening {
  match (story.status, story.officer, story.presence) {
    (:finished, some(name), some(:available)) => :goes_back(name)
    (:finished, some(name), some(:retired)) => :dealt_again(name)
    (:finished, some(name), some(:away)) => :has_to_wait(name)
    else => :not_finished
  }
}

view StoryScreen(key: Text) at "/files/{key}" in Shell {
  live story = await Server.history.story(key)
  live reopening = reopening_of(@story)
  var is_asking = false

  <title>{@story.reference}</title>
  <header>
    <hgroup>
      <h1 class="reference">{@story.reference}</h1>
      <p class="row whereabouts">
        <StatusBadge status={@story.status}/>
        if @story.officer is some(name) { "In {name}'s count" } else { "In nobody's count" }
      </p>
    </hgroup>
    <div class="row buttons no-print">
      if @reopening is :goes_back(_) | :dealt_again(_) {
        <button on.click={@is_asking = true}><Icon name={icons.folder_open}/>"Reopen"</button>
      }
      <button class="wide-only" on.click={Window.print()}>
        <Icon name={icons.printer}/>"Print"
      </button>
    </div>
  </header>
  if @reopening is :has_to_wait(name) {
    <p class="alert no-print" role="status">{status.reopening_waits_for(name)}</p>
  }
  <ReasonsLeftOut/>
  <ol class="timeline">
    for chapter in @story.chapters key chapter.happening.number {
      <HappeningItem happening={chapter.happening}>
        if not chapter.standings.is_empty() { <Standings lines={chapter.standings}/> }
      </HappeningItem>
    }
  </ol>

  if @is_asking {
    <ReopenDialog
      file_key={key}
      reference={@story.reference}
      reopening={@reopening}
      on.close={@is_asking = false}
    />
  }
}

view ReasonsLeftOut() {
  <p class="print-only muted">"Reasons are left out of this printout."</p>
}

// While this is open, a browser prints it in place of the story.
view ReopenDialog(file_key: Str, reference: Str, reopening: Reopening, on.close) {
  <ReasonDialog
    title="Reopen {reference}?"
    hint="This goes on the record. Besides the supervisors, only the officer who finished it may be shown it."
    accept="Reopen file"
    on.confirm={await Server.files.reopen(file_key, value)}
    on.close={on.close()}
  >
    <p>{what_follows(reopening)}</p>
    <ReasonsLeftOut/>
  </ReasonDialog>
}

// The last two are for a file or an officer that changes while the dialog is open.
fn what_follows(reopening: Reopening) -> Text {
  match reopening {
    :goes_back(name) => "It goes back to {name}, who finished it. It's already in their count, so it doesn't use up a turn."
    :dealt_again(name) => "{name}, who finished it, has retired. It comes off their count and is dealt again, to someone who won't be shown your reason."
    :has_to_wait(name) => status.reopening_waits_for(name)
    :not_finished => "It has already been reopened."
  }
}

view Standings(lines: List<StandingLine>) {
  live columns = [
    data_table.column("name", "Officer", sortable: false, cell_class: "wrap"),
    data_table.column("count", "Count", sortable: false),
    data_table.column("credit", "Credit", sortable: false),
    data_table.column("total", "Total", sortable: false),
    data_table.column("verdict", "Result", sortable: false, cell_class: "wrap"),
  ]
  live table = data_table.table(lines, line => line.id, @columns, parts.one_page)

  <data_table.Table table={@table} label="How the officers stood" class="standings" cards={false}>
    view cell(line, field) {
      match field {
        "verdict" => {
          <span class="verdict {line.verdict.name}">{describe(line.verdict)}</span>
          if line.verdict is :away { <Absence line={line}/> }
        }
        else => "{@table.cell_text(line, field)}"
      }
    }
  </data_table.Table>
}

view Absence(line: StandingLine) {
  <small class="muted absence">
    if (line.marked_away_by, line.reason) is (some(name), some(reason)) {
      <span class="reason no-print">"{name}: “{reason}”"</span>
      <span class="print-only">"Marked away by {name}"</span>
    } else {
      "Not started yet"
    }
  </small>
}

table describe(verdict: Verdict) -> Str {
  :chosen         => "Dealt the file"
  :later_in_order => "Tied, but later in the order"
  :had_more       => "Higher total"
  :away           => "Away"
  :stepped_aside  => "Had stepped aside"
}
