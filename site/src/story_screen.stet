// One file's story, which shows the supervisor why it went where it did. A printout may reach the
// applicant, so style.css leaves out whatever in the story has the class `reason`.
import icons { Icon }
import extra/data_table
import ../../share/status
import ../../src/explain { Verdict }
import ../../src/files
import ../../src/history { Presence, StandingLine, Story }
import ./happening { HappeningItem }
import ./parts { StatusBadge }
import ./reason_dialog { ReasonDialog }
import ./shell { Shell }

view StoryScreen(key: Text) at "/files/{key}" in Shell {
  live story = await Server.history.story(key)
  var is_reopening = false

  <title>{@story.reference}</title>
  <header>
    <hgroup>
      <h1 class="reference">{@story.reference}</h1>
      <p class="row whereabouts">
        <StatusBadge status={@story.status}/>
        if @story.officer is some(name) { "In {name}'s count" } else { "In nobody's count" }
      </p>
    </hgroup>
    <div class="row buttons no-print">
      if @story.status is :finished and @story.presence != :away {
        <button on.click={@is_reopening = true}><Icon name={icons.folder_open}/>"Reopen"</button>
      }
      <button class="wide-only" on.click={Window.print()}>
        <Icon name={icons.printer}/>"Print"
      </button>
    </div>
  </header>
  if (@story.status, @story.officer, @story.presence) is (:finished, some(name), some(:away)) {
    <p class="alert no-print" role="status">{status.reopening_waits_for(name)}</p>
  }
  <ReasonsLeftOut/>
  <ol class="timeline story">
    for chapter in @story.chapters key chapter.happening.number {
      <HappeningItem happening={chapter.happening}>
        if not chapter.standings.is_empty() { <Standings lines={chapter.standings}/> }
      </HappeningItem>
    }
  </ol>

  if @is_reopening {
    <ReopenDialog file_key={key} story={@story} on.close={@is_reopening = false}/>
  }
}

view ReasonsLeftOut() {
  <p class="print-only muted">"Reasons are left out of this printout."</p>
}

// While this is open, a browser prints it in place of the story.
view ReopenDialog(file_key: Str, story: Story, on.close) {
  <ReasonDialog
    title="Reopen {story.reference}?"
    hint="This goes on the record. Besides the supervisors, only the officer who finished it may be shown it."
    accept="Reopen file"
    on.confirm={await Server.files.reopen(file_key, value)}
    on.close={on.close()}
  >
    <p>
      match (story.status, story.officer, story.presence) {
        (:finished, some(name), some(presence)) => "{what_follows(name, presence)}"
        else => "It has already been reopened."
      }
    </p>
    <ReasonsLeftOut/>
  </ReasonDialog>
}

fn what_follows(name: Str, presence: Presence) -> Text {
  match presence {
    :available => "It goes back to {name}, who finished it. It's already in their count, so it doesn't use up a turn."
    :away => status.reopening_waits_for(name)
    :retired => "{name}, who finished it, has retired. It comes off their count and is dealt again, to someone who won't be shown your reason."
  }
}

view Standings(lines: List<StandingLine>) {
  live columns = [
    data_table.column("name", "Officer", sortable: false, cell_class: "wrap"),
    data_table.column("count", "Count", sortable: false),
    data_table.column("credit", "Credit", sortable: false),
    data_table.column("total", "Total", sortable: false),
    data_table.column("verdict", "Result", sortable: false, cell_class: "wrap"),
  ]
  live table = data_table.table(lines, line => line.id, @columns, parts.one_page)

  <data_table.Table table={@table} label="How the officers stood" class="standings" cards={false}>
    view cell(line, field) {
      match field {
        "verdict" => {
          <span class="verdict {line.verdict.name}">{describe(line.verdict)}</span>
          if line.verdict is :away { <Absence line={line}/> }
        }
        else => "{@table.cell_text(line, field)}"
      }
    }
  </data_table.Table>
}

view Absence(line: StandingLine) {
  <small class="muted absence">
    if (line.marked_away_by, line.reason) is (some(name), some(reason)) {
      <span class="reason">"{name}: “{reason}”"</span>
      <span class="print-only">"Marked away by {name}"</span>
    } else {
      "Not started yet"
    }
  </small>
}

table describe(verdict: Verdict) -> Str {
  :chosen         => "Dealt the file"
  :later_in_order => "Tied, but later in the order"
  :had_more       => "Higher total"
  :away           => "Away"
  :stepped_aside  => "Had stepped aside"
}
