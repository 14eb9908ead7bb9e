// One file's story, which shows the supervisor why it went where it did.
import icons { Icon }
import extra/data_table
import ../../src/explain { Verdict }
import ../../src/history { StandingLine }
import ./happening { HappeningItem }
import ./parts { StatusBadge }
import ./shell { Shell }

view StoryScreen(key: Text) at "/files/{key}" in Shell {
  live story = await Server.history.story(key)

  <title>{@story.reference}</title>
  <header>
    <hgroup>
      <h1 class="reference">{@story.reference}</h1>
      <p class="row whereabouts">
        <StatusBadge status={@story.status}/>
        if @story.officer is some(name) { "In {name}'s count" } else { "In nobody's count" }
      </p>
    </hgroup>
    <button class="no-print wide-only" on.click={Window.print()}>
      <Icon name={icons.printer}/>"Print"
    </button>
  </header>
  <ol class="timeline">
    for chapter in @story.chapters key chapter.happening.number {
      <HappeningItem happening={chapter.happening}>
        if not chapter.standings.is_empty() { <Standings lines={chapter.standings}/> }
      </HappeningItem>
    }
  </ol>
}

view Standings(lines: List<StandingLine>) {
  live columns = [
    data_table.column("name", "Officer", sortable: false, cell_class: "wrap"),
    data_table.column("count", "Count", sortable: false),
    data_table.column("credit", "Credit", sortable: false),
    data_table.column("total", "Total", sortable: false),
    data_table.column("verdict", "Result", sortable: false, cell_class: "wrap"),
  ]
  live table = data_table.table(lines, line => line.id, @columns, parts.one_page)

  <data_table.Table table={@table} label="How the officers stood" class="standings" cards={false}>
    view cell(line, field) {
      match field {
        "verdict" => {
          <span class="verdict {line.verdict.name}">{describe(line.verdict)}</span>
          if line.absence is some(absence) { <small class="muted reason absence">{absence}</small> }
        }
        else => "{@table.cell_text(line, field)}"
      }
    }
  </data_table.Table>
}

table describe(verdict: Verdict) -> Str {
  :chosen         => "Dealt the file"
  :later_in_order => "Tied, but later in the order"
  :had_more       => "Higher total"
  :away           => "Away"
  :stepped_aside  => "Had stepped aside"
}
