// The table of officers, with the supervisor's controls for their availability.
import avatar { Avatar }
import locale
import extra/data_table
import ../../src/officers { Board, OfficerLine }
import ./parts
import ./roster_dialogs { AwayDialog, RetireDialog, ReturnDialog }

type Question = mark_away(OfficerLine) | bring_back(OfficerLine) | retire(OfficerLine)

pub view Roster(board: Board) {
  var question: Question? = none
  live highest = board.officers.map(it => it.count).max() else 0
  live columns = [
    data_table.column("name", "In the fixed order", sortable: false, cell_class: "wrap"),
    data_table.column("is_available", "Availability", sortable: false, cell_class: "wrap"),
    data_table.column("tally", "Count", has_data: false),
    data_table.column("open", "Open", sortable: false),
    data_table.column("stepped_aside", "Stepped aside", sortable: false),
    data_table.actions_column("Changes", width: 200),
  ]
  live table = data_table.table(board.officers, it => it.id, @columns, parts.one_page)

  fn bring_back(officer: OfficerLine) {
    if board.totals.waiting > 0 {
      @question = :bring_back(officer)
    } else {
      await Server.officers.make_available([officer.id])
    }
  }

  <data_table.Table table={@table} label="Officers" class="roster">
    view cell(officer, field) {
      match field {
        "name" => <span class="who">
          <Avatar name={officer.name} aria-hidden="true"/><strong>{officer.name}</strong>
        </span>
        "is_available" => <Availability officer={officer}/>
        "tally" => <Tally officer={officer} highest={@highest}/>
        "open" => <span class="still-open">{officer.open}</span>
        "stepped_aside" => <span class="times-aside">{officer.stepped_aside}</span>
        else => <Controls
          officer={officer}
          on.ask={@question = value}
          on.bring_back={await bring_back(officer)}
        />
      }
    }
  </data_table.Table>

  match @question {
    some(:mark_away(officer)) => <AwayDialog officer={officer} on.close={@question = none}/>
    some(:bring_back(officer)) => <ReturnDialog
      key={officer.id}
      first={officer}
      board={board}
      on.close={@question = none}
    />
    some(:retire(officer)) => <RetireDialog officer={officer} on.close={@question = none}/>
    none => {}
  }
}

view Controls(officer: OfficerLine, on.ask: Question, on.bring_back) {
  live name = officer.name

  <span class="row buttons">
    if officer.is_available {
      <button class="small" aria-label="Mark {@name} away" on.click={on.ask(:mark_away(officer))}>
        "Mark away"
      </button>
    } else {
      <button class="small" aria-label="Make {@name} available" on.click={await on.bring_back()}>
        "Make available"
      </button>
    }
    <button class="ghost small" aria-label="Retire {@name}" on.click={on.ask(:retire(officer))}>
      "Retire"
    </button>
  </span>
}

view Availability(officer: OfficerLine) {
  <div class="availability">
    match (officer.is_available, officer.reason) {
      (true, _) => <span class="status success">"Available"</span>
      (false, none) => <span class="status">"Not started yet"</span>
      (false, some(reason)) => {
        <span class="status warning">"Away since {locale.moment_date(officer.since)}"</span>
        <small class="muted reason">{reason}</small>
      }
    }
  </div>
}

// The bar's solid part is their finished files, and its light part is those that are open.
view Tally(officer: OfficerLine, highest: Int) {
  fn width(files: Int) -> F64 { 100.0 * F64(files) / F64(max(highest, 1)) }

  <span class="tally">
    <strong>{officer.count}</strong>
    <span
      class="bar"
      aria-hidden="true"
      data-tip="{officer.count - officer.open} finished, {officer.open} open"
    >
      <span class="done" style.width="{width(officer.count - officer.open)}%"></span>
      <span class="open" style.width="{width(officer.open)}%"></span>
    </span>
    <small class="muted">
      if officer.count < highest { "{highest - officer.count} behind" }
    </small>
  </span>
}
