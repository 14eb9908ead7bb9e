// The table of officers, with the supervisor's controls for their availability.
import avatar { Avatar }
import locale
import extra/data_table
import ../../src/officers { Board, OfficerLine }
import ./parts
import ./roster_dialogs { AwayDialog, HandoverDialog, RetireDialog, ReturnDialog }

type Question =
  | mark_away(OfficerLine)
  | bring_back(OfficerLine)
  | hand_over(id: Text)
  | retire(OfficerLine)

pub view Roster(board: Board) {
  var question: Question? = none
  live highest = board.officers.map(it => it.count).max() else 0
  live columns = [
    data_table.column("name", "In the fixed order", sortable: false, cell_class: "wrap"),
    data_table.column("is_available", "Availability", sortable: false, cell_class: "wrap"),
    data_table.column("tally", "Count", has_data: false),
    data_table.column("credit", "Credit", sortable: false),
    data_table.column("total", "Total", sortable: false),
    data_table.column("open", "Open", sortable: false),
    data_table.column("stepped_aside", "Stepped aside", sortable: false),
    data_table.actions_column("Changes", width: 200),
  ]
  live table = data_table.table(board.officers, it => it.id, @columns, parts.one_page)

  <data_table.Table table={@table} label="Officers" class="roster">
    view cell(officer, field) {
      match field {
        "name" => <span class="who">
          <Avatar name={officer.name} aria-hidden="true"/><strong>{officer.name}</strong>
        </span>
        "is_available" => <Availability
          officer={officer}
          on.hand_over={@question = :hand_over(officer.id)}
        />
        "tally" => <Tally officer={officer} highest={@highest}/>
        "credit" => <span class="credit">{officer.credit}</span>
        "total" => <Total officer={officer} mark={board.mark}/>
        "open" => <span class="still-open">{officer.open}</span>
        "stepped_aside" => <span class="times-aside">{officer.stepped_aside}</span>
        else => <Controls officer={officer} on.ask={@question = value}/>
      }
    }
  </data_table.Table>

  match @question {
    some(:mark_away(officer)) => <AwayDialog officer={officer} on.close={@question = none}/>
    some(:bring_back(officer)) => <ReturnDialog
      key={officer.id}
      first={officer}
      board={board}
      on.close={@question = none}
    />
    // The officer is looked up afresh, since they may finish a file while this is open.
    some(:hand_over(id)) => if board.officers.first_where(it => it.id == id) is some(officer) {
      <HandoverDialog officer={officer} on.close={@question = none}/>
    }
    some(:retire(officer)) => <RetireDialog officer={officer} on.close={@question = none}/>
    none => {}
  }
}

view Controls(officer: OfficerLine, on.ask: Question) {
  live name = officer.name

  <span class="row buttons">
    if officer.is_available {
      <button class="small" aria-label="Mark {@name} away" on.click={on.ask(:mark_away(officer))}>
        "Mark away"
      </button>
    } else {
      <button
        class="small"
        aria-label="Make {@name} available"
        on.click={on.ask(:bring_back(officer))}
      >
        "Make available"
      </button>
    }
    <button class="ghost small" aria-label="Retire {@name}" on.click={on.ask(:retire(officer))}>
      "Retire"
    </button>
  </span>
}

view Availability(officer: OfficerLine, on.hand_over) {
  <div class="availability">
    match (officer.is_available, officer.reason) {
      (true, _) => <span class="status success">"Available"</span>
      (false, none) => <span class="status">"Not started yet"</span>
      (false, some(reason)) => {
        <span class="status warning">"Away since {locale.moment_date(officer.since)}"</span>
        <small class="muted reason">{reason}</small>
      }
    }
    if officer.handover is some(handover) {
      <small class="muted handover">
        "Handover allowed from {locale.date_time(handover.from)}"
      </small>
      if handover.is_allowed {
        <button
          class="small"
          aria-label="Hand over {officer.name}'s files"
          on.click={on.hand_over()}
        >
          "Hand over files"
        </button>
      }
    }
  </div>
}

// The bar's solid part is their finished files, and its light part is those that are open.
view Tally(officer: OfficerLine, highest: Int) {
  fn width(files: Int) -> F64 { 100.0 * F64(files) / F64(max(highest, 1)) }

  <span class="tally">
    <strong>{officer.count}</strong>
    <span
      class="bar"
      aria-hidden="true"
      data-tip="{officer.count - officer.open} finished, {officer.open} open"
    >
      <span class="done" style.width="{width(officer.count - officer.open)}%"></span>
      <span class="open" style.width="{width(officer.open)}%"></span>
    </span>
  </span>
}

// Someone who is away is only behind by what they'll have to make up when they're back.
view Total(officer: OfficerLine, mark: Int) {
  live behind = mark - officer.total - officer.credit_due

  <span class="total">
    <strong>{officer.total}</strong>
    if officer.credit_due > 0 {
      <small class="muted">"+{officer.credit_due} on return"</small>
    }
    if @behind > 0 { <small class="muted">"{@behind} behind"</small> }
  </span>
}
