// The table of officers, with the supervisor's controls for their availability.
import avatar { Avatar }
import locale
import extra/data_table
import widgets/dialog
import ../../src/officers { Board, OfficerLine }
import ./reason_dialog { ReasonDialog }

type Question = mark_away(OfficerLine) | bring_back(OfficerLine) | retire(OfficerLine)

pub view Roster(board: Board) {
  var question: Question? = none
  live highest = board.officers.map(it => it.count).max() else 0
  live columns = [
    data_table.column("name", "In the fixed order", sortable: false),
    data_table.column("is_available", "Availability", sortable: false, cell_class: "wrap"),
    data_table.column("tally", "Count", has_data: false),
    data_table.column("open", "Open", sortable: false),
    data_table.column("stepped_aside", "Stepped aside", sortable: false),
    data_table.actions_column("Changes", width: 220),
  ]
  live table = data_table.table(board.officers, it => it.id, @columns, is_paged: false)

  fn bring_back(officer: OfficerLine) {
    if board.totals.waiting > 0 {
      @question = :bring_back(officer)
    } else {
      await Server.officers.make_available([officer.id])
    }
  }

  <data_table.Table table={@table} label="Officers" class="roster">
    view cell(officer, field) {
      match field {
        "name" => <span class="who">
          <Avatar name={officer.name} aria-hidden="true"/><strong>{officer.name}</strong>
        </span>
        "is_available" => <Availability officer={officer}/>
        "tally" => <Tally officer={officer} highest={@highest}/>
        "open" => <span class="still-open">{officer.open}</span>
        "stepped_aside" => <span class="times-aside">{officer.stepped_aside}</span>
        else => <span class="row buttons">
          if officer.is_available {
            <button
              class="small"
              aria-label="Mark {officer.name} away"
              on.click={@question = :mark_away(officer)}
            >
              "Mark away"
            </button>
          } else {
            <button
              class="small"
              aria-label="Make {officer.name} available"
              on.click={await bring_back(officer)}
            >
              "Make available"
            </button>
          }
          <button
            class="ghost small"
            aria-label="Retire {officer.name}"
            on.click={@question = :retire(officer)}
          >
            "Retire"
          </button>
        </span>
      }
    }
  </data_table.Table>

  match @question {
    some(:mark_away(officer)) => <AwayDialog officer={officer} on.close={@question = none}/>
    some(:bring_back(officer)) => <ReturnDialog
      key={officer.id}
      first={officer}
      board={board}
      on.close={@question = none}
    />
    some(:retire(officer)) => <RetireDialog officer={officer} on.close={@question = none}/>
    none => {}
  }
}

view Availability(officer: OfficerLine) {
  <div class="availability">
    match (officer.is_available, officer.reason) {
      (true, _) => <span class="status success">"Available"</span>
      (false, none) => <span class="status">"Not started yet"</span>
      (false, some(reason)) => {
        <span class="status warning">"Away since {locale.moment_date(officer.since)}"</span>
        <small class="muted reason">{reason}</small>
      }
    }
  </div>
}

// The bar's solid part is their finished files, and its light part is those that are open.
view Tally(officer: OfficerLine, highest: Int) {
  fn width(files: Int) -> F64 { 100.0 * F64(files) / F64(max(highest, 1)) }

  <span class="tally">
    <strong>{officer.count}</strong>
    <span class="bar" aria-hidden="true">
      <span class="done" style.width="{width(officer.count - officer.open)}%"></span>
      <span class="open" style.width="{width(officer.open)}%"></span>
    </span>
    <small class="muted">
      if officer.count < highest { "{highest - officer.count} behind" }
    </small>
  </span>
}

view AwayDialog(officer: OfficerLine, on.close) {
  <ReasonDialog
    title="Mark {officer.name} away?"
    hint="This goes on the record. Only {officer.name} and the supervisors can read it."
    accept="Mark away"
    on.confirm={await Server.officers.mark_away(officer.id, value)}
    on.close={on.close()}
  >
    <p>
      "They keep their open files. When they're back, new files go to them until they've caught up."
    </p>
  </ReasonDialog>
}

view RetireDialog(officer: OfficerLine, on.close) {
  <ReasonDialog
    title="Retire {officer.name} for good?"
    hint="This goes on the record. Only {officer.name} and the supervisors can read it."
    accept="Retire"
    is_destructive={true}
    on.confirm={await Server.officers.retire(officer.id, value)}
    on.close={on.close()}
  >
    <p>
      "This is for someone who has left the job. Any files that they have open are dealt again, and they can never rejoin the turn."
    </p>
  </ReasonDialog>
}

// Whoever came back first would get every waiting file, so this offers to bring back several.
view ReturnDialog(first: OfficerLine, board: Board, on.close) {
  var chosen: List<Text> = [first.id]
  live away = board.officers.filter(it => not it.is_available)

  <dialog.AlertDialog aria-label="Who is back?" on.close={on.close()}>
    <form
      on.submit={
        await Server.officers.make_available(@away.map(it => it.id).filter(id => @chosen.has(id)))
        await on.close()
      }
    >
      <h2>"Who is back?"</h2>
      <p>"Waiting files are dealt at once, so tick everyone who is back to share them fairly."</p>
      for officer in @away {
        <label>
          <input
            type="checkbox"
            checked={@chosen.has(officer.id)}
            on.change={
              if checked {
                @chosen.push(officer.id)
              } else {
                @chosen.retain(id => id != officer.id)
              }
            }
          />
          {officer.name}
        </label>
      }
      <footer>
        <button type="button" on.click={on.close()}>"Cancel"</button>
        <button class="primary">"Make available"</button>
      </footer>
    </form>
  </dialog.AlertDialog>
}
