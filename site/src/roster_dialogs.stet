// What the supervisor is asked before an officer's availability changes, or their files move.
import widgets/dialog
import ../../src/officers { Board, OfficerLine }
import ./reason_dialog { ReasonDialog }

pub view AwayDialog(officer: OfficerLine, on.close) {
  <ReasonDialog
    title="Mark {officer.name} away?"
    hint="This goes on the record. Only {officer.name} and the supervisors can read it."
    accept="Mark away"
    on.confirm={await Server.officers.mark_away(officer.id, value)}
    on.close={on.close()}
  >
    <p>
      "They keep their open files, which you can hand over after seven full days. When they're back, they're credited as much as the mark has risen meanwhile."
    </p>
  </ReasonDialog>
}

pub view HandoverDialog(officer: OfficerLine, on.close) {
  <ReasonDialog
    title="Hand over {officer.name}'s files?"
    hint="This goes on the record. Only {officer.name} and the supervisors can read it."
    accept="Hand over"
    on.confirm={await Server.officers.hand_over(officer.id, value)}
    on.close={on.close()}
  >
    <p>
      "This moves " <strong>{officer.open.with_noun("open file", "open files")}</strong>
      ". Each comes off their count, adds one to their credit, and is dealt again. They stay away, and keep their place."
    </p>
  </ReasonDialog>
}

pub view RetireDialog(officer: OfficerLine, on.close) {
  <ReasonDialog
    title="Retire {officer.name} for good?"
    hint="This goes on the record. Only {officer.name} and the supervisors can read it."
    accept="Retire"
    is_destructive={true}
    on.confirm={await Server.officers.retire(officer.id, value)}
    on.close={on.close()}
  >
    <p>
      "This is for someone who has left the job. Any files that they have open are dealt again, and they can never rejoin the turn."
    </p>
  </ReasonDialog>
}

// This shows each credit before it's given. Whoever came back first would get every waiting file,
// so it offers to bring back several.
pub view ReturnDialog(first: OfficerLine, board: Board, on.close) {
  var chosen: List<Text> = [first.id]
  live away = board.officers.filter(it => not it.is_available)

  <dialog.AlertDialog aria-label="Who is back?" on.close={on.close()}>
    <form
      on.submit={
        await Server.officers.make_available(@away.map(it => it.id).filter(id => @chosen.has(id)))
        await on.close()
      }
    >
      <h2>"Who is back?"</h2>
      <p>
        "Each is credited as much as the mark has risen while they were away, and a newcomer the whole mark."
      </p>
      if board.totals.waiting > 0 {
        <p>"Waiting files are dealt at once, so tick everyone who is back to share them fairly."</p>
      }
      for officer in @away {
        <div class="row returning">
          <label>
            <input
              type="checkbox"
              checked={@chosen.has(officer.id)}
              on.change={
                if checked {
                  @chosen.push(officer.id)
                } else {
                  @chosen.retain(id => id != officer.id)
                }
              }
            />
            {officer.name}
          </label>
          <span class="muted end">
            if officer.credit_due == 0 { "No credit due" } else { "Credit +{officer.credit_due}" }
          </span>
        </div>
      }
      <footer>
        <button type="button" on.click={on.close()}>"Cancel"</button>
        <button class="primary">"Make available"</button>
      </footer>
    </form>
  </dialog.AlertDialog>
}
