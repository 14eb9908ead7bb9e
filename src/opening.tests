// test/saved_before_credit.py opens data that the earlier program really saved.
import ./state { first_broken }

fn sara_at(time: Duration) -> Tx {
  saved_state.fake_tx("sara", Moment.epoch() + time, Role.supervisor.rank)
}

// Ann is available, Bo has been away twice, Cy has never been available, and Di has retired.
fn saved_office() -> State {
  var db = State {}
  db.officers.insert("ann", Officer { place: 1, presence: :available, count: 4 })
  db.officers.insert("bo", Officer { place: 2, presence: :away, count: 1 })
  db.officers.insert("cy", Officer { place: 3, presence: :away })
  db.officers.insert("di", Officer { place: 4, presence: :retired, count: 6 })
  for id in ["ann", "bo", "cy", "di"] { _ = db.record(sara_at(0h), :roster(id, :joined)) }
  for id in ["ann", "bo", "di"] { _ = db.record(sara_at(1h), :roster(id, :made_available)) }
  for id in ["ann", "bo", "di"] { _ = db.record(sara_at(2h), :roster(id, :marked_away)) }
  for id in ["ann", "bo"] { _ = db.record(sara_at(3h), :roster(id, :made_available)) }
  _ = db.record(sara_at(4h), :roster("bo", :marked_away))
  _ = db.record(sara_at(5h), :roster("di", :retired))
  db
}

test "saved data opens with the mark at the highest count, and each absence dated from the record" {
  var db = saved_office()
  db.start_mark()
  expect db.mark == 6 and db.officers.all().values().all(it => it.credit == 0)
  expect db.officers.all().values().map(it => it.absence)
    == [none, Absence { since: Moment.epoch() + 4h, mark: 6 }, none, none]
}

test "a later start leaves the mark and the absences as they are" {
  var db = saved_office()
  db.start_mark()
  db.mark = 9
  db.start_mark()
  expect db.mark == 9 and db.officers.get("bo")?.absence?.mark == 6
}

type OpeningSlip = no_slip | mark | credit | absence | entry | undone

test "the mark is started once, with nothing else changed" {
  slip = each(OpeningSlip.all)
  var before = saved_office(), after = saved_office(), tx = sara_at(9h)
  after.start_mark()
  match slip {
    :no_slip => {}
    :mark => after.mark += 1
    :credit => after.add_to_credit("bo", 1)
    :absence =>
      _ = after.officers.update("bo", it => { it.absence = Absence { since: tx.now, mark: 0 } })
    :entry => _ = after.record(tx, :roster("cy", :joined))
    :undone => {
      before = copy after
      after.has_mark = false
    }
  }

  expect first_broken(before, after, edit tx)
    == if slip is :no_slip { "" } else { "saved data opens as it stood" }
}
