// Opening data that was saved before there were credits. It's the only change to the officers that
// isn't a step, and it's made once, before the server takes any call.
part of state

pub fn State.start_mark(edit self) {
  claim if old @has_mark { identical(self, old self) }

  if @has_mark { return }

  officers = @officers.all().to_list()
  @mark = officers.map(((_, officer)) => officer.count).max() else 0
  for (id, officer) in officers {
    (_, last_change) = @last_roster_entry(id, before: none)
    if officer.presence == :away and last_change.event is :roster(_, :marked_away) {
      absence = Absence { since: last_change.at, mark: @mark }
      _ = @officers.update(id, it => { it.absence = absence })
    }
  }

  @has_mark = true
}
