// The supervisor's view of the turn.
import server/backend { Staff }
import ./state { State }

pub data OfficerLine { key id: Text, name: Text, place: Int, is_available: Bool, count: Int }

pub data Board { officers: List<OfficerLine> }

export query board(staff: Staff, db: State) -> Board {
  serving = db.all_officers(staff).filter(((_, officer)) => officer.presence != :retired)
  officers = serving.map(((id, officer)) => OfficerLine {
    id,
    name: db.name_of(id),
    place: officer.place,
    is_available: officer.presence == :available,
    count: officer.count,
  })

  Board { officers }
}
