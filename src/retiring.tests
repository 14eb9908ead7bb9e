// Retiring an officer, through the real server.
import server/scenarios
import ./account { signed_in }
import ./desk
import ./main { finish_file, open_files, open_office, play }
import ./officers
import ./people { invited }

test "a retired officer's open files are dealt again, oldest first, and finished ones stay"
    with scenarios {
  play(() => {
    office = open_office()
    office.register(4, 13)
    finish_file(office.zoe, "HA-4")
    office.retire("Zoe", reason: "Moved to planning")
    expect open_files(office.ann) == ["HA-5", "HA-8", "HA-11", "HA-7", "HA-13"]
    expect open_files(office.bo) == ["HA-6", "HA-9", "HA-12", "HA-10"]

    desk = office.zoe.send(Server.desk.mine())
    expect desk.count == 1 and desk.open.is_empty() and desk.reason == "Moved to planning"
  })
}

test "someone who has retired can take another role, but never rejoins the turn" with scenarios {
  play(() => {
    (sara, (_, ann)) = (signed_in("admin"), invited("Ann"))
    sara.send(Server.officers.retire(ann, "Promoted"))
    expect sara.send(Server.officers.make_available([copy ann])) fails back
      and back.message == "Ann is already retired."
    sara.send(Server.people.set_role(ann, :supervisor))
    expect sara.send(Server.people.set_role(ann, :officer)) fails e
      and e.message == "Ann has been retired, and can't rejoin the turn."
  })
}
