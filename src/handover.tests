// Handovers, through the real server.
import tasks
import server/scenarios { move_clock }
import ./desk
import ./main { finish_file, open_files, open_office, play }
import ./officers
import ./people { id_of, invited }
import ./history

const too_soon = "Bo hasn't yet been away for seven full days."

test "after seven full days, a handover deals an officer's open files again" with scenarios {
  play(() => {
    office = open_office()
    office.register(1, 9)
    finish_file(office.bo, "HA-3")
    office.mark_away(["Bo"])
    move_clock(167h + 59m)
    expect office.hand_over("Bo") fails early and early.message == too_soon
    expect office.counts() == [3, 3, 3]

    move_clock(1m)
    office.hand_over("Bo")
    expect office.holders(3, 9) == "Bo Zoe Ann Zoe Zoe Ann Ann"
    expect office.sara.send(Server.history.story("HA-3")).status is :finished
    expect office.figures("Bo") == (1, 2, 3)
      and office.bo.send(Server.desk.mine()).presence is :away
    expect office.bo.send(Server.desk.finish("HA-6", times_left: 0)) fails e
      and e.message == "That isn't one of your open files."

    office.make_available(["Bo"])
    expect office.figures("Bo") == (1, 3, 4)
    office.register(10, 10)
    expect office.holders(10, 10) == "Zoe"
  })
}

test "a file that's handed over waits if nobody can take it, and may go back in turn"
    with scenarios {
  play(() => {
    office = open_office()
    office.register(1, 1)
    office.zoe.send(Server.desk.step_aside("HA-1", "My aunt"))
    office.ann.send(Server.desk.step_aside("HA-1", "My tenant"))
    office.mark_away(["Bo"])
    move_clock(168h)
    office.hand_over("Bo")
    expect office.holders(1, 1) == "nobody" and office.figures("Bo") == (0, 1, 1)
    office.make_available(["Bo"])
    expect office.holders(1, 1) == "Bo" and office.figures("Bo") == (1, 1, 2)
  })
}

test "a handover needs an unbroken absence, a reason, a supervisor and open files" with scenarios {
  play(() => {
    office = open_office()
    bo = id_of(office.sara, "Bo")
    office.register(1, 3)
    office.mark_away(["Bo"])
    move_clock(120h)
    office.make_available(["Bo"])
    move_clock(1m)
    office.mark_away(["Bo"])
    move_clock(120h)
    expect office.hand_over("Bo") fails early and early.message == too_soon

    move_clock(48h)
    for reason in ["", " ", "."] {
      body: Text = "\{\"id\":\"{bo}\",\"reason\":\"{reason}\"}"
      expect office.sara.post("/_calls/officers/hand_over", body).contains("Give a reason")
    }

    for user in [copy office.cleo, copy office.zoe, copy office.bo] {
      expect user.send(Server.officers.hand_over(bo, "Ill")) fails e and e.kind is :forbidden
    }

    expect open_files(office.bo) == ["HA-3"] and office.figures("Bo") == (1, 0, 1)
    office.hand_over("Bo")
    expect office.hand_over("Bo") fails again and again.message == "Bo has no open files."
    expect office.holders(3, 3) == "Zoe" and office.figures("Bo") == (0, 1, 1)
  })
}

test "nothing is handed over from someone who is available, retired or no officer" with scenarios {
  play(() => {
    office = open_office()
    _ = invited("Di")
    office.register(1, 3)
    office.mark_away(["Ann", "Bo"])
    move_clock(200h)
    office.make_available(["Ann"])
    office.retire("Bo")
    refusals = [
      ("Ann", "Ann is available, so there's nothing to hand over."),
      ("Bo", "Bo is retired, so there's nothing to hand over."),
      ("Di", "Di hasn't started yet."),
      ("Cleo", "There's no such officer."),
    ]

    for (name, message) in refusals {
      expect office.hand_over(name) fails e and e.message == message
    }

    expect office.holders(1, 3) == "Zoe Ann Zoe"
  })
}

test "a handover races with another, with its officer and with their return" with scenarios {
  set_time_limit(2m)
  play(() => {
    office = open_office()
    bo = id_of(office.sara, "Bo")
    office.register(1, 6)
    office.mark_away(["Bo"])
    move_clock(168h)
    requests = [
      office.sara.new_call(Server.officers.hand_over(bo, "Ill")),
      office.sara.new_call(Server.officers.hand_over(bo, "Still ill")),
      office.bo.new_call(Server.desk.finish("HA-3", times_left: 0)),
      office.sara.new_call(Server.officers.make_available([copy bo])),
    ]

    simulate(only: [], () => {
      statuses = tasks.map_index(requests.size, i => requests[i].send().status())
      expect statuses.all(it => it < 500) and statuses[3] == 200
      expect (
        statuses[..2].count(it => it == 200),
        statuses[2] == 200,
        office.figures("Bo"),
        office.holders(3, 6),
      ) is (0, true, (2, 0, 2), "Bo Zoe Ann Bo")
        | (1, true, (1, 2, 3), "Bo Zoe Ann Zoe")
        | (1, false, (0, 3, 3), "Zoe Zoe Ann Ann")
    })
  })
}
