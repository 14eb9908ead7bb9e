// Absences and their credit, through the real server.
import test_tabs { css }
import server/scenarios { TestClient }
import ./account { signed_in }
import ./desk
import ./main { open_office, play }
import ./officers
import ./people { id_of, invited }

fn presences(supervisor: TestClient) -> List<Text> {
  supervisor.send(Server.officers.board()).officers.map(it => {
    "{it.name}: {if it.is_available { "available" } else { it.reason else "new" }}"
  })
}

test "an officer starts as away, and a supervisor decides when they're available" with scenarios {
  play(() => {
    (sara, (_, ann), (_, bo), _) =
      (signed_in("admin"), invited("Ann"), invited("Bo"), invited("Cy"))
    sara.send(Server.officers.make_available([copy ann, copy bo]))
    sara.send(Server.officers.mark_away(bo, "On leave"))
    expect presences(sara) == ["Ann: available", "Bo: On leave", "Cy: new"]
  })
}

test "a supervisor whose screen is behind is told, and nothing is half done" with scenarios {
  play(() => {
    (sara, (_, ann), (_, bo)) = (signed_in("admin"), invited("Ann"), invited("Bo"))
    sara.send(Server.officers.make_available([copy ann]))
    expect sara.send(Server.officers.make_available([copy bo, ann])) fails both
      and both.message == "Ann is already available."
    expect sara.send(Server.officers.mark_away(bo, "Ill")) fails e
      and e.message == "Bo is already away."
    expect presences(sara) == ["Ann: available", "Bo: new"]
  })
}

test "only an officer who can sign in is ever available" with scenarios {
  play(() => {
    (sara, (_, ann), (_, clerk)) = (signed_in("admin"), invited("Ann"), invited("Cleo", :clerk))
    sara.send(Server.people.invite("Bo", "bo@example.com", :officer))
    sara.send(Server.officers.make_available([copy ann]))
    sara.send(Server.people.set_disabled(ann, true))
    expect presences(sara) == ["Ann: Their account was disabled.", "Bo: new"]

    refusals = [
      (ann, "Ann's account is disabled."),
      (id_of(sara, "Bo"), "Bo hasn't accepted their invitation yet."),
      (clerk, "There's no such officer."),
    ]

    for (id, message) in refusals {
      expect sara.send(Server.officers.make_available([copy id])) fails e and e.message == message
    }
  })
}

test "neither an officer nor a clerk can change who is available" with scenarios {
  play(() => {
    ((ann, ann_id), (cleo, _)) = (invited("Ann"), invited("Cleo", :clerk))
    for user in [ann, cleo] {
      expect user.send(Server.officers.make_available([copy ann_id])) fails e
        and e.kind is :forbidden
      expect user.send(Server.officers.mark_away(ann_id, "Busy")) fails f and f.kind is :forbidden
      expect user.send(Server.officers.retire(ann_id, "Busy")) fails g and g.kind is :forbidden
    }
  })
}

test "files wait while everyone is away, and are shared by those who come back" with scenarios {
  play(() => {
    office = open_office()
    office.mark_away(["Zoe", "Ann", "Bo"])
    office.register(1, 3)
    expect office.counts() == [0, 0, 0]
    office.make_available(["Bo", "Ann"])
    expect office.counts() == [0, 2, 1]
  })
}

// ## Credit

test "an officer who is away is passed over, and doesn't catch up afterward" with scenarios {
  play(() => {
    office = open_office()
    office.mark_away(["Ann"])
    office.register(1, 6)
    expect office.counts() == [3, 0, 3]
    office.make_available(["Ann"])
    office.register(7, 10)
    expect office.counts() == [5, 1, 4]
  })
}

test "someone back from leave is credited, and takes their turn with the others"
    with scenarios, test_tabs {
  play(() => {
    office = open_office()
    office.register(1, 3)
    office.mark_away(["Bo"])
    office.register(4, 13)
    expect office.counts() == [6, 6, 1] and office.figures("Bo") == (1, 0, 1)
    office.make_available(["Bo"])
    expect office.figures("Bo") == (1, 5, 6) and office.mark() == 6
    office.register(14, 16)
    expect office.holders(14, 16) == "Zoe Ann Bo"

    tab = office.sara.open_tab("/files/HA-14")
    expect tab.texts(css(".why"))
      == ["Zoe tied with Ann and Bo for the lowest total, 6, and is earlier in the fixed order."]
    expect tab.texts(css(".standings td")) == [
      "Zoe", "6", "0", "6", "Dealt the file",
      "Ann", "6", "0", "6", "Tied, but later in the order",
      "Bo", "1", "5", "6", "Tied, but later in the order",
    ]

    tab.visit("/record?topic=availability")
    expect tab.texts(css(".headline"))[..3] == [
      "Sara Lindqvist made Bo available, which added 5 to their credit",
      "Sara Lindqvist marked Bo away",
      "Sara Lindqvist made Bo available",
    ]
  })
}

test "stepping aside while away is still made up" with scenarios {
  play(() => {
    office = open_office()
    office.register(1, 6)
    office.mark_away(["Bo"])
    office.bo.send(Server.desk.step_aside("HA-3", "My neighbor"))
    office.register(7, 11)
    expect office.holders(3, 3) == "Zoe" and office.counts() == [5, 5, 1]
    office.make_available(["Bo"])
    expect office.figures("Bo") == (1, 3, 4)
    office.register(12, 13)
    expect office.holders(12, 13) == "Bo Zoe"
  })
}

test "a newcomer is credited the whole mark, whenever they were invited" with scenarios {
  before_invitation = each(7, 1)
  play(() => {
    office = open_office()
    office.register(1, before_invitation)
    _ = invited("Di")
    if before_invitation < 7 { office.register(before_invitation + 1, 7) }
    office.make_available(["Di"])
    expect office.figures("Di") == (0, 3, 3)
    office.register(8, 13)
    expect office.holders(8, 13) == "Ann Bo Zoe Ann Bo Di"
  })
}

test "if nothing was dealt, nothing is credited" with scenarios {
  play(() => {
    office = open_office()
    office.register(1, 2)
    office.mark_away(["Bo"])
    office.make_available(["Bo"])
    expect office.figures("Bo") == (0, 0, 0)
    office.register(3, 3)
    expect office.holders(3, 3) == "Bo"

    office.mark_away(["Zoe", "Ann", "Bo"])
    office.register(4, 9)
    expect office.counts() == [1, 1, 1]
    office.make_available(["Zoe", "Ann", "Bo"])
    for name in ["Zoe", "Ann", "Bo"] { expect office.figures(name) == (3, 0, 3) }
  })
}

test "disabling an account begins an absence, unless one is under way" with scenarios {
  play(() => {
    office = open_office()
    office.mark_away(["Bo"])
    office.register(1, 4)
    for name in ["Ann", "Bo"] { office.set_disabled(name, true) }
    office.register(5, 7)
    for name in ["Ann", "Bo"] { office.set_disabled(name, false) }
    office.make_available(["Ann", "Bo"])
    expect office.figures("Ann") == (2, 3, 5) and office.figures("Bo") == (0, 5, 5)
  })
}

test "the mark stays when the officer who set it steps aside or is retired" with scenarios {
  play(() => {
    office = open_office()
    office.mark_away(["Ann", "Bo"])
    office.register(1, 3)
    office.zoe.send(Server.desk.step_aside("HA-1", "My aunt"))
    expect office.mark() == 3
    office.retire("Zoe")
    expect office.mark() == 3
    office.make_available(["Ann", "Bo"])
    expect office.figures("Ann") == (2, 3, 5) and office.figures("Bo") == (1, 3, 4)
  })
}

test "someone who left far behind the mark earns no credit while it stands, and makes that up"
    with scenarios {
  play(() => {
    office = open_office()
    office.register(1, 3)
    office.ann.send(Server.desk.step_aside("HA-2", "My aunt"))
    office.bo.send(Server.desk.step_aside("HA-3", "My neighbor"))
    office.ann.send(Server.desk.step_aside("HA-3", "My tenant"))
    expect office.holders(1, 3) == "Zoe Zoe Zoe" and office.mark() == 3

    office.mark_away(["Ann"])
    office.register(4, 5)
    expect office.holders(4, 5) == "Bo Bo"
    office.make_available(["Ann"])
    expect office.figures("Ann") == (0, 0, 0)
    office.register(6, 10)
    expect office.holders(6, 10) == "Ann Ann Ann Bo Zoe"
  })
}
