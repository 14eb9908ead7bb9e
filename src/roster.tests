// Credit for time away, through the real server.
import test_tabs { css }
import server/scenarios
import ./desk
import ./main { open_office, play }
import ./officers
import ./people { id_of, invited }

test "someone back from leave is credited, and takes their turn with the others"
    with scenarios, test_tabs {
  play(() => {
    office = open_office()
    office.register(1, 3)
    office.mark_away(["Bo"])
    office.register(4, 13)
    expect office.counts() == [6, 6, 1] and office.figures("Bo") == (1, 0, 1)
    office.make_available(["Bo"])
    expect office.figures("Bo") == (1, 5, 6) and office.mark() == 6
    office.register(14, 16)
    expect office.holders(14, 16) == "Zoe Ann Bo"

    tab = office.sara.open_tab("/files/HA-14")
    expect tab.texts(css(".why"))
      == ["Zoe tied with Ann and Bo for the lowest total, 6, and is earlier in the fixed order."]
    expect tab.texts(css(".standings td")) == [
      "Zoe", "6", "0", "6", "Dealt the file",
      "Ann", "6", "0", "6", "Tied, but later in the order",
      "Bo", "1", "5", "6", "Tied, but later in the order",
    ]

    tab.visit("/record?topic=availability")
    expect tab.texts(css(".headline"))[..3] == [
      "Sara Lindqvist made Bo available, which added 5 to their credit",
      "Sara Lindqvist marked Bo away",
      "Sara Lindqvist made Bo available",
    ]
  })
}

test "stepping aside while away is still made up" with scenarios {
  play(() => {
    office = open_office()
    office.register(1, 6)
    office.mark_away(["Bo"])
    office.bo.send(Server.desk.step_aside("HA-3", "My neighbor"))
    office.register(7, 11)
    expect office.holders(3, 3) == "Zoe" and office.counts() == [5, 5, 1]
    office.make_available(["Bo"])
    expect office.figures("Bo") == (1, 3, 4)
    office.register(12, 13)
    expect office.holders(12, 13) == "Bo Zoe"
  })
}

test "a newcomer is credited the whole mark, whenever they were invited" with scenarios {
  before_invitation = each(7, 1)
  play(() => {
    office = open_office()
    office.register(1, before_invitation)
    _ = invited("Di")
    if before_invitation < 7 { office.register(before_invitation + 1, 7) }
    office.make_available(["Di"])
    expect office.figures("Di") == (0, 3, 3)
    office.register(8, 13)
    expect office.holders(8, 13) == "Ann Bo Zoe Ann Bo Di"
  })
}

test "if nothing was dealt, nothing is credited" with scenarios {
  play(() => {
    office = open_office()
    office.register(1, 2)
    office.mark_away(["Bo"])
    office.make_available(["Bo"])
    expect office.figures("Bo") == (0, 0, 0)
    office.register(3, 3)
    expect office.holders(3, 3) == "Bo"

    office.mark_away(["Zoe", "Ann", "Bo"])
    office.register(4, 9)
    expect office.counts() == [1, 1, 1]
    office.make_available(["Zoe", "Ann", "Bo"])
    for name in ["Zoe", "Ann", "Bo"] { expect office.figures(name) == (3, 0, 3) }
  })
}

test "disabling an account begins an absence, unless one is under way" with scenarios {
  play(() => {
    office = open_office()
    office.mark_away(["Bo"])
    office.register(1, 4)
    ids = [id_of(office.sara, "Ann"), id_of(office.sara, "Bo")]
    for id in ids { office.sara.send(Server.people.set_disabled(id, true)) }
    office.register(5, 7)
    for id in ids { office.sara.send(Server.people.set_disabled(id, false)) }
    office.make_available(["Ann", "Bo"])
    expect office.figures("Ann") == (2, 3, 5) and office.figures("Bo") == (0, 5, 5)
  })
}

test "the mark stays when the officer who set it steps aside or is retired" with scenarios {
  play(() => {
    office = open_office()
    office.mark_away(["Ann", "Bo"])
    office.register(1, 3)
    office.zoe.send(Server.desk.step_aside("HA-1", "My aunt"))
    expect office.mark() == 3
    office.sara.send(Server.officers.retire(id_of(office.sara, "Zoe"), "Left the office"))
    expect office.mark() == 3
    office.make_available(["Ann", "Bo"])
    expect office.figures("Ann") == (2, 3, 5) and office.figures("Bo") == (1, 3, 4)
  })
}
