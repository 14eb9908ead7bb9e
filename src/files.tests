import test_tabs { css }
import server/scenarios
import ./desk
import ./main { finish_file, listed, open_office, play }
import ./people { id_of }

test "the supervisor's table says who has each file, and leads to its story"
    with scenarios, test_tabs {
  play(() => {
    office = open_office()
    office.register(1, 3)
    scenarios.wait(24h)
    office.zoe.send(Server.desk.step_aside("HA-1", "My cousin"))
    office.ann.send(Server.desk.step_aside("HA-1", "My tenant"))
    finish_file(office.bo, "HA-3")

    tab = office.sara.open_tab("/files")
    expect listed(tab) == ["HA-3", "HA-2", "HA-1"]
    expect tab.texts(css("td .badge")) == ["Finished", "With an officer", "With an officer"]
    expect tab.texts(css("td .names")) == ["Bo", "", "Ann", "", "Bo", "Zoe, Ann"]
    expect tab.texts(css("td .when")).count(it => it.starts_with("Mar 1, 2027")) == 3

    tab.visit("/files?filter=officer:{id_of(office.sara, "Bo")}")
    expect listed(tab) == ["HA-3", "HA-1"]
    tab.click("HA-1")
    expect tab.address() == "/files/HA-1"
  })
}

test "the second page of files starts where the first one ends" with scenarios, test_tabs {
  play(() => {
    office = open_office()
    office.register(1, 27)
    tab = office.sara.open_tab("/files")
    expect listed(tab).size == 25 and listed(tab)[24] == "HA-3"
    tab.visit("/files?page=2")
    expect listed(tab) == ["HA-2", "HA-1"]
  })
}

test "the filter by officer offers someone who has retired, while a file is in their count"
    with scenarios, test_tabs {
  play(() => {
    office = open_office()
    office.register(1, 3)
    finish_file(office.zoe, "HA-1")
    office.retire("Zoe")
    tab = office.sara.open_tab("/files")
    tab.click("Filter by Officer")
    expect tab.texts(css("[popover] label")) == ["Zoe", "Ann", "Bo"]
    tab.click("Zoe")
    expect listed(tab) == ["HA-1"]

    office.reopen("HA-1", "New payslips")
    expect office.holders(1, 1) == "Ann"
    tab.visit("/files")
    tab.click("Filter by Officer")
    expect tab.texts(css("[popover] label")) == ["Ann", "Bo"]
  })
}
