import test_tabs { css }
import server/scenarios { wait }
import ./desk { Reason }
import ./main { Office, finish_file, open_office, play }
import ./people { invited }

test "a file's story explains each deal by how things stood then" with scenarios, test_tabs {
  play(() => {
    office = open_office()
    office.register(1, 2)
    office.mark_away(["Bo"])
    office.ann.send(Server.desk.step_aside("HA-2", "My landlord"))
    wait(2h)
    finish_file(office.zoe, "HA-2")

    // None of this may change what the story says.
    office.make_available(["Bo"])
    office.register(3, 9)
    office.mark_away(["Bo"], reason: "Jury service")

    tab = office.sara.open_tab("/files/HA-2")
    expect tab.texts(css(".headline")) == [
      "Registered by Cleo", "Dealt to Ann", "Ann stepped aside", "Dealt to Zoe", "Finished by Zoe",
    ]
    expect tab.texts(css(".why")) == [
      "Ann tied with Bo for the lowest total, 0, and is earlier in the fixed order.",
      "Zoe was the only officer who could take it. Bo was away. Ann had stepped aside from it.",
    ]
    expect tab.texts(css(".standings td:nth-child(1)")) == ["Zoe", "Ann", "Bo", "Zoe", "Ann", "Bo"]
    expect tab.texts(css(".standings td:nth-child(2)")) == ["1", "0", "0", "1", "0", "0"]
    expect tab.texts(css(".verdict")) == [
      "Higher total", "Dealt the file", "Tied, but later in the order",
      "Dealt the file", "Had stepped aside", "Away",
    ]
    expect tab.texts(css("q")) == ["My landlord"]
    expect tab.texts(css(".absence")) == ["Sara Lindqvist: “On leave”"]
    expect tab.has_text(css(".whereabouts"), "In Zoe's count")
    expect tab.texts(css(".finished .when"))[0].contains("11:00")
  })
}

test "a story says why a file was taken back and had to wait" with scenarios, test_tabs {
  play(() => {
    office = open_office()
    office.register(1, 1)
    office.mark_away(["Ann", "Bo"])
    _ = invited("Di")
    office.retire("Zoe")
    tab = office.sara.open_tab("/files/HA-1")
    expect tab.texts(css(".headline"))[2..]
      == ["Taken back when Sara Lindqvist retired Zoe", "Left waiting"]
    expect tab.texts(css(".why"))[1] == "Nobody could take it. Ann, Bo and Di were away."
    expect tab.texts(css(".absence"))[1..] == ["Sara Lindqvist: “On leave”", "Not started yet"]
    expect tab.has_text(css(".whereabouts"), "In nobody's count")
  })
}

test "a story and the record say who handed a file over, when and why" with scenarios, test_tabs {
  play(() => {
    office = open_office()
    office.register(1, 6)
    office.mark_away(["Bo"])
    scenarios.move_clock(168h)
    office.hand_over("Bo")

    tab = office.sara.open_tab("/files/HA-6")
    expect tab.texts(css(".headline"))[2..]
      == ["Handed over by Sara Lindqvist while Bo was away", "Dealt to Ann"]
    expect tab.has_text(css(".handed_over .when"), "Mar 8, 2027")
    expect tab.texts(css("q")) == ["Long sick leave"]
    expect tab.texts(css(".why"))[1]
      == "Ann had the lowest total, 2, of the 2 officers who could take it. Bo was away."
    expect tab.texts(css(".absence")) == ["Sara Lindqvist: “On leave”"]

    tab.visit("/record?topic=availability")
    expect tab.texts(css(".headline"))[0]
      == "Sara Lindqvist handed over Bo's 2 open files, which added 2 to their credit"
    expect tab.has_text(css(".handed_over .when"), "Mar 8, 2027")
    expect tab.texts(css("q")) == ["Long sick leave", "On leave"]
  })
}

test "only a supervisor can read a story, and only of a file that exists"
    with scenarios, test_tabs {
  play(() => {
    office = open_office()
    office.register(1, 1)
    for user in [copy office.zoe, copy office.cleo] {
      expect user.send(Server.history.story("HA-1")) fails e and e.kind is :forbidden
    }

    expect office.sara.open_tab("/files/HA-2").is_visible("No file has that reference.")
  })
}

test "the record lists everything newest first, or just one topic" with scenarios, test_tabs {
  play(() => {
    office = open_office()
    office.register(1, 1)
    office.zoe.send(Server.desk.step_aside("HA-1", "My landlord"))
    office.mark_away(["Bo"])

    tab = office.sara.open_tab("/record")
    expect tab.texts(css(".headline"))[..5] == [
      "Sara Lindqvist marked Bo away",
      "Dealt to Ann",
      "Zoe stepped aside",
      "Dealt to Zoe",
      "Registered by Cleo",
    ]

    tab.click("Availability")
    expect tab.count(css(".happening")) == 7 and tab.texts(css("q")) == ["On leave"]
    tab.click("Stepping aside")
    expect tab.texts(css(".headline")) == ["Zoe stepped aside"]
      and tab.texts(css("q")) == ["My landlord"]
    tab.click("HA-1")
    expect tab.address() == "/files/HA-1"
  })
}

test "the record's older page starts where the newest one ends" with scenarios, test_tabs {
  play(() => {
    office = open_office()
    office.register(1, 16)
    tab = office.sara.open_tab("/record")
    expect tab.texts(css(".happening a")).size == 30
      and tab.texts(css(".happening a"))[29] == "HA-2"
    tab.click("Older")
    expect tab.texts(css(".happening a")) == ["HA-1", "HA-1"] and not tab.is_visible("Older")
  })
}

// ## On paper

const left_out = "Reasons are left out of this printout."

const reasons: List<Reason> = [
  "In hospital for chemotherapy",
  "My sister's application",
  "Income was misread",
]

// Bo is away, Zoe stepped aside from HA-1, and it was reopened for Ann, for those three reasons.
fn office_with_reasons() -> Office {
  office = open_office()
  office.mark_away(["Bo"], reason: reasons[0])
  office.register(1, 1)
  office.zoe.send(Server.desk.step_aside("HA-1", reasons[1]))
  finish_file(office.ann, "HA-1")
  office.reopen("HA-1", reasons[2])
  office
}

test "a printed story has no reason, says so, and keeps the steps and the figures"
    with scenarios, test_tabs {
  play(() => {
    tab = office_with_reasons().sara.open_tab("/files/HA-1")
    on_screen = tab.screen()
    expect reasons.all(it => on_screen.contains(it)) and not tab.is_visible(left_out)

    tab.set_printing(true)
    expect reasons.filter(it => tab.screen().contains(it)).is_empty()
    expect tab.is_visible(left_out)
    expect tab.texts(css(".headline")) == [
      "Registered by Cleo",
      "Dealt to Zoe",
      "Zoe stepped aside",
      "Dealt to Ann",
      "Finished by Ann",
      "Reopened by Sara Lindqvist",
    ]
    expect tab.texts(css(".why")) == [
      "Zoe tied with Ann for the lowest total, 0, and is earlier in the fixed order. Bo was away.",
      "Ann was the only officer who could take it. Bo was away. Zoe had stepped aside from it.",
    ]
    expect tab.texts(css(".standings td:nth-child(n+2):nth-child(-n+4)")) == List.filled(18, "0")
    expect tab.texts(css(".verdict")) == [
      "Dealt the file", "Tied, but later in the order", "Away",
      "Had stepped aside", "Dealt the file", "Away",
    ]

    expect tab.texts(css(".absence")) == List.filled(2, "Marked away by Sara Lindqvist")

    tab.set_printing(false)
    expect tab.screen() == on_screen
  })
}

// A browser prints an open dialog in place of the page.
test "a reason that's still being typed isn't printed either" with scenarios, test_tabs {
  play(() => {
    office = open_office()
    office.register(1, 1)
    finish_file(office.zoe, "HA-1")
    tab = office.sara.open_tab("/files/HA-1")
    tab.click("Reopen")
    tab.type("Reason", "Income was misread")
    tab.set_printing(true)
    expect not tab.screen().contains("Income was misread") and tab.is_visible(left_out)
    tab.set_printing(false)
    expect tab.value("Reason") == "Income was misread"
  })
}

test "the record and an officer's own screens print with their reasons" with scenarios, test_tabs {
  play(() => {
    office = office_with_reasons()
    screens = [
      (office.sara.open_tab("/record"), reasons[..]),
      (office.ann.open_tab("/desk"), reasons[2..]),
      (office.zoe.open_tab("/past"), reasons[1..2]),
    ]

    for (tab, printed) in screens {
      tab.set_printing(true)
      paper = tab.screen()
      expect reasons.filter(it => paper.contains(it)) == printed and not paper.contains("left out")
    }
  })
}
