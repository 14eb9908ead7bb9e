// An officer's screens, through the page.
import test_tabs { BrowserTab, css }
import server/scenarios { becomes_true, move_clock, wait }
import ./main { finish_file, listed, open_office, play, stats }
import ./people { invited }

// The references of the open files that a desk shows.
pub fn folders(tab: BrowserTab) -> List<Text> { tab.texts(css(".folder h2")) }

test "an officer sees files arrive, finishes one and steps aside from another"
    with scenarios, test_tabs {
  play(() => {
    office = open_office()
    tab = office.ann.open_tab("/")
    expect tab.is_visible("You have no open files.") and tab.is_visible("Available for new files")
    office.register(1, 12)
    expect becomes_true(15s, () => folders(tab) == ["HA-2", "HA-5", "HA-8", "HA-11"])

    tab.click("Finish HA-5")
    expect tab.is_visible("It stays in your count, and only a supervisor can reopen it.")
    tab.click("Mark finished")
    expect folders(tab) == ["HA-2", "HA-8", "HA-11"] and stats(tab) == ["3", "1", "4", "0"]

    tab.click("Step aside from HA-8")
    tab.click("Step aside")
    expect tab.is_visible("Give a reason, in up to 500 characters.")
    tab.type("Reason", "My cousin")
    tab.click("Step aside")
    expect folders(tab) == ["HA-2", "HA-11"] and stats(tab) == ["2", "1", "3", "0"]
    expect tab.is_visible("You've stepped aside from HA-8.") and tab.count(css("dialog")) == 0
  })
}

test "an officer with many files finds one by its reference" with scenarios, test_tabs {
  play(() => {
    office = open_office()
    office.register(1, 27)
    tab = office.zoe.open_tab("/desk")
    tab.type("Find a file", "ha 0025")
    expect folders(tab) == ["HA-25"] and stats(tab) == ["9", "0", "9", "0"]
    tab.type("Find a file", "HA-26")
    expect tab.is_visible("None of your open files has that reference.")
  })
}

test "a file's age is counted from when this officer was dealt it" with scenarios, test_tabs {
  play(() => {
    office = open_office()
    office.register(1, 3)
    wait(5h)
    office.zoe.send(Server.desk.step_aside("HA-1", "My cousin"))
    wait(121m)
    tab = office.ann.open_tab("/desk")
    expect folders(tab) == ["HA-2", "HA-1"]
    expect tab.texts(css(".folder time")) == ["7 hours ago", "2 hours ago"]
    expect office.zoe.open_tab("/past").has_text(css("td .when"), "2:00")
  })
}

test "an officer is told that they're away, and why" with scenarios, test_tabs {
  play(() => {
    office = open_office()
    office.mark_away(["Ann"])
    tab = office.ann.open_tab("/desk")
    expect tab.has_text(css(".alert"), "You're marked away") and tab.texts(css("q")) == ["On leave"]
    expect not tab.is_visible("Available for new files")
    expect invited("Di").0.open_tab("/desk").has_text(css(".alert"), "once a supervisor makes you")
  })
}

test "stepping aside is refused if the file was finished on another device meanwhile"
    with scenarios, test_tabs {
  play(() => {
    office = open_office()
    office.register(1, 1)
    tab = office.zoe.open_tab("/desk")
    tab.click("Step aside from HA-1")
    tab.type("Reason", "My cousin")
    finish_file(office.zoe, "HA-1")
    tab.click("Step aside")
    expect tab.is_visible("You've already finished HA-1.") and office.counts() == [1, 0, 0]
  })
}

test "stepping aside counts once, whatever the network does" with scenarios, test_tabs {
  play(() => {
    office = open_office()
    office.register(1, 4)
    tab = office.zoe.open_tab("/desk")
    tab.click("Step aside from HA-1")
    tab.type("Reason", "My cousin")
    tab.set_network(each(:lost_request(1), :lost_reply(1), :repeat(5s)))
    tab.click("Step aside")
    wait(45s)
    expect office.counts() == [1, 2, 1] and tab.count(css("dialog")) == 0
  })
}

test "an officer's past files are just theirs, newest first, with their own reasons"
    with scenarios, test_tabs {
  play(() => {
    office = open_office()
    tab = office.zoe.open_tab("/past")
    expect tab.is_visible("No file has left your desk yet.")
    office.register(1, 7)
    finish_file(office.zoe, "HA-4")
    office.zoe.send(Server.desk.step_aside("HA-1", "My cousin"))
    office.ann.send(Server.desk.step_aside("HA-1", "My tenant"))
    office.retire("Zoe", reason: "Moved to planning")
    tab.reload()
    expect listed(tab) == ["HA-7", "HA-1", "HA-4"]
    expect tab.texts(css("td .badge")) == ["Taken back", "Stepped aside", "Finished"]
    expect tab.texts(css("td.wrap")) == ["", "My cousin", ""]

    tab.visit(each("/past?filter=outcome:finished", "/past?search=4"))
    expect listed(tab) == ["HA-4"]
  })
}

test "past files can be sorted oldest first, and searched and filtered together"
    with scenarios, test_tabs {
  play(() => {
    office = open_office()
    office.register(1, 7)
    finish_file(office.zoe, "HA-4")
    office.zoe.send(Server.desk.step_aside("HA-1", "My cousin"))
    finish_file(office.zoe, "HA-7")
    office.reopen("HA-4", "New payslips")
    finish_file(office.zoe, "HA-4")
    expect office.zoe.send(Server.desk.mine()).count == 2

    tab = office.zoe.open_tab("/past")
    tab.click("When")
    expect listed(tab) == ["HA-4", "HA-1", "HA-7", "HA-4"]
    expect tab.texts(css("td .badge")) == ["Finished", "Stepped aside", "Finished", "Finished"]

    tab.type("Search", "4")
    wait(1s)
    tab.click("Filter by Outcome")
    tab.click("Finished")
    expect listed(tab) == ["HA-4", "HA-4"] and tab.is_checked("Finished")
  })
}

test "an officer sees a file that was handed over, with the reason, each time that it left them"
    with scenarios, test_tabs {
  play(() => {
    office = open_office()
    office.register(1, 1)
    office.mark_away(["Zoe", "Ann", "Bo"])
    move_clock(168h)
    office.hand_over("Zoe")
    tab = office.zoe.open_tab("/desk")
    expect stats(tab) == ["0", "0", "0", "1"] and tab.texts(css("q")) == ["On leave"]

    office.make_available(["Zoe"])
    finish_file(office.zoe, "HA-1")
    tab.visit("/past")
    expect listed(tab) == ["HA-1", "HA-1"]
    expect tab.texts(css("td .badge")) == ["Finished", "Handed over"]
    expect tab.texts(css("td.wrap")) == ["", "Long sick leave"]

    tab.visit("/past?filter=outcome:handed_over")
    expect tab.texts(css("td .badge")) == ["Handed over"]
  })
}

test "a reopened file is marked on its officer's desk, with the latest time and reason"
    with scenarios, test_tabs {
  play(() => {
    office = open_office()
    office.register(1, 4)
    finish_file(office.zoe, "HA-1")
    wait(5h)
    office.reopen("HA-1", "New payslips")
    wait(121m)
    tab = office.zoe.open_tab("/desk")
    expect folders(tab) == ["HA-4", "HA-1"]
    expect tab.texts(css(".folder small")) == ["Dealt 7 hours ago", "Reopened 2 hours ago"]
    expect tab.texts(css(".folder q")) == ["New payslips"]

    tab.click("Finish HA-1")
    tab.click("Mark finished")
    expect folders(tab) == ["HA-4"]
    office.reopen("HA-1", "New address")
    expect becomes_true(15s, () => tab.texts(css(".folder q")) == ["New address"])
  })
}

test "a reopened file is an ordinary one to the officer who is dealt it next"
    with scenarios, test_tabs {
  play(() => {
    office = open_office()
    office.register(1, 1)
    finish_file(office.zoe, "HA-1")
    office.reopen("HA-1", "New payslips")
    office.zoe.send(Server.desk.step_aside("HA-1", "My employer signed them"))
    wait(121m)
    tab = office.ann.open_tab("/desk")
    expect tab.texts(css(".folder small")) == ["Dealt 2 hours ago"] and tab.count(css("q")) == 0
  })
}
