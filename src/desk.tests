// An officer's screens, through the page.
import tasks
import test_tabs { BrowserTab, css }
import server/scenarios { becomes_true, move_clock, wait }
import ./history
import ./main { Office, finish_file, listed, open_files, open_office, play, stats }
import ./people { invited }

fn folders(tab: BrowserTab) -> List<Text> { tab.texts(css(".folder h2")) }

test "an officer sees files arrive, finishes one and steps aside from another"
    with scenarios, test_tabs {
  play(() => {
    office = open_office()
    tab = office.ann.open_tab("/")
    expect tab.is_visible("You have no open files.") and tab.is_visible("Available for new files")
    office.register(1, 12)
    expect becomes_true(15s, () => folders(tab) == ["HA-2", "HA-5", "HA-8", "HA-11"])

    tab.click("Finish HA-5")
    expect tab.is_visible("It stays in your count, and only a supervisor can reopen it.")
    tab.click("Mark finished")
    expect folders(tab) == ["HA-2", "HA-8", "HA-11"] and stats(tab) == ["3", "1", "4", "0"]

    tab.click("Step aside from HA-8")
    tab.click("Step aside")
    expect tab.is_visible("Give a reason, in up to 500 characters.")
    tab.type("Reason", "My cousin")
    tab.click("Step aside")
    expect folders(tab) == ["HA-2", "HA-11"] and stats(tab) == ["2", "1", "3", "0"]
    expect tab.is_visible("You've stepped aside from HA-8.") and tab.count(css("dialog")) == 0
  })
}

test "an officer with many files finds one by its reference" with scenarios, test_tabs {
  play(() => {
    office = open_office()
    office.register(1, 27)
    tab = office.zoe.open_tab("/desk")
    tab.type("Find a file", "ha 0025")
    expect folders(tab) == ["HA-25"] and stats(tab) == ["9", "0", "9", "0"]
    tab.type("Find a file", "HA-26")
    expect tab.is_visible("None of your open files has that reference.")
  })
}

test "a file's age is counted from when this officer was dealt it" with scenarios, test_tabs {
  play(() => {
    office = open_office()
    office.register(1, 3)
    wait(5h)
    office.zoe.send(Server.desk.step_aside("HA-1", "My cousin"))
    wait(121m)
    tab = office.ann.open_tab("/desk")
    expect folders(tab) == ["HA-2", "HA-1"]
    expect tab.texts(css(".folder time")) == ["7 hours ago", "2 hours ago"]
    expect office.zoe.open_tab("/past").has_text(css("td .when"), "2:00")
  })
}

test "an officer is told that they're away, and why" with scenarios, test_tabs {
  play(() => {
    office = open_office()
    office.mark_away(["Ann"])
    tab = office.ann.open_tab("/desk")
    expect tab.has_text(css(".alert"), "You're marked away") and tab.texts(css("q")) == ["On leave"]
    expect not tab.is_visible("Available for new files")
    expect invited("Di").0.open_tab("/desk").has_text(css(".alert"), "once a supervisor makes you")
  })
}

test "stepping aside is refused if the file was finished on another device meanwhile"
    with scenarios, test_tabs {
  play(() => {
    office = open_office()
    office.register(1, 1)
    tab = office.zoe.open_tab("/desk")
    tab.click("Step aside from HA-1")
    tab.type("Reason", "My cousin")
    finish_file(office.zoe, "HA-1")
    tab.click("Step aside")
    expect tab.is_visible("You've already finished HA-1.") and office.counts() == [1, 0, 0]
  })
}

test "stepping aside counts once, whatever the network does" with scenarios, test_tabs {
  play(() => {
    office = open_office()
    office.register(1, 4)
    tab = office.zoe.open_tab("/desk")
    tab.click("Step aside from HA-1")
    tab.type("Reason", "My cousin")
    tab.set_network(each(:lost_request(1), :lost_reply(1), :repeat(5s)))
    tab.click("Step aside")
    wait(45s)
    expect office.counts() == [1, 2, 1] and tab.count(css("dialog")) == 0
  })
}

test "an officer's past files are just theirs, newest first, with their own reasons"
    with scenarios, test_tabs {
  play(() => {
    office = open_office()
    tab = office.zoe.open_tab("/past")
    expect tab.is_visible("No file has left your desk yet.")
    office.register(1, 7)
    finish_file(office.zoe, "HA-4")
    office.zoe.send(Server.desk.step_aside("HA-1", "My cousin"))
    office.ann.send(Server.desk.step_aside("HA-1", "My tenant"))
    office.retire("Zoe", reason: "Moved to planning")
    tab.reload()
    expect listed(tab) == ["HA-7", "HA-1", "HA-4"]
    expect tab.texts(css("td .badge")) == ["Taken back", "Stepped aside", "Finished"]
    expect tab.texts(css("td.wrap")) == ["", "My cousin", ""]

    tab.visit(each("/past?filter=outcome:finished", "/past?search=4"))
    expect listed(tab) == ["HA-4"]
  })
}

test "past files can be sorted oldest first, and searched and filtered together"
    with scenarios, test_tabs {
  play(() => {
    office = open_office()
    office.register(1, 7)
    finish_file(office.zoe, "HA-4")
    office.zoe.send(Server.desk.step_aside("HA-1", "My cousin"))
    finish_file(office.zoe, "HA-7")
    office.reopen("HA-4", "New payslips")
    finish_file(office.zoe, "HA-4")
    expect office.zoe.send(Server.desk.mine()).count == 2

    tab = office.zoe.open_tab("/past")
    tab.click("When")
    expect listed(tab) == ["HA-4", "HA-1", "HA-7", "HA-4"]
    expect tab.texts(css("td .badge")) == ["Finished", "Stepped aside", "Finished", "Finished"]

    tab.type("Search", "4")
    wait(1s)
    tab.click("Filter by Outcome")
    tab.click("Finished")
    expect listed(tab) == ["HA-4", "HA-4"] and tab.is_checked("Finished")
  })
}

test "an officer sees a file that was handed over, with the reason, each time that it left them"
    with scenarios, test_tabs {
  play(() => {
    office = open_office()
    office.register(1, 1)
    office.mark_away(["Zoe", "Ann", "Bo"])
    move_clock(168h)
    office.hand_over("Zoe")
    tab = office.zoe.open_tab("/desk")
    expect stats(tab) == ["0", "0", "0", "1"] and tab.texts(css("q")) == ["On leave"]

    office.make_available(["Zoe"])
    finish_file(office.zoe, "HA-1")
    tab.visit("/past")
    expect listed(tab) == ["HA-1", "HA-1"]
    expect tab.texts(css("td .badge")) == ["Finished", "Handed over"]
    expect tab.texts(css("td.wrap")) == ["", "Long sick leave"]

    tab.visit("/past?filter=outcome:handed_over")
    expect tab.texts(css("td .badge")) == ["Handed over"]
  })
}

test "a reopened file is marked on its officer's desk, with the latest time and reason"
    with scenarios, test_tabs {
  play(() => {
    office = open_office()
    office.register(1, 4)
    finish_file(office.zoe, "HA-1")
    wait(5h)
    office.reopen("HA-1", "New payslips")
    wait(121m)
    tab = office.zoe.open_tab("/desk")
    expect folders(tab) == ["HA-4", "HA-1"]
    expect tab.texts(css(".folder small")) == ["Dealt 7 hours ago", "Reopened 2 hours ago"]
    expect tab.texts(css(".folder q")) == ["New payslips"]

    tab.click("Finish HA-1")
    tab.click("Mark finished")
    expect folders(tab) == ["HA-4"]
    office.reopen("HA-1", "New address")
    expect becomes_true(15s, () => tab.texts(css(".folder q")) == ["New address"])
  })
}

test "a reopened file is an ordinary one to the officer who is dealt it next"
    with scenarios, test_tabs {
  play(() => {
    office = open_office()
    office.register(1, 1)
    finish_file(office.zoe, "HA-1")
    office.reopen("HA-1", "New payslips")
    office.zoe.send(Server.desk.step_aside("HA-1", "My employer signed them"))
    wait(121m)
    tab = office.ann.open_tab("/desk")
    expect tab.texts(css(".folder small")) == ["Dealt 2 hours ago"] and tab.count(css("q")) == 0
  })
}

// ## A screen that's behind

const was_reopened = "HA-1 has been reopened. Look at it again before you finish it."

fn press_finish(tab: BrowserTab) {
  tab.click("Finish HA-1")
  tab.click("Mark finished")
}

fn times(office: Office, kind: history.Kind) -> Int {
  office.sara.send(Server.history.story("HA-1")).chapters.count(it => it.happening.kind == kind)
}

test "Finish on a tablet that missed a reopening is refused, and the tablet then shows it"
    with scenarios, test_tabs {
  play(() => {
    office = open_office()
    office.register(1, 1)
    tablet = office.zoe.open_tab("/desk")
    reasons: List<Reason> = ["New payslips", "New address"]
    for earlier, reason in reasons {
      tablet.set_network(:offline)
      finish_file(office.zoe, "HA-1")
      office.reopen("HA-1", reason)
      expect tablet.texts(css(".folder q")) == reasons[..earlier].map(it => Text(it))
      press_finish(tablet)
      wait(2s)
      tablet.set_network(:ok)
      wait(15s)
      expect times(office, :finished) == earlier + 1
      expect tablet.is_visible(was_reopened) and tablet.texts(css(".folder q")) == [Text(reason)]
    }

    press_finish(tablet)
    expect folders(tablet).is_empty() and tablet.is_visible("HA-1 is finished.")
    expect times(office, :finished) == 3 and times(office, :reopened) == 2
  })
}

test "a Finish that doesn't say what its screen showed can't close a reopening" with scenarios {
  play(() => {
    office = open_office()
    office.register(1, 1)
    expect office.zoe.post("/_calls/desk/finish", `{"key":"HA-1"}`).status() == 200
    office.reopen("HA-1", "New payslips")
    expect office.zoe.post("/_calls/desk/finish", `{"key":"HA-1"}`).contains(was_reopened)
  })
}

test "Finish is refused if the file is reopened while the question is open, or the call on its way"
    with scenarios, test_tabs {
  play(() => {
    office = open_office()
    office.register(1, 1)
    tablet = office.zoe.open_tab("/desk")
    is_sent = each(false, true)
    tablet.click("Finish HA-1")
    tablet.set_network(if is_sent { :late_request(10s) } else { :offline })
    if is_sent { tablet.click("Mark finished") }
    take_detour(office, :reopened, turn: 1)
    if not is_sent {
      tablet.set_network(:ok)
      expect becomes_true(15s, () => tablet.texts(css(".folder q")) == ["New payslips"])
      tablet.click("Mark finished")
    }

    wait(15s)
    expect open_files(office.zoe) == ["HA-1"] and tablet.is_visible(was_reopened)
  })
}

test "stepping aside goes through from a screen that missed a reopening" with scenarios, test_tabs {
  play(() => {
    office = open_office()
    office.register(1, 1)
    tablet = office.zoe.open_tab("/desk")
    tablet.set_network(:offline)
    take_detour(office, :reopened, turn: 1)
    tablet.click("Step aside from HA-1")
    tablet.type("Reason", "My cousin")
    tablet.click("Step aside")
    tablet.set_network(:ok)
    expect becomes_true(15s, () => open_files(office.ann) == ["HA-1"])
  })
}

// Things that can happen to Zoe's open HA-1 or beside it, each of which leaves it open with her.
type Detour = nothing | other_file_reopened | handed_back | reopened | reopened_for_another

// `turn` tells this detour from the test's others. Every reopening has the same reason.
fn take_detour(office: Office, detour: Detour, turn: Int) {
  match detour {
    :nothing => {}
    :other_file_reopened => {
      office.register(turn + 1, turn + 1)
      finish_file(office.zoe, "HA-{turn + 1}")
      office.reopen("HA-{turn + 1}", "New payslips")
    }
    :handed_back => {
      hand_over_zoes_files(office)
      office.make_available(["Zoe"])
    }
    :reopened => {
      finish_file(office.zoe, "HA-1")
      office.reopen("HA-1", "New payslips")
    }
    :reopened_for_another => {
      name: Text = "Di{turn}"
      (di, _) = invited(name)
      hand_over_zoes_files(office)
      office.make_available([name])
      finish_file(di, "HA-1")
      office.retire(name)
      office.reopen("HA-1", "New payslips")
      office.make_available(["Zoe"])
    }
  }
}

fn hand_over_zoes_files(office: Office) {
  office.mark_away(["Zoe"])
  move_clock(168h)
  office.hand_over("Zoe")
}

test "Finish goes through exactly when the file hasn't been reopened since the screen showed it" (
  before: Detour,
  meanwhile: (Detour, Detour),
  is_clock_set_back: Bool,
) with scenarios, test_tabs {
  set_time_limit(3m)
  play(() => {
    office = open_office()
    office.mark_away(["Ann", "Bo"])
    office.register(1, 1)
    take_detour(office, before, turn: 1)
    tablet = office.zoe.open_tab("/desk")
    tablet.set_network(:offline)
    if is_clock_set_back { move_clock(-1h) }
    take_detour(office, meanwhile.0, turn: 2)
    take_detour(office, meanwhile.1, turn: 3)
    press_finish(tablet)
    tablet.set_network(:ok)
    wait(15s)

    has_missed = [meanwhile.0, meanwhile.1].any(it => it is :reopened | :reopened_for_another)
    expect open_files(office.zoe).has("HA-1") == has_missed
    if has_missed {
      expect tablet.is_visible(was_reopened)
      press_finish(tablet)
      expect not open_files(office.zoe).has("HA-1")
    }
  })
}
