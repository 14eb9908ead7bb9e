// Reopening a finished file, through the real server.
import tasks
import test_tabs { css }
import server/scenarios { becomes_true, move_clock, wait }
import ./account { signed_in }
import ./desk
import ./files
import ./history
import ./main { Office, finish_file, listed, open_files, open_office, play, stats }
import ./officers
import ./people { id_of }

fn headlines(office: Office, key: Str) -> List<Text> {
  office.sara.send(Server.history.story(key)).chapters.map(it => it.happening.headline)
}

test "a file that was finished by mistake goes back to its officer, and uses no turn"
    with scenarios, test_tabs {
  play(() => {
    office = open_office()
    office.register(1, 4)
    finish_file(office.zoe, "HA-1")
    office.reopen("HA-1", "Finished by mistake")
    expect open_files(office.zoe) == ["HA-4", "HA-1"]
    expect stats(office.zoe.open_tab("/desk")) == ["2", "0", "2", "0"]
    expect ["Zoe", "Ann", "Bo"].map(it => office.figures(it)) == [(2, 0, 2), (1, 0, 1), (1, 0, 1)]
    expect office.mark() == 2
    office.register(5, 5)
    expect office.holders(5, 5) == "Ann"
  })
}

test "a file is reopened twice, and each finishing and reopening stays on the record"
    with scenarios, test_tabs {
  play(() => {
    office = open_office()
    office.register(1, 1)
    finish_file(office.zoe, "HA-1")
    wait(1h)
    office.reopen("HA-1", "New payslips")
    finish_file(office.zoe, "HA-1")
    wait(1h)
    office.reopen("HA-1", "New address")
    finish_file(office.zoe, "HA-1")
    expect office.counts() == [1, 0, 0]

    tab = office.sara.open_tab("/files/HA-1")
    steps = tab.texts(css(".headline"))
    expect steps == [
      "Registered by Cleo", "Dealt to Zoe", "Finished by Zoe", "Reopened by Sara Lindqvist",
      "Finished by Zoe", "Reopened by Sara Lindqvist", "Finished by Zoe",
    ]
    expect tab.texts(css(".reopened q")) == ["New payslips", "New address"]
    times = tab.texts(css(".reopened .when"))
    expect times[0].contains("10:00") and times[1].contains("11:00")

    tab.visit("/record")
    expect tab.texts(css(".headline"))[..7] == steps.reversed()
    expect tab.texts(css(".reopened q")) == ["New address", "New payslips"]
    expect tab.texts(css(".reopened .when")) == times.reversed()

    past = office.zoe.open_tab("/past")
    expect listed(past) == ["HA-1", "HA-1", "HA-1"]
    expect past.texts(css("td .badge")) == ["Finished", "Finished", "Finished"]
  })
}

test "an officer can step aside from a reopened file, which still avoids those who did before"
    with scenarios, test_tabs {
  play(() => {
    office = open_office()
    office.register(1, 3)
    office.zoe.send(Server.desk.step_aside("HA-1", "My aunt"))
    finish_file(office.ann, "HA-1")
    office.reopen("HA-1", "New payslips")
    expect open_files(office.ann) == ["HA-2", "HA-1"]
    office.ann.send(Server.desk.step_aside("HA-1", "My employer signed them"))
    expect open_files(office.bo) == ["HA-3", "HA-1"] and office.counts() == [0, 1, 2]
    expect not office.bo.open_tab("/desk").screen().contains("New payslips")
  })
}

test "a file that changed hands is reopened for the officer who finished it" with scenarios {
  play(() => {
    office = open_office()
    office.register(1, 3)
    office.mark_away(["Bo"])
    move_clock(168h)
    office.hand_over("Bo")
    office.make_available(["Bo"])
    finish_file(office.zoe, "HA-3")
    office.reopen("HA-3", "New payslips")
    expect open_files(office.zoe) == ["HA-1", "HA-3"]
    expect office.figures("Zoe") == (2, 0, 2) and office.figures("Bo") == (0, 2, 2)
  })
}

test "a handover takes a file that was reopened before the absence, along with the rest"
    with scenarios {
  play(() => {
    office = open_office()
    office.register(1, 4)
    finish_file(office.zoe, "HA-1")
    office.reopen("HA-1", "New payslips")
    office.mark_away(["Zoe"])
    move_clock(168h)
    expect open_files(office.zoe) == ["HA-4", "HA-1"] and office.figures("Zoe") == (2, 0, 2)
    office.hand_over("Zoe")
    expect office.holders(1, 4) == "Ann Ann Bo Bo" and office.figures("Zoe") == (0, 2, 2)
  })
}

test "reopening needs a finished file, a reason and a supervisor" with scenarios {
  play(() => {
    office = open_office()
    office.register(1, 2)
    finish_file(office.zoe, "HA-1")
    office.mark_away(["Zoe", "Ann", "Bo"])
    office.register(3, 3)
    record = office.sara.send(Server.history.recent(:everything, ""))
    refusals = [
      ("HA-2", "HA-2 is open, and only a finished file can be reopened."),
      ("HA-3", "HA-3 is waiting, and only a finished file can be reopened."),
      ("HA-9", "No file has that reference."),
    ]

    for (key, message) in refusals {
      expect office.reopen(key, "New payslips") fails e and e.message == message
    }

    for reason in ["", " ", "...", "a".repeat(501)] {
      body: Text = "\{\"key\":\"HA-1\",\"reason\":\"{reason}\"}"
      expect office.sara.post("/_calls/files/reopen", body).contains("Give a reason")
    }

    expect office.sara.post("/_calls/files/reopen", `{"key":"HA-1"}`).status() == 400
    for user in [copy office.cleo, copy office.zoe, copy office.ann] {
      expect user.send(Server.files.reopen("HA-1", "Mine")) fails e and e.kind is :forbidden
    }

    expect office.sara.send(Server.history.recent(:everything, "")) == record
    expect open_files(office.zoe).is_empty()

    office.make_available(["Zoe"])
    office.reopen("HA-1", "New payslips")
    expect office.reopen("HA-1", "New address") fails again
      and again.message == "HA-1 is open, and only a finished file can be reopened."
    expect headlines(office, "HA-1")[2..] == ["Finished by Zoe", "Reopened by Sara Lindqvist"]
  })
}

test "the clerk sees only that a reopened file is with an officer again" with scenarios, test_tabs {
  play(() => {
    office = open_office()
    office.register(1, 2)
    (clerks, anns) = (office.cleo.open_tab("/register"), office.ann.open_tab("/desk"))
    screens = (clerks.screen(), anns.screen())
    finish_file(office.zoe, "HA-1")
    expect becomes_true(15s, () => stats(clerks) == ["2", "1", "1", "0"])

    office.reopen("HA-1", "Income was misread")
    expect becomes_true(15s, () => stats(clerks) == ["2", "2", "0", "0"])
    expect clerks.texts(css("td .badge")) == ["With an officer", "With an officer"]
    expect (clerks.screen(), anns.screen()) == screens
    expect office.zoe.open_tab("/desk").texts(css("q")) == ["Income was misread"]
    expect office.sara.open_tab("/files/HA-1").texts(css("q")) == ["Income was misread"]
  })
}

// ## While its officer is away

const zoe_is_away =
  "Zoe, who finished it, is away. It can be reopened once they're back or retired."

test "a file isn't reopened while its officer is away, however long, and is once they're back"
    with scenarios {
  play(() => {
    office = open_office()
    office.register(1, 6)
    for key in ["HA-1", "HA-4"] { finish_file(office.zoe, key) }
    office.mark_away(["Zoe"])
    for time in [0h, 144h, 24h] {
      move_clock(time)
      expect office.reopen("HA-4", "New payslips") fails e and e.message == zoe_is_away
    }

    expect office.hand_over("Zoe") fails e and e.message == "Zoe has no open files."
    expect headlines(office, "HA-4")[2..] == ["Finished by Zoe"]
    expect ["Zoe", "Ann", "Bo"].all(it => office.figures(it) == (2, 0, 2))

    office.make_available(["Zoe"])
    office.reopen("HA-4", "New payslips")
    expect open_files(office.zoe) == ["HA-4"]
    expect ["Zoe", "Ann", "Bo"].all(it => office.figures(it) == (2, 0, 2))
  })
}

test "a file isn't reopened for an officer whose account is disabled, until they're retired"
    with scenarios {
  play(() => {
    office = open_office()
    office.register(1, 3)
    finish_file(office.zoe, "HA-1")
    office.set_disabled("Zoe", true)
    expect office.reopen("HA-1", "New payslips") fails e and e.message == zoe_is_away

    office.retire("Zoe")
    office.reopen("HA-1", "New payslips")
    expect office.holders(1, 3) == "Ann Ann Bo" and office.counts() == [2, 1]
    office.set_disabled("Zoe", false)
    expect signed_in("Zoe").send(Server.desk.mine()).count == 0
  })
}

test "a reopening races with marking the file's officer away, and never comes second"
    with scenarios {
  set_time_limit(2m)
  play(() => {
    office = open_office()
    office.register(1, 1)
    finish_file(office.zoe, "HA-1")
    requests = [
      office.sara.new_call(Server.files.reopen("HA-1", "New payslips")),
      office.sara.new_call(Server.officers.mark_away(id_of(office.sara, "Zoe"), "On leave")),
    ]

    simulate(only: [], () => {
      statuses = tasks.map_index(requests.size, i => requests[i].send().status())
      expect statuses is [200 | 400, 200]
      record = office.sara.send(Server.history.recent(:everything, ""))
      expect record.lines[..2].map(it => it.happening.headline) == [
        "Sara Lindqvist marked Zoe away",
        if statuses[0] == 200 { "Reopened by Sara Lindqvist" } else { "Finished by Zoe" },
      ]
    })
  })
}

// ## After its officer has retired

test "a retired officer's file is dealt in turn when it's reopened, and their others stay"
    with scenarios, test_tabs {
  play(() => {
    office = open_office()
    office.register(1, 5)
    for key in ["HA-1", "HA-4"] { finish_file(office.zoe, key) }
    office.retire("Zoe")
    office.reopen("HA-1", "New payslips")
    expect headlines(office, "HA-1")[2..] == [
      "Finished by Zoe",
      "Reopened by Sara Lindqvist",
      "Taken back, since Zoe had retired",
      "Dealt to Bo",
    ]

    expect office.holders(1, 5) == "Bo Ann Bo Zoe Ann" and office.counts() == [2, 2]
    expect stats(office.zoe.open_tab("/desk")) == ["0", "1", "1", "0"]
    expect office.zoe.open_tab("/past").texts(css("td .badge"))
      == ["Taken back", "Finished", "Finished"]
    expect not office.bo.open_tab("/desk").screen().contains("New payslips")
  })
}

test "a retired officer's reopened file waits, and doesn't return to someone who stepped aside"
    with scenarios {
  play(() => {
    office = open_office()
    office.register(1, 1)
    office.zoe.send(Server.desk.step_aside("HA-1", "My aunt"))
    finish_file(office.ann, "HA-1")
    office.retire("Ann")
    office.mark_away(["Bo"])
    office.reopen("HA-1", "New payslips")
    expect office.holders(1, 1) == "nobody" and headlines(office, "HA-1").last() == "Left waiting"
    office.make_available(["Bo"])
    expect open_files(office.bo) == ["HA-1"]
  })
}

test "a file that's reopened just before its officer is retired is taken back by the retiring"
    with scenarios {
  play(() => {
    office = open_office()
    office.register(1, 1)
    finish_file(office.zoe, "HA-1")
    office.reopen("HA-1", "New payslips")
    office.retire("Zoe")
    expect headlines(office, "HA-1")[3..] == [
      "Reopened by Sara Lindqvist",
      "Taken back when Sara Lindqvist retired Zoe",
      "Dealt to Ann",
    ]
  })
}

test "a reopening races with another, and with retiring the file's officer" with scenarios {
  set_time_limit(2m)
  play(() => {
    office = open_office()
    office.register(1, 1)
    finish_file(office.zoe, "HA-1")
    requests = [
      office.sara.new_call(Server.files.reopen("HA-1", "New payslips")),
      office.sara.new_call(Server.files.reopen("HA-1", "New address")),
      office.sara.new_call(Server.officers.retire(id_of(office.sara, "Zoe"), "Left the office")),
    ]

    simulate(only: [], () => {
      statuses = tasks.map_index(requests.size, i => requests[i].send().status())
      expect statuses is [200, 400, 200] | [400, 200, 200]
      story = office.sara.send(Server.history.story("HA-1"))
      expect story.chapters.filter_map(it => it.happening.reason)
        == [if statuses[0] == 200 { "New payslips" } else { "New address" }]
      expect open_files(office.ann) == ["HA-1"] and office.counts() == [1, 0]
    })
  })
}

// ## Through the page

test "a finished file's page offers to reopen it, and asks why" with scenarios, test_tabs {
  play(() => {
    office = open_office()
    office.register(1, 2)
    tab = office.sara.open_tab("/files/HA-1")
    expect not tab.is_visible("Reopen")
    finish_file(office.zoe, "HA-1")
    expect becomes_true(15s, () => tab.is_visible("Reopen"))

    tab.click("Reopen")
    expect tab.has_text(css("dialog p"), "It goes back to Zoe, who finished it. It's already in")
    tab.type("Reason", "...")
    tab.click("Reopen file")
    expect tab.is_visible("Give a reason, in words.") and open_files(office.zoe).is_empty()

    tab.type("Reason", "Income was misread")
    tab.set_network(each(:ok, :lost_request(1), :lost_reply(1), :repeat(5s)))
    tab.click("Reopen file")
    wait(45s)
    expect tab.count(css("dialog")) == 0 and not tab.is_visible("Reopen")
    expect tab.texts(css(".whereabouts .badge")) == ["With an officer"]
    expect tab.texts(css("q")) == ["Income was misread"]
  })
}

test "a file's page says that its officer is away, and a dialog from before that is refused"
    with scenarios, test_tabs {
  play(() => {
    office = open_office()
    office.register(1, 4)
    finish_file(office.zoe, "HA-4")
    tab = office.sara.open_tab("/files/HA-4")
    expect tab.count(css("main > .alert")) == 0
    tab.click("Reopen")
    tab.type("Reason", "New payslips")
    office.mark_away(["Zoe"])
    expect becomes_true(15s, () => tab.has_text(css("dialog h2 + p"), zoe_is_away))
    tab.click("Reopen file")
    expect tab.has_text(css("dialog [role=alert]"), zoe_is_away)
    expect headlines(office, "HA-4")[2..] == ["Finished by Zoe"]

    tab.click("Cancel")
    expect tab.texts(css("main > .alert")) == [zoe_is_away] and not tab.is_visible("Reopen")
    expect office.sara.open_tab("/files/HA-1").count(css("main > .alert")) == 0
  })
}

test "Reopen is offered again once the officer is back or retired, and says where the file goes"
    with scenarios, test_tabs {
  play(() => {
    office = open_office()
    office.register(1, 1)
    finish_file(office.zoe, "HA-1")
    office.mark_away(["Zoe"])
    tab = office.sara.open_tab("/files/HA-1")
    is_back = each(true, false)
    if is_back { office.make_available(["Zoe"]) } else { office.retire("Zoe") }
    expect becomes_true(15s, () => tab.is_visible("Reopen")) and not tab.is_visible(zoe_is_away)
    tab.click("Reopen")
    expect tab.has_text(
      css("dialog p"),
      if is_back { "It goes back to Zoe" } else { "Zoe, who finished it, has retired" },
    )
  })
}

test "a supervisor is told if the file was reopened while they were typing"
    with scenarios, test_tabs {
  play(() => {
    office = open_office()
    office.register(1, 1)
    finish_file(office.zoe, "HA-1")
    tab = office.sara.open_tab("/files/HA-1")
    tab.click("Reopen")
    tab.type("Reason", "New address")
    office.reopen("HA-1", "New payslips")
    expect becomes_true(15s, () => tab.is_visible("It has already been reopened."))
    tab.click("Reopen file")
    expect tab.is_visible("HA-1 is open, and only a finished file can be reopened.")
    expect tab.texts(css("q")) == ["New payslips"]
  })
}
