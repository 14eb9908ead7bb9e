// The supervisor's screen of the turn, through the page.
import test_tabs { BrowserTab, css }
import server/scenarios { becomes_true, wait }
import ./account { signed_in }
import ./desk
import ./main { finish_file, open_office, play, stats }
import ./people { invited }

fn upcoming(tab: BrowserTab) -> Text { tab.texts(css(".upcoming .name")).join(" ") }

test "the turn shows each count, who is behind and who comes next" with scenarios, test_tabs {
  play(() => {
    office = open_office()
    office.register(1, 6)
    office.mark_away(["Bo"])
    office.register(7, 10)
    finish_file(office.zoe, "HA-1")
    office.ann.send(Server.desk.step_aside("HA-2", "My aunt"))

    tab = office.sara.open_tab("/")
    expect stats(tab) == ["10", "9", "1", "0"]
    expect tab.texts(css(".who strong")) == ["Zoe", "Ann", "Bo"]
    expect tab.texts(css(".tally strong")) == ["5", "3", "2"]
    expect tab.texts(css(".still-open")) == ["4", "3", "2"]
    expect tab.texts(css(".times-aside")) == ["0", "1", "0"]
    expect tab.texts(css(".total small")) == ["2 behind", "+3 on return"]
    expect tab.has_text(css("tr:has([aria-label='Retire Ann']) .total"), "2 behind")
    expect tab.attribute(css("tr:has([aria-label='Retire Zoe']) .bar .done"), "style")
      == "width: 20%;"
    expect tab.attribute(css("tr:has([aria-label='Retire Ann']) .bar .open"), "style")
      == "width: 60%;"
    expect tab.texts(css(".roster .status")) == ["Available", "Available", "Away since Mar 1, 2027"]
    expect upcoming(tab) == "Ann Ann Zoe Ann Zoe Ann Zoe Ann"

    tab.hover(css("tr:has([aria-label='Retire Zoe']) .bar"))
    wait(1s)
    expect tab.is_visible("1 finished, 4 open")

    tab.click("Make Bo available")
    tab.click("Make available")
    expect upcoming(tab) == "Ann Ann Zoe Ann Bo Zoe Ann Bo"
  })
}

test "a supervisor sees each credit before giving it, and then the mark and the totals"
    with scenarios, test_tabs {
  play(() => {
    office = open_office()
    _ = invited("Di")
    office.register(1, 6)
    office.mark_away(["Bo"])
    office.bo.send(Server.desk.step_aside("HA-3", "My neighbor"))
    office.register(7, 11)
    office.mark_away(["Ann"])
    tab = office.sara.open_tab("/turn")
    expect tab.texts(css(".the-mark strong")) == ["5"]
    expect tab.texts(css(".total small")) == ["+3 on return", "1 behind", "+5 on return"]
    tab.click("Make Bo available")
    expect tab.texts(css(".returning label")) == ["Ann", "Bo", "Di"]
    expect tab.texts(css(".returning .muted")) == ["No credit due", "Credit +3", "Credit +5"]

    // The figures follow what the clerk does meanwhile.
    office.register(12, 12)
    expect becomes_true(
      15s,
      () => tab.texts(css(".returning .muted")) == ["Credit +1", "Credit +4", "Credit +6"],
    )
    expect office.figures("Bo") == (1, 0, 1)

    tab.click("Make available")
    expect tab.texts(css(".the-mark strong")) == ["6"]
    expect tab.texts(css(".tally strong")) == ["6", "5", "1", "0"]
    expect tab.texts(css(".credit")) == ["0", "0", "4", "0"]
    expect tab.texts(css(".total strong")) == ["6", "5", "5", "0"]
    expect stats(office.bo.open_tab("/desk")) == ["1", "0", "1", "4"]
  })
}

test "a supervisor marks one officer away and retires another, with reasons"
    with scenarios, test_tabs {
  play(() => {
    office = open_office()
    office.register(1, 3)
    tab = office.sara.open_tab("/turn")
    tab.click("Mark Ann away")
    tab.type("Reason", "Training")
    tab.click("Mark away")
    tab.click("Retire Zoe")
    tab.type("Reason", "Left the office")
    tab.click("Retire")
    expect tab.texts(css(".who strong")) == ["Ann", "Bo"] and tab.is_visible("Training")
    expect tab.texts(css(".tally strong")) == ["1", "2"]
  })
}

test "a supervisor sees the waiting files, and brings back two officers to share them"
    with scenarios, test_tabs {
  play(() => {
    office = open_office()
    office.mark_away(["Zoe", "Ann", "Bo"])
    office.register(1, 11)
    tab = office.sara.open_tab("/turn")
    expect tab.is_visible("11 files are waiting")
      and tab.has_text(css(".waiting"), "Nobody is available.")
    expect tab.texts(css(".waiting a")).join(" ")
      == "HA-1 HA-2 HA-3 HA-4 HA-5 HA-6 HA-7 HA-8 and 3 more"

    tab.click("Make Bo available")
    tab.click("Zoe")
    tab.click("Make available")
    expect tab.texts(css(".tally strong")) == ["6", "0", "5"] and tab.count(css(".waiting")) == 0
  })
}

test "the turn says since when someone is away, and why a file that was passed on waits"
    with scenarios, test_tabs {
  play(() => {
    office = open_office()
    office.register(1, 1)
    wait(48h)
    office.mark_away(["Ann", "Bo"])
    office.zoe.send(Server.desk.step_aside("HA-1", "My aunt"))
    tab = office.sara.open_tab("/turn")
    expect tab.texts(css(".roster .status"))[1] == "Away since Mar 3, 2027"
    expect tab.is_visible("1 file is waiting")
    expect tab.has_text(css(".waiting"), "Everyone who is available has stepped aside.")
  })
}

test "a supervisor sees from when files can be handed over, and how many will be"
    with scenarios, test_tabs {
  play(() => {
    office = open_office()
    office.register(1, 12)
    for key in ["HA-2", "HA-5", "HA-8", "HA-11"] { finish_file(office.ann, key) }
    finish_file(office.bo, "HA-3")
    office.mark_away(["Ann", "Bo"])
    scenarios.move_clock(167h + 59m)
    tab = office.sara.open_tab("/turn")
    [allowed] = tab.texts(css(".handover")) else panic("only Bo is away with open files")
    expect allowed.starts_with("Handover allowed from Mar 8, 2027") and allowed.contains("9:00")
    expect not tab.is_visible("Hand over Bo's files")

    expect becomes_true(70s, () => tab.is_visible("Hand over Bo's files"))
    wait(1s)
    tab.click("Hand over Bo's files")
    expect tab.texts(css("dialog strong")) == ["3 open files"]
    finish_file(office.bo, "HA-6")
    expect becomes_true(15s, () => tab.texts(css("dialog strong")) == ["2 open files"])

    tab.type("Reason", "In hospital")
    tab.click("Hand over")
    expect tab.count(css("dialog")) == 0 and tab.count(css(".handover")) == 0
    expect tab.texts(css(".tally strong")) == ["6", "4", "2"]
    expect tab.texts(css(".credit")) == ["0", "0", "2"]

    // It's still the same absence, with its own reason.
    expect tab.texts(css(".roster .status"))[2] == "Away since Mar 1, 2027"
    expect tab.texts(css(".roster .reason")) == ["On leave", "On leave"]
  })
}

test "a new office's supervisor is shown where to start" with scenarios, test_tabs {
  play(() => {
    tab = signed_in("admin").open_tab("/")
    tab.click("Invite the first")
    expect tab.address() == "/people"
  })
}
