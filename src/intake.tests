// The clerk's screen, through the page.
import test_tabs { BrowserTab, css }
import server/scenarios { wait }
import ./main { finish_file, listed, open_office, play, stats }

fn register_by_form(tab: BrowserTab, typed: Str) {
  tab.type("Reference numbers", typed)
  tab.click("Register")
  tab.click("Register and deal")
}

test "a clerk checks the references, registers them and sees them listed"
    with scenarios, test_tabs {
  play(() => {
    tab = open_office().cleo.open_tab("/")
    expect tab.address() == "/register" and tab.is_visible("No files have been registered yet.")
    tab.type("Reference numbers", "ha-10\nha-9")
    tab.click("Register")
    expect tab.has_text(css("dialog"), "Check HA-9 and HA-10 against the paper.")
    tab.click("Cancel")
    expect listed(tab).is_empty() and tab.value("Reference numbers") == "ha-10\nha-9"

    register_by_form(tab, "ha-10\nha-9")
    expect tab.is_visible("Registered 2 files.") and tab.value("Reference numbers") == ""
    expect listed(tab) == ["HA-10", "HA-9"]
  })
}

test "a clerk's mistake is explained, and what they typed stays" with scenarios, test_tabs {
  play(() => {
    office = open_office()
    office.register(1, 1)
    tab = office.cleo.open_tab("/register")
    tab.type("Reference numbers", "Mrs Smith")
    tab.click("Register")
    expect tab.has_text(css("form"), "“Mrs Smith” isn't a reference number.")
    register_by_form(tab, "HA-2\nHA 001")
    expect tab.is_visible("HA-1 is already registered.")
    expect tab.value("Reference numbers") == "HA-2\nHA 001"
  })
}

test "a file is registered once, whatever the network does" with scenarios, test_tabs {
  play(() => {
    office = open_office()
    tab = office.cleo.open_tab("/register")
    tab.set_network(each(:lost_request(1), :lost_reply(1), :repeat(5s)))
    register_by_form(tab, "HA-1")
    wait(45s)
    expect office.counts() == [1, 0, 0] and tab.value("Reference numbers") == ""
  })
}

test "the clerk's totals and table follow each file" with scenarios, test_tabs {
  play(() => {
    office = open_office()
    office.register(9, 11)
    wait(24h)
    finish_file(office.zoe, "HA-9")
    office.mark_away(["Zoe", "Ann", "Bo"])
    office.register(1, 3)
    tab = office.cleo.open_tab("/register")
    expect stats(tab) == ["6", "2", "1", "3"]
    expect listed(tab) == ["HA-3", "HA-2", "HA-1", "HA-11", "HA-10", "HA-9"]
    expect tab.texts(css("td .badge"))[2..]
      == ["Waiting", "With an officer", "With an officer", "Finished"]

    days = tab.texts(css("td .when")).map(it => Text(it.cut(',').0))
    expect days == ["Mar 2", "Mar 2", "Mar 2", "Mar 1", "Mar 1", "Mar 1"]

    tab.visit("/register?sort=reference")
    expect listed(tab) == ["HA-1", "HA-2", "HA-3", "HA-9", "HA-10", "HA-11"]
    tab.visit("/register?filter=status:open")
    expect listed(tab) == ["HA-11", "HA-10"]
    tab.visit("/register?search=ha 009")
    expect listed(tab) == ["HA-9"]
  })
}
