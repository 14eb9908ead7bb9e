import tasks
import test_tabs { BrowserTab, css }
import server/scenarios { kill, start, wait }
import ./main { finish_file, listed, open_files, open_office, play, stats }
import ./people { invited }

test "files go round in the fixed order" with scenarios {
  play(() => {
    office = open_office()
    office.register(1, 1)
    expect office.counts() == [1, 0, 0]
    office.register(2, 5)
    expect office.counts() == [2, 2, 1]
  })
}

test "an officer who is away is passed over, and doesn't catch up afterward" with scenarios {
  play(() => {
    office = open_office()
    office.mark_away(["Ann"])
    office.register(1, 6)
    expect office.counts() == [3, 0, 3]
    office.make_available(["Ann"])
    office.register(7, 10)
    expect office.counts() == [5, 1, 4]
  })
}

test "files wait while everyone is away, and are shared by those who come back" with scenarios {
  play(() => {
    office = open_office()
    office.mark_away(["Zoe", "Ann", "Bo"])
    office.register(1, 3)
    expect office.counts() == [0, 0, 0]
    office.make_available(["Bo", "Ann"])
    expect office.counts() == [0, 2, 1]
  })
}

test "a batch is dealt and listed with its letters in alphabetical order"
    with scenarios, test_tabs {
  play(() => {
    office = open_office()
    office.cleo.send(Server.intake.register("T-1\nHA-1\nEMG-1"))
    expect open_files(office.zoe) == ["EMG-1"] and open_files(office.bo) == ["T-1"]
    expect listed(office.cleo.open_tab("/register?sort=reference")) == ["EMG-1", "HA-1", "T-1"]
  })
}

test "a batch with a file that's already registered is refused whole" with scenarios {
  play(() => {
    office = open_office()
    office.register(7, 7)
    expect office.cleo.send(Server.intake.register("HA-1\nha/007")) fails e
      and e.message == "HA-7 is already registered."
    expect office.counts() == [1, 0, 0]
  })
}

test "a file isn't dealt afresh under a spelling with more separators or fewer" with scenarios {
  (first, second) =
    each(("HA-2027/0012", "HA20270012"), ("HA20270012", "HA-2027/0012"), ("H-A-12", "HA-12"))

  play(() => {
    office = open_office()
    office.cleo.send(Server.intake.register(first))
    expect office.cleo.send(Server.intake.register(second)) fails e
      and e.message == "{first} is already registered."

    office.cleo.send(Server.intake.register("HA-2027/0120\nHA-102"))
    expect office.counts() == [1, 1, 1]
  })
}

test "only a clerk can register a file, or learn that one is registered" with scenarios {
  play(() => {
    office = open_office()
    office.register(1, 1)
    for user in [copy office.zoe, copy office.sara] {
      expect user.send(Server.intake.register(each("HA-1", "HA-2"))) fails e
        and e.message == "Only a clerk can register files."
    }
  })
}

test "two clerks race to register the same files, and each is dealt once" with scenarios {
  play(() => {
    office = open_office()
    clerks = [copy office.cleo, invited("Carl", :clerk).0]
    simulate(only: [], () => {
      replies =
        tasks.map_index(8, i => clerks[i % 2].post_call(Server.intake.register("HA-{i / 2}")))
      expect replies.count(reply => reply.status() == 200) == 4
      expect office.counts() == [2, 1, 1]
    })
  })
}

test "a batch is dealt once, even if the server crashes or its disk fails" with scenarios {
  play(() => {
    office = open_office()
    same_call = office.cleo.with_header("idempotency-key", "first-batch")
    _ = simulate(() => same_call.post_call(Server.intake.register("HA-1\nHA-2")))
    same_call.send(Server.intake.register("HA-1\nHA-2"))
    expect office.counts() == [1, 1, 0]
  })
}

test "the turn goes on from where it was after a restart" with scenarios {
  play(() => {
    office = open_office()
    office.register(1, 1)
    kill()
    start([])
    office.register(2, 2)
    expect office.counts() == [1, 1, 0]
  })
}

// ## Through the page

fn register_by_form(tab: BrowserTab, typed: Str) {
  tab.type("Reference numbers", typed)
  tab.click("Register")
  tab.click("Register and deal")
}

test "a clerk checks the references, registers them and sees them listed"
    with scenarios, test_tabs {
  play(() => {
    tab = open_office().cleo.open_tab("/")
    expect tab.address() == "/register" and tab.is_visible("No files have been registered yet.")
    tab.type("Reference numbers", "ha-10\nha-9")
    tab.click("Register")
    expect tab.has_text(css("dialog"), "Check HA-9 and HA-10 against the paper.")
    tab.click("Cancel")
    expect listed(tab).is_empty() and tab.value("Reference numbers") == "ha-10\nha-9"

    register_by_form(tab, "ha-10\nha-9")
    expect tab.is_visible("Registered 2 files.") and tab.value("Reference numbers") == ""
    expect listed(tab) == ["HA-10", "HA-9"]
  })
}

test "a clerk's mistake is explained, and what they typed stays" with scenarios, test_tabs {
  play(() => {
    office = open_office()
    office.register(1, 1)
    tab = office.cleo.open_tab("/register")
    tab.type("Reference numbers", "Mrs Smith")
    tab.click("Register")
    expect tab.has_text(css("form"), "“Mrs Smith” isn't a reference number.")
    register_by_form(tab, "HA-2\nHA 001")
    expect tab.is_visible("HA-1 is already registered.")
    expect tab.value("Reference numbers") == "HA-2\nHA 001"
  })
}

test "a file is registered once, whatever the network does" with scenarios, test_tabs {
  play(() => {
    office = open_office()
    tab = office.cleo.open_tab("/register")
    tab.set_network(each(:lost_request(1), :lost_reply(1), :repeat(5s)))
    register_by_form(tab, "HA-1")
    wait(45s)
    expect office.counts() == [1, 0, 0] and tab.value("Reference numbers") == ""
  })
}

test "the clerk's totals and table follow each file" with scenarios, test_tabs {
  play(() => {
    office = open_office()
    office.register(9, 11)
    wait(24h)
    finish_file(office.zoe, "HA-9")
    office.mark_away(["Zoe", "Ann", "Bo"])
    office.register(1, 3)
    tab = office.cleo.open_tab("/register")
    expect stats(tab) == ["6", "2", "1", "3"]
    expect listed(tab) == ["HA-3", "HA-2", "HA-1", "HA-11", "HA-10", "HA-9"]
    expect tab.texts(css("td .badge"))[2..]
      == ["Waiting", "With an officer", "With an officer", "Finished"]

    days = tab.texts(css("td .when")).map(it => Text(it.cut(',').0))
    expect days == ["Mar 2", "Mar 2", "Mar 2", "Mar 1", "Mar 1", "Mar 1"]

    tab.visit("/register?sort=reference")
    expect listed(tab) == ["HA-1", "HA-2", "HA-3", "HA-9", "HA-10", "HA-11"]
    tab.visit("/register?filter=status:open")
    expect listed(tab) == ["HA-11", "HA-10"]
    tab.visit("/register?search=ha 009")
    expect listed(tab) == ["HA-9"]
  })
}
