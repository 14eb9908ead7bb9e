// Acting from a screen that's behind, through the page.
import test_tabs { BrowserTab, css }
import server/scenarios { becomes_true, move_clock, wait }
import ./desk { Reason, folders }
import ./history
import ./main { Office, finish_file, open_files, open_office, play }
import ./people { invited }

const was_reopened = "HA-1 has been reopened. Look at it again before you finish it."

fn press_finish(tab: BrowserTab) {
  tab.click("Finish HA-1")
  tab.click("Mark finished")
}

fn times(office: Office, kind: history.Kind) -> Int {
  office.sara.send(Server.history.story("HA-1")).chapters.count(it => it.happening.kind == kind)
}

test "Finish on a tablet that missed a reopening is refused, and the tablet then shows it"
    with scenarios, test_tabs {
  play(() => {
    office = open_office()
    office.register(1, 1)
    tablet = office.zoe.open_tab("/desk")
    reasons: List<Reason> = ["New payslips", "New address"]
    for earlier, reason in reasons {
      tablet.set_network(:offline)
      finish_file(office.zoe, "HA-1")
      office.reopen("HA-1", reason)
      expect tablet.texts(css(".folder q")) == reasons[..earlier].map(it => Text(it))
      press_finish(tablet)
      wait(2s)
      tablet.set_network(:ok)
      wait(15s)
      expect times(office, :finished) == earlier + 1
      expect tablet.is_visible(was_reopened) and tablet.texts(css(".folder q")) == [Text(reason)]
    }

    press_finish(tablet)
    expect folders(tablet).is_empty() and tablet.is_visible("HA-1 is finished.")
    expect times(office, :finished) == 3 and times(office, :reopened) == 2
  })
}

test "a Finish that doesn't say what its screen showed can't close a reopening" with scenarios {
  play(() => {
    office = open_office()
    office.register(1, 1)
    expect office.zoe.post("/_calls/desk/finish", `{"key":"HA-1"}`).status() == 200
    office.reopen("HA-1", "New payslips")
    expect office.zoe.post("/_calls/desk/finish", `{"key":"HA-1"}`).contains(was_reopened)
  })
}

test "Finish is refused if the file is reopened while the question is open, or the call on its way"
    with scenarios, test_tabs {
  play(() => {
    office = open_office()
    office.register(1, 1)
    tablet = office.zoe.open_tab("/desk")
    is_sent = each(false, true)
    tablet.click("Finish HA-1")
    tablet.set_network(if is_sent { :late_request(10s) } else { :offline })
    if is_sent { tablet.click("Mark finished") }
    take_detour(office, :reopened, turn: 1)
    if not is_sent {
      tablet.set_network(:ok)
      expect becomes_true(15s, () => tablet.texts(css(".folder q")) == ["New payslips"])
      tablet.click("Mark finished")
    }

    wait(15s)
    expect open_files(office.zoe) == ["HA-1"] and tablet.is_visible(was_reopened)
  })
}

test "stepping aside goes through from a screen that missed a reopening" with scenarios, test_tabs {
  play(() => {
    office = open_office()
    office.register(1, 1)
    tablet = office.zoe.open_tab("/desk")
    tablet.set_network(:offline)
    take_detour(office, :reopened, turn: 1)
    tablet.click("Step aside from HA-1")
    tablet.type("Reason", "My cousin")
    tablet.click("Step aside")
    tablet.set_network(:ok)
    expect becomes_true(15s, () => open_files(office.ann) == ["HA-1"])
  })
}

// Things that can happen to Zoe's open HA-1 or beside it, each of which leaves it open with her.
type Detour = nothing | other_file_reopened | handed_back | reopened | reopened_for_another

// `turn` tells this detour from the test's others. Every reopening has the same reason.
fn take_detour(office: Office, detour: Detour, turn: Int) {
  match detour {
    :nothing => {}
    :other_file_reopened => {
      office.register(turn + 1, turn + 1)
      finish_file(office.zoe, "HA-{turn + 1}")
      office.reopen("HA-{turn + 1}", "New payslips")
    }
    :handed_back => {
      hand_over_zoes_files(office)
      office.make_available(["Zoe"])
    }
    :reopened => {
      finish_file(office.zoe, "HA-1")
      office.reopen("HA-1", "New payslips")
    }
    :reopened_for_another => {
      name: Text = "Di{turn}"
      (di, _) = invited(name)
      hand_over_zoes_files(office)
      office.make_available([name])
      finish_file(di, "HA-1")
      office.retire(name)
      office.reopen("HA-1", "New payslips")
      office.make_available(["Zoe"])
    }
  }
}

fn hand_over_zoes_files(office: Office) {
  office.mark_away(["Zoe"])
  move_clock(168h)
  office.hand_over("Zoe")
}

test "Finish goes through exactly when the file hasn't been reopened since the screen showed it" (
  before: Detour,
  meanwhile: (Detour, Detour),
  is_clock_set_back: Bool,
) with scenarios, test_tabs {
  set_time_limit(3m)
  play(() => {
    office = open_office()
    office.mark_away(["Ann", "Bo"])
    office.register(1, 1)
    take_detour(office, before, turn: 1)
    tablet = office.zoe.open_tab("/desk")
    tablet.set_network(:offline)
    if is_clock_set_back { move_clock(-1h) }
    take_detour(office, meanwhile.0, turn: 2)
    take_detour(office, meanwhile.1, turn: 3)
    press_finish(tablet)
    tablet.set_network(:ok)
    wait(15s)

    has_missed = [meanwhile.0, meanwhile.1].any(it => it is :reopened | :reopened_for_another)
    expect open_files(office.zoe).has("HA-1") == has_missed
    if has_missed {
      expect tablet.is_visible(was_reopened)
      press_finish(tablet)
      expect not open_files(office.zoe).has("HA-1")
    }
  })
}
