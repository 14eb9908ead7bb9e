import test_tabs
import server/scenarios
import ./main { finish_file, listed, open_office, play }

test "a filter, a sort and a page work together, in the clerk's table and the supervisor's"
    with scenarios, test_tabs {
  play(() => {
    office = open_office()
    office.register(1, 30)
    finish_file(office.zoe, "HA-1")
    tables = [
      (office.cleo.open_tab("/register"), 12, 21, "11–20 of 29"),
      (office.sara.open_tab("/files"), 27, 30, "26–29 of 29"),
    ]

    for (tab, first, last, footer) in tables {
      tab.click("Filter by Status")
      tab.click("With an officer")
      tab.press("escape")
      tab.click("Reference")
      tab.click("Page 2")
      expected = List.filled_by(last - first + 1, i => "HA-{first + i}")
      expect listed(tab) == expected and tab.is_visible(footer)

      // All three are kept in the address.
      tab.reload()
      expect listed(tab) == expected and tab.is_visible(footer)
    }
  })
}
