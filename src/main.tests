// Scenes run the real main on a simulated network, disk and clock.
import test_tabs { BrowserTab, css }
import server/scenarios { TestClient }
import ./account { signed_in }
import ./files
import ./history
import ./intake
import ./officers
import ./people { id_of, invited }
import ./desk { Reason }

// Starts the server and runs a scene.
pub fn play(scene: fn()) {
  settings: [Str] = [
    "ADMIN_NAME=Sara Lindqvist",
    "ADMIN_EMAIL=admin@example.com",
    "ADMIN_PASSWORD=a-password",
    "SMTP={scenarios.mail_relay_address("smtp")}",
    "MAIL_FROM=app@example.com",
    "SITE_URL=https://app.example",
  ]

  scenarios.run(main, settings: settings, scene)
}

// Sara is the supervisor and Cleo the clerk. The officers' fixed order is Zoe, Ann, Bo, which isn't
// that of their names.
pub data Office {
  sara: TestClient,
  cleo: TestClient,
  zoe: TestClient,
  ann: TestClient,
  bo: TestClient,
}

// Returns an office in which every officer is available, and there are no files.
pub fn open_office() -> Office {
  office = Office {
    sara: signed_in("admin"),
    cleo: invited("Cleo", :clerk).0,
    zoe: invited("Zoe").0,
    ann: invited("Ann").0,
    bo: invited("Bo").0,
  }

  office.make_available(["Zoe", "Ann", "Bo"])
  office
}

pub fn Office.make_available(self, names: [Str]) {
  @sara.send(Server.officers.make_available(names.map(name => id_of(@sara, name))))
}

pub fn Office.mark_away(self, names: [Str], reason: Reason = "On leave") {
  for name in names {
    @sara.send(Server.officers.mark_away(id_of(@sara, name), reason))
  }
}

pub fn Office.hand_over(self, name: Str) {
  @sara.send(Server.officers.hand_over(id_of(@sara, name), "Long sick leave"))
}

pub fn Office.reopen(self, key: Str, reason: Reason) {
  @sara.send(Server.files.reopen(key, reason))
}

pub fn Office.retire(self, name: Str, reason: Reason = "Left the office") {
  @sara.send(Server.officers.retire(id_of(@sara, name), reason))
}

pub fn Office.set_disabled(self, name: Str, is_disabled: Bool) {
  @sara.send(Server.people.set_disabled(id_of(@sara, name), is_disabled))
}

// Registers HA-`first` to HA-`last`.
pub fn Office.register(self, first: Int, last: Int) {
  lines = List.filled_by(last - first + 1, i => "HA-{first + i}")
  @cleo.send(Server.intake.register(lines.join("\n")))
}

// Each officer's count, in the fixed order.
pub fn Office.counts(self) -> List<Int> {
  @sara.send(Server.officers.board()).officers.map(officer => officer.count)
}

// An officer's count, credit and total.
pub fn Office.figures(self, name: Str) -> (Int, Int, Int) {
  officers = @sara.send(Server.officers.board()).officers
  officer = officers.first_where(it => it.name == name) else panic("not in the turn")
  (officer.count, officer.credit, officer.total)
}

pub fn Office.mark(self) -> Int { @sara.send(Server.officers.board()).mark }

// Who has each of HA-`first` to HA-`last`.
pub fn Office.holders(self, first: Int, last: Int) -> Text {
  stories =
    List.filled_by(last - first + 1, i => @sara.send(Server.history.story("HA-{first + i}")))
  stories.map(story => story.officer else "nobody").join(" ")
}

// Finishes an open file from a screen that's up to date. A test of a refusal or a race makes the
// call itself, and gives its `times_left`, since the default is only for an outdated tab.
pub fn finish_file(officer: TestClient, key: Str) {
  file =
    officer.send(Server.desk.mine()).open.first_where(it => it.key == key) else panic("not theirs")
  officer.send(Server.desk.finish(key, times_left: file.times_left))
}

// The references of an officer's open files, oldest first.
pub fn open_files(officer: TestClient) -> List<Text> {
  officer.send(Server.desk.mine()).open.map(file => file.reference)
}

// The references in a screen's table of files, from the top.
pub fn listed(tab: BrowserTab) -> List<Text> { tab.texts(css("td.reference")) }

// The large numbers at the top of a screen, from the left.
pub fn stats(tab: BrowserTab) -> List<Text> { tab.texts(css(".stats dd")) }
