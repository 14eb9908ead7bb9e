import test_tabs { css }
import server/scenarios { TestClient, anonymous, checkpoint, kill, start, wait }
import ./account { email_of, mailed_code, signed_in }
import ./main { open_office, play }
import ./history
import ./officers
import ./people
import ./reset

// Returns someone whom the supervisor has invited, and their account's id.
pub fn invited(name: Str, role: Role = :officer) -> (TestClient, Text) {
  (supervisor, since) = (signed_in("admin"), checkpoint())
  supervisor.send(Server.people.invite(name, email_of(name), role))
  anonymous().send(Server.reset.set_password(mailed_code(name, since), "a-password"))
  (signed_in(name), id_of(supervisor, name))
}

pub fn id_of(supervisor: TestClient, name: Str) -> Text {
  everyone = supervisor.send(Server.people.list())
  found = everyone.first_where(it => it.email == email_of(name))
  found?.id else panic("not listed")
}

// Each officer's place and name.
pub fn fixed_order(supervisor: TestClient) -> List<Text> {
  supervisor.send(Server.officers.board()).officers.map(it => "{it.place} {it.name}")
}

test "a supervisor invites a clerk, makes them an officer, and disables them"
    with scenarios, test_tabs {
  play(() => {
    (tab, since) = (signed_in("admin").open_tab("/people"), checkpoint())
    tab.type("Their name", "Ann")
    tab.type("Their email", "ann@example.com")
    tab.type("Their role", "clerk")
    tab.click("Invite")
    expect tab.texts(css("li .badge")) == ["Clerk", "Invited", "Supervisor"]
    anonymous().send(Server.reset.set_password(mailed_code("ann", since), "a-password"))

    ann = signed_in("ann")
    expect ann.send(Server.account.me()).role == :clerk
    tab.click("Make Ann officer")
    tab.click("Change role")
    expect ann.send(Server.account.me()).role == :officer
    tab.click("Disable Ann")
    tab.click("Disable account")
    expect ann.send(Server.account.me()) fails e and e.kind is :signed_out
  })
}

test "an invitation is sent again under a name that differs in case, spacing or punctuation"
    with scenarios {
  play(() => {
    (supervisor, start_of_day) = (open_office().sara, checkpoint())
    supervisor.send(Server.people.invite("Di Berg ", "di@example.com", :officer))
    supervisor.send(Server.people.invite("Eva", "eva@example.com", :officer))
    var codes: List<Text> = [mailed_code("Di", start_of_day)]
    record = supervisor.send(Server.history.recent(:everything, ""))
    for name in ["Di Berg", "di berg", "Di-Berg"] {
      since = checkpoint()
      supervisor.send(Server.people.invite(name, "di@example.com", :officer))
      code = mailed_code("Di", since)
      expect not codes.has(code)
      codes.push(code)
    }

    expect supervisor.send(Server.people.invite("Di Borg", "di@example.com", :officer)) fails e
      and e.message.starts_with("That address was invited as Di Berg")
    expect fixed_order(supervisor)[3..] == ["4 Di Berg ", "5 Eva"]
    expect supervisor.send(Server.history.recent(:everything, "")) == record

    anonymous().send(Server.reset.set_password(codes[3], "a-password"))
    expect signed_in("Di").send(Server.account.me()).name == "Di Berg "
  })
}

test "one name sends a new link to its own address and is refused for another, however it's spelled"
    with scenarios {
  (gap, surname) = (each("", " ", "  ", "\u{a0}", "-", ". ", "’"), each("Berg", "BERG", "Borg"))
  respelled: UserName = "åsa{gap}{surname}{gap}"
  names: List<UserName> = each(["Åsa Berg", respelled], [respelled, "Åsa Berg"])
  play(() => {
    supervisor = signed_in("admin")
    supervisor.send(Server.people.invite(names[0], "asa@example.com", :officer))
    again = supervisor.post_call(Server.people.invite(names[1], "asa@example.com", :officer))
    expect fixed_order(supervisor) == ["1 {names[0]}"]

    other = supervisor.post_call(Server.people.invite(names[1], "other@example.com", :officer))
    expect (again.status(), other.status())
      == if surname == "Borg" { (400, 200) } else { (200, 400) }
  })
}

test "a second invitation can't change whom the record names" with scenarios {
  play(() => {
    supervisor = signed_in("admin")
    supervisor.send(Server.people.invite("Ann", "ann@example.com", :officer))
    expect supervisor.send(Server.people.invite("Bea", "ann@example.com", :officer)) fails e
      and e.message
        == "That address was invited as Ann. To change the name, withdraw that invitation first."

    supervisor.send(Server.people.withdraw(id_of(supervisor, "Ann")))
    supervisor.send(Server.people.invite("Bea", "ann@example.com", :officer))
    record = supervisor.send(Server.history.recent(:everything, ""))
    expect record.lines.map(it => it.happening.headline) == [
      "Sara Lindqvist added Bea to the fixed order",
      "Sara Lindqvist retired Ann",
      "Sara Lindqvist added Ann to the fixed order",
    ]
  })
}

test "nobody is invited under a name that the record shows for someone else" with scenarios {
  play(() => {
    (supervisor, _) = (signed_in("admin"), invited("Ann Berg"))
    (name, role) = (each("Ann Berg", " ann  berg"), each(Role.all))
    expect supervisor.send(Server.people.invite(name, "other@example.com", role)) fails e
      and e.message == "Someone is already called Ann Berg. Add something to tell them apart."

    supervisor.send(Server.people.invite("Ann K. Berg", "other@example.com", :officer))
    expect fixed_order(supervisor) == ["1 Ann Berg", "2 Ann K. Berg"]
  })
}

test "nobody is invited under a name that can't be seen" with scenarios {
  play(() => {
    invitation = `{"name":"\u200e","email":"ann@example.com","role":"clerk"}`
    expect signed_in("admin").post("/_calls/people/invite", invitation).contains("Enter a name")
  })
}

const type_it_afresh =
  "This name has an unseen character that sets the direction of text. Type it afresh."

test "nobody is invited under a name with an unseen character that sets its direction"
    with scenarios, test_tabs {
  play(() => {
    (supervisor, since) = (signed_in("admin"), checkpoint())
    name = each("\u{202e}tsivqdniL araS\u{202c}", "\u{2067}Eva\u{2069}")
    invitation: Text = "\{\"name\":\"{name}\",\"email\":\"x@example.com\",\"role\":\"supervisor\"}"
    expect supervisor.post("/_calls/people/invite", invitation).contains(type_it_afresh)

    tab = supervisor.open_tab("/people")
    tab.type("Their name", name)
    tab.type("Their email", "x@example.com")
    tab.click("Invite")
    expect tab.is_visible(type_it_afresh)
    wait(1m)
    expect supervisor.send(Server.people.list()).size == 1
    expect since.outgoing_calls("MAIL x@example.com").is_empty()
  })
}

test "a name in a right-to-left script is welcome, even with an unseen character between letters"
    with scenarios {
  play(() => {
    (supervisor, name) = (signed_in("admin"), each("مريم", "דוד", "علی\u{200c}رضا"))
    supervisor.send(Server.people.invite(name, "x@example.com", :officer))
    expect fixed_order(supervisor) == ["1 {name}"]
  })
}

test "a supervisor who is added by the settings doesn't take an earlier one's name" with scenarios {
  play(() => {
    for name in ["bea", "cy"] {
      kill()
      start(["ADMIN_EMAIL={email_of(name)}"])
    }

    expect signed_in("cy").send(Server.people.list()).map(it => it.name)
      == ["Sara Lindqvist", "Sara Lindqvist (2)", "Sara Lindqvist (3)"]
  })
}

test "the settings can't add a supervisor whose name sets a direction, but may name an earlier one"
    with scenarios {
  play(() => {
    (since, pasted) = (checkpoint(), "ADMIN_NAME=\u{202a}Bea\u{202c}")
    kill()
    start(["ADMIN_EMAIL=bea@example.com", pasted])
    expect since.was_logged("Type it afresh.")
    expect signed_in("admin").send(Server.people.list()).map(it => it.name) == ["Sara Lindqvist"]

    later = checkpoint()
    start(["ADMIN_EMAIL=admin@example.com", pasted])
    expect not later.was_logged("Type it afresh.")
    start(["ADMIN_EMAIL=bea@example.com", "ADMIN_NAME=Bea"])
    expect signed_in("bea").send(Server.account.me()).name == "Bea"
  })
}

test "an officer is only offered another role once they've retired" with scenarios, test_tabs {
  play(() => {
    (supervisor, (_, ann_id)) = (signed_in("admin"), invited("Ann"))
    tab = supervisor.open_tab("/people")
    expect tab.texts(css(".person button")) == ["Disable"]
    supervisor.send(Server.officers.retire(ann_id, "Promoted"))
    tab.reload()
    expect tab.texts(css(".person button")) == ["Make clerk", "Make supervisor", "Disable"]
    expect tab.is_visible("Retired")
  })
}

test "a supervisor can disable another, even the first, but not themselves" with scenarios {
  play(() => {
    ((ann, ann_id), first) = (invited("ann", :supervisor), signed_in("admin"))
    ann.send(Server.people.set_disabled(id_of(ann, "admin"), true))
    expect first.send(Server.people.list()) fails e and e.kind is :signed_out
    expect ann.send(Server.people.set_disabled(ann_id, true)) fails e and e.kind is :forbidden
    expect ann.send(Server.people.set_role(ann_id, :clerk)) fails e and e.kind is :forbidden
  })
}
