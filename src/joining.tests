// Taking a place in the turn, through the real server.
import server/scenarios { TestClient }
import ./account { email_of, signed_in }
import ./main { open_office, play }
import ./officers
import ./people { fixed_order, id_of, invited }

fn role_of(supervisor: TestClient, name: Str) -> Role? {
  supervisor.send(Server.people.list()).first_where(it => it.name == name)?.role
}

test "officers take their places in the order that they were made officers" with scenarios {
  play(() => {
    (supervisor, (_, cy_id)) = (signed_in("admin"), invited("Cy", :clerk))
    _ = (invited("Zoe"), invited("Ann"))
    supervisor.send(Server.people.set_role(cy_id, :officer))
    expect fixed_order(supervisor) == ["1 Zoe", "2 Ann", "3 Cy"]
  })
}

test "a second invitation keeps someone's place, and withdrawing it ends it" with scenarios {
  play(() => {
    supervisor = signed_in("admin")
    for name in ["Ann", "Bo", "Ann"] {
      supervisor.send(Server.people.invite(name, email_of(name), :officer))
    }

    expect fixed_order(supervisor) == ["1 Ann", "2 Bo"]
    supervisor.send(Server.people.withdraw(id_of(supervisor, "Ann")))
    _ = invited("Ann")
    expect fixed_order(supervisor) == ["2 Bo", "3 Ann"]
  })
}

test "inviting again gives another role, unless they already have a place in the turn"
    with scenarios {
  play(() => {
    supervisor = open_office().sara
    supervisor.send(Server.people.invite("Eve", "eve@example.com", :clerk))
    supervisor.send(Server.people.invite("Eve", "eve@example.com", :officer))
    expect role_of(supervisor, "Eve") == :officer and fixed_order(supervisor)[3..] == ["4 Eve"]
    expect not supervisor.send(Server.officers.board()).officers[3].is_available

    expect supervisor.send(Server.people.invite("Eve", "eve@example.com", :clerk)) fails e
      and e.message == "Eve has a place in the turn. Retire them from it first."
    expect role_of(supervisor, "Eve") == :officer and fixed_order(supervisor)[3..] == ["4 Eve"]
  })
}

test "an officer can't be given another role while they're in the turn" with scenarios {
  play(() => {
    (ann, ann_id) = invited("Ann")
    expect signed_in("admin")
        .send(Server.people.set_role(ann_id, each(:clerk, :supervisor))) fails e
      and e.message == "Ann has a place in the turn. Retire them from it first."
    expect ann.send(Server.account.me()).role == :officer
  })
}
