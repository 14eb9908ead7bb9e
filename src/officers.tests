import server/scenarios { TestClient }
import ./account { signed_in }
import ./main { play }
import ./people { id_of, invited }

fn presences(supervisor: TestClient) -> List<Text> {
  supervisor.send(Server.officers.board()).officers.map(it => {
    "{it.name}: {if it.is_available { "available" } else { it.reason else "new" }}"
  })
}

test "an officer starts as away, and a supervisor decides when they're available" with scenarios {
  play(() => {
    (sara, (_, ann), (_, bo), _) =
      (signed_in("admin"), invited("Ann"), invited("Bo"), invited("Cy"))
    sara.send(Server.officers.make_available([copy ann, copy bo]))
    sara.send(Server.officers.mark_away(bo, "On leave"))
    expect presences(sara) == ["Ann: available", "Bo: On leave", "Cy: new"]
  })
}

test "a supervisor whose screen is behind is told, and nothing is half done" with scenarios {
  play(() => {
    (sara, (_, ann), (_, bo)) = (signed_in("admin"), invited("Ann"), invited("Bo"))
    sara.send(Server.officers.make_available([copy ann]))
    expect sara.send(Server.officers.make_available([copy bo, ann])) fails both
      and both.message == "Ann is already available."
    expect sara.send(Server.officers.mark_away(bo, "Ill")) fails e
      and e.message == "Bo is already away."
    expect presences(sara) == ["Ann: available", "Bo: new"]
  })
}

test "only an officer who can sign in is ever available" with scenarios {
  play(() => {
    (sara, (_, ann), (_, clerk)) = (signed_in("admin"), invited("Ann"), invited("Cleo", :clerk))
    sara.send(Server.people.invite("Bo", "bo@example.com", :officer))
    sara.send(Server.officers.make_available([copy ann]))
    sara.send(Server.people.set_disabled(ann, true))
    expect presences(sara) == ["Ann: Their account was disabled.", "Bo: new"]

    refusals = [
      (ann, "Ann's account is disabled."),
      (id_of(sara, "Bo"), "Bo hasn't accepted their invitation yet."),
      (clerk, "There's no such officer."),
    ]

    for (id, message) in refusals {
      expect sara.send(Server.officers.make_available([copy id])) fails e and e.message == message
    }
  })
}

test "neither an officer nor a clerk can change who is available" with scenarios {
  play(() => {
    ((ann, ann_id), (cleo, _)) = (invited("Ann"), invited("Cleo", :clerk))
    for user in [ann, cleo] {
      expect user.send(Server.officers.make_available([copy ann_id])) fails e
        and e.kind is :forbidden
      expect user.send(Server.officers.mark_away(ann_id, "Busy")) fails f and f.kind is :forbidden
    }
  })
}
