import tasks
import server/scenarios { kill, start }
import ./main { open_office, play }
import ./people { invited }

test "files go round in the fixed order" with scenarios {
  play(() => {
    office = open_office()
    office.register(1, 1)
    expect office.counts() == [1, 0, 0]
    office.register(2, 5)
    expect office.counts() == [2, 2, 1]
  })
}

test "an officer who is away is passed over, and catches up afterward" with scenarios {
  play(() => {
    office = open_office()
    office.mark_away(["Ann"])
    office.register(1, 6)
    expect office.counts() == [3, 0, 3]
    office.make_available(["Ann"])
    office.register(7, 10)
    expect office.counts() == [4, 3, 3]
  })
}

test "files wait while everyone is away, and are shared by those who come back" with scenarios {
  play(() => {
    office = open_office()
    office.mark_away(["Zoe", "Ann", "Bo"])
    office.register(1, 3)
    expect office.counts() == [0, 0, 0]
    office.make_available(["Bo", "Ann"])
    expect office.counts() == [0, 2, 1]
  })
}

test "a batch with a file that's already registered is refused whole" with scenarios {
  play(() => {
    office = open_office()
    office.register(7, 7)
    expect office.cleo.send(Server.intake.register("HA-1\nha/007")) fails e
      and e.message == "HA-7 is already registered."
    expect office.counts() == [1, 0, 0]
  })
}

test "only a clerk can register a file, or learn that one is registered" with scenarios {
  play(() => {
    office = open_office()
    office.register(1, 1)
    for user in [copy office.zoe, copy office.sara] {
      expect user.send(Server.intake.register(each("HA-1", "HA-2"))) fails e
        and e.message == "Only a clerk can register files."
    }
  })
}

test "two clerks race to register the same files, and each is dealt once" with scenarios {
  play(() => {
    office = open_office()
    clerks = [copy office.cleo, invited("Carl", :clerk).0]
    simulate(only: [], () => {
      replies =
        tasks.map_index(8, i => clerks[i % 2].post_call(Server.intake.register("HA-{i / 2}")))
      expect replies.count(reply => reply.status() == 200) == 4
      expect office.counts() == [2, 1, 1]
    })
  })
}

test "a batch is dealt once, even if the server crashes or its disk fails" with scenarios {
  play(() => {
    office = open_office()
    same_call = office.cleo.with_header("idempotency-key", "first-batch")
    _ = simulate(() => same_call.post_call(Server.intake.register("HA-1\nHA-2")))
    same_call.send(Server.intake.register("HA-1\nHA-2"))
    expect office.counts() == [1, 1, 0]
  })
}

test "the turn goes on from where it was after a restart" with scenarios {
  play(() => {
    office = open_office()
    office.register(1, 1)
    kill()
    start([])
    office.register(2, 2)
    expect office.counts() == [1, 1, 0]
  })
}
