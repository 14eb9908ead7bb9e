// Registering, finishing and stepping aside, through the real server.
import tasks
import test_tabs
import server/scenarios { kill, start }
import ./desk
import ./intake
import ./main { finish_file, listed, open_files, open_office, play }
import ./people { id_of, invited }

// ## Registering

test "files go round in the fixed order" with scenarios {
  play(() => {
    office = open_office()
    office.register(1, 1)
    expect office.counts() == [1, 0, 0]
    office.register(2, 5)
    expect office.counts() == [2, 2, 1]
  })
}

test "each officer sees their own files, dealt in order of reference" with scenarios {
  play(() => {
    office = open_office()
    office.cleo.send(Server.intake.register("HA-10\nHA-8\nHA-11\nHA-9"))
    expect open_files(office.zoe) == ["HA-8", "HA-11"]
    expect open_files(office.ann) == ["HA-9"] and open_files(office.bo) == ["HA-10"]
  })
}

test "a batch is dealt and listed with its letters in alphabetical order"
    with scenarios, test_tabs {
  play(() => {
    office = open_office()
    office.cleo.send(Server.intake.register("T-1\nHA-1\nEMG-1"))
    expect open_files(office.zoe) == ["EMG-1"] and open_files(office.bo) == ["T-1"]
    expect listed(office.cleo.open_tab("/register?sort=reference")) == ["EMG-1", "HA-1", "T-1"]
  })
}

test "a batch with a file that's already registered is refused whole" with scenarios {
  play(() => {
    office = open_office()
    office.register(7, 7)
    expect office.cleo.send(Server.intake.register("HA-1\nha/007")) fails e
      and e.message == "HA-7 is already registered."
    expect office.counts() == [1, 0, 0]
  })
}

test "a file isn't dealt afresh under a spelling with more separators or fewer" with scenarios {
  (first, second) =
    each(("HA-2027/0012", "HA20270012"), ("HA20270012", "HA-2027/0012"), ("H-A-12", "HA-12"))

  play(() => {
    office = open_office()
    office.cleo.send(Server.intake.register(first))
    expect office.cleo.send(Server.intake.register(second)) fails e
      and e.message == "{first} is already registered."

    office.cleo.send(Server.intake.register("HA-2027/0120\nHA-102"))
    expect office.counts() == [1, 1, 1]
  })
}

test "only a clerk can register a file, or learn that one is registered" with scenarios {
  play(() => {
    office = open_office()
    office.register(1, 1)
    for user in [copy office.zoe, copy office.sara] {
      expect user.send(Server.intake.register(each("HA-1", "HA-2"))) fails e
        and e.message == "Only a clerk can register files."
    }
  })
}

test "two clerks race to register the same files, and each is dealt once" with scenarios {
  play(() => {
    office = open_office()
    clerks = [copy office.cleo, invited("Carl", :clerk).0]
    simulate(only: [], () => {
      replies =
        tasks.map_index(8, i => clerks[i % 2].post_call(Server.intake.register("HA-{i / 2}")))
      expect replies.count(reply => reply.status() == 200) == 4
      expect office.counts() == [2, 1, 1]
    })
  })
}

test "a batch is dealt once, even if the server crashes or its disk fails" with scenarios {
  play(() => {
    office = open_office()
    same_call = office.cleo.with_header("idempotency-key", "first-batch")
    _ = simulate(() => same_call.post_call(Server.intake.register("HA-1\nHA-2")))
    same_call.send(Server.intake.register("HA-1\nHA-2"))
    expect office.counts() == [1, 1, 0]
  })
}

test "the turn goes on from where it was after a restart" with scenarios {
  play(() => {
    office = open_office()
    office.register(1, 1)
    kill()
    start([])
    office.register(2, 2)
    expect office.counts() == [1, 1, 0]
  })
}

// ## Finishing

test "finishing a file leaves the count as it was, so it doesn't bring the next one"
    with scenarios {
  play(() => {
    office = open_office()
    office.register(1, 3)
    finish_file(office.bo, "HA-3")
    expect office.counts() == [1, 1, 1]
    office.register(4, 4)
    expect open_files(office.bo).is_empty() and open_files(office.zoe) == ["HA-1", "HA-4"]
  })
}

test "a file is finished once, and only by its officer, even while they're away" with scenarios {
  play(() => {
    office = open_office()
    office.register(1, 1)
    for other in [copy office.ann, copy office.sara, copy office.cleo] {
      expect other.send(Server.desk.finish(each("HA-1", "HA-2"), times_left: 0)) fails e
        and e.message == "That isn't one of your open files."
    }

    office.mark_away(["Zoe"])
    finish_file(office.zoe, "HA-1")
    expect office.zoe.send(Server.desk.finish("HA-1", times_left: 0)) fails again
      and again.message == "You've already finished HA-1."
  })
}

// ## Stepping aside

test "stepping aside deals the file again, and the next file makes up the difference"
    with scenarios {
  play(() => {
    office = open_office()
    office.register(1, 3)
    office.bo.send(Server.desk.step_aside("HA-3", "My neighbor"))
    expect office.counts() == [2, 1, 0] and open_files(office.zoe) == ["HA-1", "HA-3"]
    office.register(4, 4)
    expect open_files(office.bo) == ["HA-4"]
  })
}

test "a file that everyone has stepped aside from waits for a new officer" with scenarios {
  play(() => {
    office = open_office()
    office.register(1, 1)
    for officer in [copy office.zoe, copy office.ann, copy office.bo] {
      officer.send(Server.desk.step_aside("HA-1", "Our old colleague"))
    }

    office.mark_away(["Zoe"])
    office.make_available(["Zoe"])
    office.register(2, 2)
    expect office.counts() == [1, 0, 0] and open_files(office.zoe) == ["HA-2"]

    (di, _) = invited("Di")
    office.make_available(["Di"])
    expect open_files(di) == ["HA-1"]
  })
}

test "nobody steps aside twice, without a reason, or from a file that's finished or another's"
    with scenarios {
  play(() => {
    office = open_office()
    office.register(1, 2)
    blank = office.zoe.post("/_calls/desk/step_aside", `{"key":"HA-1","reason":" "}`)
    expect blank.contains("Give a reason")
    expect office.zoe.send(Server.desk.step_aside("HA-2", "My aunt")) fails theirs
      and theirs.message == "That isn't one of your open files."

    finish_file(office.ann, "HA-2")
    expect office.ann.send(Server.desk.step_aside("HA-2", "My aunt")) fails finished
      and finished.message == "You've already finished HA-2."

    office.zoe.send(Server.desk.step_aside("HA-1", "My aunt"))
    expect office.zoe.send(Server.desk.step_aside("HA-1", "My aunt")) fails twice
      and twice.message == "You've stepped aside from HA-1, so it's no longer yours."
    expect office.counts() == [0, 1, 1]
  })
}

test "nobody steps aside, is marked away or is retired for a reason that can't be seen"
    with scenarios {
  play(() => {
    office = open_office()
    office.register(1, 1)
    zoe = id_of(office.sara, "Zoe")
    replies = [
      office.zoe.post("/_calls/desk/step_aside", `{"key":"HA-1","reason":"\u200e"}`),
      office.sara.post("/_calls/officers/mark_away", "\{\"id\":\"{zoe}\",\"reason\":\"\u{ad}\"}"),
      office.sara.post("/_calls/officers/retire", "\{\"id\":\"{zoe}\",\"reason\":\"\u{3164}\"}"),
    ]

    for reply in replies { expect reply.contains("Give a reason") }
    expect open_files(office.zoe) == ["HA-1"]
  })
}

test "if an officer finishes and steps aside at once, just one of them happens" with scenarios {
  play(() => {
    office = open_office()
    office.register(1, 1)
    both = [Server.desk.finish("HA-1", times_left: 0), Server.desk.step_aside("HA-1", "My aunt")]
    simulate(only: [], () => {
      worked = tasks.map_index(2, i => office.zoe.post_call(both[i]).status() == 200)
      expect worked[0] != worked[1]
      expect office.counts() == if worked[0] { [1, 0, 0] } else { [0, 1, 0] }
    })
  })
}
