import tasks
import server/scenarios
import ./main { open_files, open_office, play }
import ./people { invited }
import ./intake

test "each officer sees their own files, dealt in order of reference" with scenarios {
  play(() => {
    office = open_office()
    office.cleo.send(Server.intake.register("HA-10\nHA-8\nHA-11\nHA-9"))
    expect open_files(office.zoe) == ["HA-8", "HA-11"]
    expect open_files(office.ann) == ["HA-9"] and open_files(office.bo) == ["HA-10"]
  })
}

test "finishing a file leaves the count as it was, so it doesn't bring the next one"
    with scenarios {
  play(() => {
    office = open_office()
    office.register(1, 3)
    office.bo.send(Server.desk.finish("HA-3"))
    expect office.counts() == [1, 1, 1]
    office.register(4, 4)
    expect open_files(office.bo).is_empty() and open_files(office.zoe) == ["HA-1", "HA-4"]
  })
}

test "a file is finished once, and only by its officer, even while they're away" with scenarios {
  play(() => {
    office = open_office()
    office.register(1, 1)
    for other in [copy office.ann, copy office.sara, copy office.cleo] {
      expect other.send(Server.desk.finish(each("HA-1", "HA-2"))) fails e
        and e.message == "That isn't one of your open files."
    }

    office.mark_away(["Zoe"])
    office.zoe.send(Server.desk.finish("HA-1"))
    expect office.zoe.send(Server.desk.finish("HA-1")) fails again
      and again.message == "You've already finished HA-1."
  })
}

test "stepping aside deals the file again, and the next file makes up the difference"
    with scenarios {
  play(() => {
    office = open_office()
    office.register(1, 3)
    office.bo.send(Server.desk.step_aside("HA-3", "My neighbor"))
    expect office.counts() == [2, 1, 0] and open_files(office.zoe) == ["HA-1", "HA-3"]
    office.register(4, 4)
    expect open_files(office.bo) == ["HA-4"]
  })
}

test "a file that everyone has stepped aside from waits for a new officer" with scenarios {
  play(() => {
    office = open_office()
    office.register(1, 1)
    for officer in [copy office.zoe, copy office.ann, copy office.bo] {
      officer.send(Server.desk.step_aside("HA-1", "Our old colleague"))
    }

    office.mark_away(["Zoe"])
    office.make_available(["Zoe"])
    office.register(2, 2)
    expect office.counts() == [1, 0, 0] and open_files(office.zoe) == ["HA-2"]

    (di, _) = invited("Di")
    office.make_available(["Di"])
    expect open_files(di) == ["HA-1"]
  })
}

test "nobody steps aside twice, without a reason, or from a file that's finished or another's"
    with scenarios {
  play(() => {
    office = open_office()
    office.register(1, 2)
    blank = office.zoe.post("/_calls/desk/step_aside", `{"key":"HA-1","reason":" "}`)
    expect blank.contains("Give a reason")
    expect office.zoe.send(Server.desk.step_aside("HA-2", "My aunt")) fails theirs
      and theirs.message == "That isn't one of your open files."

    office.ann.send(Server.desk.finish("HA-2"))
    expect office.ann.send(Server.desk.step_aside("HA-2", "My aunt")) fails finished
      and finished.message == "You've already finished HA-2."

    office.zoe.send(Server.desk.step_aside("HA-1", "My aunt"))
    expect office.zoe.send(Server.desk.step_aside("HA-1", "My aunt")) fails twice
      and twice.message == "You've stepped aside from HA-1, so it's no longer yours."
    expect office.counts() == [0, 1, 1]
  })
}

test "if an officer finishes and steps aside at once, just one of them happens" with scenarios {
  play(() => {
    office = open_office()
    office.register(1, 1)
    both = [Server.desk.finish("HA-1"), Server.desk.step_aside("HA-1", "My aunt")]
    simulate(only: [], () => {
      worked = tasks.map_index(2, i => office.zoe.post_call(both[i]).status() == 200)
      expect worked[0] != worked[1]
      expect office.counts() == if worked[0] { [1, 0, 0] } else { [0, 1, 0] }
    })
  })
}
