import server/scenarios
import ./main { open_files, open_office, play }
import ./intake

test "each officer sees their own files, dealt in order of reference" with scenarios {
  play(() => {
    office = open_office()
    office.cleo.send(Server.intake.register("HA-10\nHA-8\nHA-11\nHA-9"))
    expect open_files(office.zoe) == ["HA-8", "HA-11"]
    expect open_files(office.ann) == ["HA-9"] and open_files(office.bo) == ["HA-10"]
  })
}

test "finishing a file leaves the count as it was, so it doesn't bring the next one"
    with scenarios {
  play(() => {
    office = open_office()
    office.register(1, 3)
    office.bo.send(Server.desk.finish("HA-3"))
    expect office.counts() == [1, 1, 1]
    office.register(4, 4)
    expect open_files(office.bo).is_empty() and open_files(office.zoe) == ["HA-1", "HA-4"]
  })
}

test "a file is finished once, and only by its officer, even while they're away" with scenarios {
  play(() => {
    office = open_office()
    office.register(1, 1)
    for other in [copy office.ann, copy office.sara, copy office.cleo] {
      expect other.send(Server.desk.finish(each("HA-1", "HA-2"))) fails e
        and e.message == "That isn't one of your open files."
    }

    office.mark_away(["Zoe"])
    office.zoe.send(Server.desk.finish("HA-1"))
    expect office.zoe.send(Server.desk.finish("HA-1")) fails again
      and again.message == "You've already finished HA-1."
  })
}
