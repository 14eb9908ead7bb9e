import server/access_test { Customer }
import server/scenarios { anonymous, move_clock }
import server/two_worlds
import ./account { signed_in }
import ./main { Office, finish_file, open_office, play }
import ./people { id_of, invited }
import ./files
import ./intake
import ./officers
import ./desk

// This fails if a user can see or change what's another's, or use what's only for another role.
// It finds each export by itself.
test "each route keeps users apart" with scenarios {
  set_time_limit(5m)
  access_test.run(play, set_up_users, [:shared("/_calls/reset/*")])
}

// Each of the next tests plays a scene twice, changing only a secret, and fails if any route then
// sends an outsider something different.
test "only a supervisor can tell what someone's email address is" with scenarios {
  set_time_limit(5m)
  two_worlds.run(play, worlds => {
    (admin, (bo, _)) = (signed_in("admin"), invited("bo"))
    _ = worlds.secretly_either(
      owner: admin,
      outsiders: [bo, anonymous()],
      () => admin.post_call(Server.people.invite("Ann", "ann@example.com", :clerk)),
      () => admin.post_call(Server.people.invite("Ann", "amy@example.com", :clerk)),
    )
  })
}

test "the clerk can't tell who is next, or who was dealt a file" with scenarios {
  set_time_limit(5m)
  two_worlds.run(play, worlds => {
    office = open_office()
    (zoe, ann) = (id_of(office.sara, "Zoe"), id_of(office.sara, "Ann"))
    _ = worlds.secretly_either(
      owner: office.sara,
      outsiders: [office.cleo, anonymous()],
      () => office.sara.post_call(Server.officers.mark_away(zoe, "On leave")),
      () => office.sara.post_call(Server.officers.mark_away(ann, "On leave")),
    )

    office.register(1, 1)
  })
}

test "nobody else can tell why an officer stepped aside, even the file's next officer"
    with scenarios {
  set_time_limit(5m)
  two_worlds.run(play, worlds => {
    office = open_office()
    office.register(1, 1)
    _ = worlds.secretly_either(
      owner: office.zoe,
      outsiders: [office.ann, office.cleo],
      () => office.zoe.post_call(Server.desk.step_aside("HA-1", "My sister")),
      () => office.zoe.post_call(Server.desk.step_aside("HA-1", "I owe him money")),
    )
  })
}

test "nobody else can tell why an officer is away" with scenarios {
  set_time_limit(5m)
  two_worlds.run(play, worlds => {
    office = open_office()
    zoe = id_of(office.sara, "Zoe")
    _ = worlds.secretly_either(
      owner: office.zoe,
      outsiders: [office.ann, office.cleo],
      () => office.sara.post_call(Server.officers.mark_away(zoe, "In hospital")),
      () => office.sara.post_call(Server.officers.mark_away(zoe, "Suspended")),
    )

    office.register(1, 1)
  })
}

test "nobody else can tell why an officer's files were handed over" with scenarios {
  set_time_limit(5m)
  two_worlds.run(play, worlds => {
    office = open_office()
    zoe = id_of(office.sara, "Zoe")
    office.register(1, 1)
    office.mark_away(["Zoe"])
    move_clock(168h)
    _ = worlds.secretly_either(
      owner: office.zoe,
      outsiders: [office.ann, office.cleo],
      () => office.sara.post_call(Server.officers.hand_over(zoe, "In hospital")),
      () => office.sara.post_call(Server.officers.hand_over(zoe, "Suspended")),
    )
  })
}

test "the clerk can't tell that files were handed over" with scenarios {
  set_time_limit(5m)
  two_worlds.run(play, worlds => {
    office = open_office()
    zoe = id_of(office.sara, "Zoe")
    office.register(1, 4)
    office.mark_away(["Zoe"])
    move_clock(168h)
    _ = worlds.secretly_either(
      owner: office.zoe,
      outsiders: [office.cleo],
      () => office.sara.post_call(Server.officers.hand_over(zoe, "In hospital")),
      () => office.sara.post_call(Server.people.set_disabled(zoe, false)),  // This changes nothing.
    )
  })
}

test "nobody else can tell why a file was reopened, even its earlier and later officers"
    with scenarios {
  set_time_limit(5m)
  afterward = each("kept", "stepped aside", "retired first")
  two_worlds.run(play, worlds => {
    office = open_office()
    office.register(1, 1)
    office.zoe.send(Server.desk.step_aside("HA-1", "My sister"))
    finish_file(office.ann, "HA-1")
    if afterward == "retired first" { office.retire("Ann") }
    _ = worlds.secretly_either(
      owner: office.sara,
      outsiders: [office.zoe, office.bo, office.cleo],
      () => office.sara.post_call(Server.files.reopen("HA-1", "Income was misread")),
      () => office.sara.post_call(Server.files.reopen("HA-1", "The applicant complained")),
    )

    if afterward == "stepped aside" { office.ann.send(Server.desk.step_aside("HA-1", "My aunt")) }
  })
}

test "another officer can't tell that a file was reopened" with scenarios {
  set_time_limit(5m)
  two_worlds.run(play, worlds => {
    office = open_office()
    office.register(1, 2)
    finish_file(office.zoe, "HA-1")
    _ = worlds.secretly(
      owner: office.zoe,
      outsiders: [office.ann],
      () => office.sara.post_call(Server.files.reopen("HA-1", "Income was misread")),
    )
  })
}

test "a file's next officer can't tell that it was reopened, even by finishing it" with scenarios {
  set_time_limit(5m)
  two_worlds.run(play, worlds => {
    office = open_office()
    office.register(1, 1)
    _ = worlds.secretly(owner: office.zoe, outsiders: [office.ann], () => {
      finish_file(office.zoe, "HA-1")
      office.sara.post_call(Server.files.reopen("HA-1", "Income was misread"))
    })

    office.zoe.send(Server.desk.step_aside("HA-1", "My sister"))
    expect office.ann.post("/_calls/desk/finish", `{"key":"HA-1","times_left":-1}`).status() == 400
  })
}

// Ann has HA-1 and is away, so the files that follow can't change what she's dealt. Zoe is next.
fn office_with_ann_away() -> Office {
  office = open_office()
  office.mark_away(["Zoe", "Bo"])
  office.register(1, 1)
  office.mark_away(["Ann"])
  office.make_available(["Zoe", "Bo"])
  office
}

test "an officer can't tell which files the others are dealt, their counts or the mark"
    with scenarios {
  set_time_limit(5m)
  two_worlds.run(play, worlds => {
    office = office_with_ann_away()
    _ = worlds.secretly(
      owner: office.zoe,
      outsiders: [office.ann],
      () => office.cleo.post_call(Server.intake.register("HA-2\nHA-3\nHA-4")),
    )

    // Someone else's file has to be refused in the same words as one that doesn't exist.
    expect office.ann.post_call(Server.desk.finish("HA-2", times_left: 0)).status() == 404
    expect office.ann.post_call(Server.desk.step_aside("HA-3", "My aunt")).status() == 404
  })
}

test "an officer can't tell whether another finished a file or stepped aside" with scenarios {
  set_time_limit(5m)
  two_worlds.run(play, worlds => {
    office = office_with_ann_away()
    office.register(2, 2)
    _ = worlds.secretly_either(
      owner: office.zoe,
      outsiders: [office.ann],
      () => office.zoe.post_call(Server.desk.finish("HA-2", times_left: 0)),
      () => office.zoe.post_call(Server.desk.step_aside("HA-2", "My sister")),
    )

    expect office.ann.post_call(Server.desk.finish("HA-2", times_left: 0)).status() == 404
  })
}

test "neither an officer nor the clerk can tell who has a file that the officer passed on"
    with scenarios {
  set_time_limit(5m)
  two_worlds.run(play, worlds => {
    office = open_office()
    (ann, bo) = (id_of(office.sara, "Ann"), id_of(office.sara, "Bo"))
    office.register(1, 1)
    _ = worlds.secretly_either(
      owner: office.sara,
      outsiders: [office.zoe, office.cleo],
      () => office.sara.post_call(Server.officers.mark_away(ann, "On leave")),
      () => office.sara.post_call(Server.officers.mark_away(bo, "On leave")),
    )

    office.zoe.send(Server.desk.step_aside("HA-1", "My sister"))
    expect office.zoe.post_call(Server.desk.finish("HA-1", times_left: 0))
      .contains("You've stepped aside")
  })
}

const for_everyone = "/_calls/account/* /_calls/reset/* /_calls/session /_calls/sign_out"

// This is called for each of two users, on one server. If the test can't make an export work, it
// prints a line to add here, and a release waits for that.
fn set_up_users(name: Str) -> Customer {
  supervisor = signed_in("admin")
  ((officer, officer_id), (signed_out, _)) = (invited(name), invited("old-{name}"))
  expect signed_out.post("/_calls/sign_out", "").status() == 204
  (clerk, _) = invited("clerk-{name}", :clerk)

  // Everyone else ends up away, so only the file of someone who has retired can be reopened.
  (retiree, retiree_id) = invited("retired-{name}")
  supervisor.send(Server.officers.make_available([copy retiree_id]))
  clerk.send(Server.intake.register("{name}-0"))
  finish_file(retiree, retiree.send(Server.desk.mine()).open[0].key)
  supervisor.send(Server.officers.retire(retiree_id, "Left the office"))

  // They're the only one available, so these files are theirs.
  supervisor.send(Server.officers.make_available([copy officer_id]))
  clerk.send(Server.intake.register("{name}-1\n{name}-2\n{name}-3"))
  supervisor.send(Server.officers.mark_away(officer_id, "{name} is on leave"))
  finish_file(officer, officer.send(Server.desk.mine()).open[0].key)

  pair = [invited("first-{name}").1, invited("second-{name}").1]
  supervisor.send(Server.officers.make_available(pair))
  for id in pair {
    supervisor.send(Server.officers.mark_away(id, "On a course"))
  }

  (_, promoted_id) = invited("promoted-{name}", :clerk)
  supervisor.send(Server.people.set_role(promoted_id, :supervisor))
  (leaver, leaver_id) = invited("left-{name}", :supervisor)
  Customer {
    people: [officer],
    staff: [copy supervisor, copy clerk],  // They may see every reference.
    staff_only: [
      "/_calls/people/*", "/_calls/officers/*", "/_calls/files/*", "/_calls/history/*",
      "/_calls/intake/*",
    ],
    refused: [
      (signed_out, "/_calls/account/me"),
      (clerk, "/_calls/* except /_calls/intake/* {for_everyone}"),
      (copy supervisor, "/_calls/intake/* /_calls/desk/*"),
    ],
    leavers: [(leaver, supervisor.new_call(Server.people.set_disabled(leaver_id, true)))],
  }
}
