fn officer(id: Str, place: Int, count: Int, eligibility: Eligibility = :eligible) -> Standing {
  Standing { officer_id: id, place, count, eligibility }
}

test "the fewest files come before the fixed order" {
  expect next([officer("ann", 1, 5), officer("bo", 2, 4)])?.officer_id == "bo"
}

test "a credit weighs as much as a file" {
  credited = Standing { ..officer("ann", 1, 1), credit: 4 }
  expect next([copy credited, officer("bo", 2, 4)])?.officer_id == "bo"
  expect next([credited, officer("bo", 2, 5)])?.officer_id == "ann"
}

test "a tie goes by the fixed order, and not by the order of the list" {
  expect next([officer("ann", 3, 4), officer("bo", 2, 4), officer("cy", 1, 5)])?.officer_id == "bo"
}

test "someone who is away or has stepped aside is passed over, however few they have" {
  passed_over = officer("ann", 1, 0, each(Eligibility.away, Eligibility.stepped_aside))
  expect next([copy passed_over, officer("bo", 2, 90)])?.officer_id == "bo"
  expect next([passed_over]) is none
  expect next([]) is none
}

test "whoever is behind catches up, and then the files go round" {
  office = [officer("ann", 1, 3), officer("bo", 2, 1), officer("cy", 3, 0, :away)]
  expect upcoming(office, 5) == ["bo", "bo", "ann", "bo", "ann"]
  expect upcoming([officer("cy", 3, 0, :away)], 5).is_empty()
}

test "officers who start level never get more than one file apart" (files: u8) {
  size = each(1, 2, 5)
  dealt = upcoming(List.filled_by(size, i => officer("{i}", i + 1, 0)), files)
  for i in 0..size {
    expect dealt.count(id => id == "{i}") == (Int(files) + size - 1 - i) / size
  }
}
