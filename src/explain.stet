// Puts a deal into words, from the standings that were recorded with it.
import ./turn { Standing }

// One officer's standing, with their name.
pub data Named { name: Text, standing: Standing }

// Why an officer did or didn't get a file.
pub type Verdict = chosen | later_in_order | had_more | away | stepped_aside

// `chosen` is who got the file, or none if it had to wait.
pub fn verdict(officer: Standing, chosen: Standing?) -> Verdict {
  match officer.eligibility {
    :away => :away
    :stepped_aside => :stepped_aside
    :eligible if chosen?.officer_id == officer.officer_id => :chosen
    :eligible if chosen?.total() == officer.total() => :later_in_order
    :eligible => :had_more
  }
}

// `officers` is in the fixed order.
pub fn why(officers: [Named], chosen: Named?) -> Text {
  if officers.is_empty() { return "There were no officers." }

  var text = if chosen is some(winner) {
    why_them(officers, winner)
  } else {
    "Nobody could take it."
  }

  away = names_with(officers, chosen, :away)
  if not away.is_empty() {
    text.add(" {in_words(away)} {if away.size == 1 { "was" } else { "were" }} away.")
  }

  aside = names_with(officers, chosen, :stepped_aside)
  if not aside.is_empty() { text.add(" {in_words(aside)} had stepped aside from it.") }
  text
}

fn why_them(officers: [Named], winner: Named) -> Text {
  Named { name, standing } = winner
  tied = names_with(officers, winner, :later_in_order)
  could_take = officers.count(it => it.standing.eligibility == :eligible)
  if could_take == 1 {
    "{name} was the only officer who could take it."
  } else if tied.is_empty() {
    "{name} had the lowest total, {standing.total()}, of the {could_take} officers who could take it."
  } else {
    "{name} tied with {in_words(tied)} for the lowest total, {standing.total()}, and is earlier in the fixed order."
  }
}

fn names_with(officers: [Named], chosen: Named?, wanted: Verdict) -> List<Text> {
  officers.filter(it => verdict(it.standing, chosen?.standing) == wanted).map(it => it.name)
}

// Gives "Ann", "Ann and Bo" or "Ann, Bo and Cy".
fn in_words(names: [Text]) -> Text {
  if names.size < 2 { return names.join("") }
  "{names[..names.size - 1].join(", ")} and {names[names.size - 1]}"
}
