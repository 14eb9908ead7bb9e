// Whose turn it is.

// If someone is both away and has stepped aside, it's the stepping aside that lasts.
pub type Eligibility = eligible | away | stepped_aside

// Where one officer stands when a file is dealt. `place` is where they come in the fixed order.
pub data Standing {
  officer_id: Text,
  place: Int,
  count: Int,
  eligibility: Eligibility,
  credit: Int = 0,
}

pub fn Standing.total(self) -> Int { @count + @credit }

// Returns who gets the file, or none if it has to wait.
pub fn next(standings: [Standing]) -> Standing? {
  claim (result is none) == (every officer in standings { officer.eligibility != :eligible })
  claim if result is some(chosen) { standings.has(chosen) and chosen.eligibility == :eligible }

  // Nobody else who could take it has a lower total, or the same and an earlier place.
  claim if result is some(chosen) {
    every other in standings {
      if other.eligibility == :eligible {
        chosen.count + chosen.credit < other.count + other.credit
          or (chosen.count + chosen.credit == other.count + other.credit
            and chosen.place <= other.place)
      }
    }
  }

  standings.filter(it => it.eligibility == :eligible).min_by(it => (it.total(), it.place))
}

// Returns who would get each of the next `files` new files, if nothing else changed.
pub fn upcoming(take standings: List<Standing>, files: Int) -> List<Text> {
  var officer_ids = List<Text>()
  for _ in 0..files {
    chosen = next(standings) else break
    for edit officer in standings {
      if officer.officer_id == chosen.officer_id { officer.count += 1 }
    }

    officer_ids.push(chosen.officer_id)
  }

  officer_ids
}
