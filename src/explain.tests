import ./turn { Eligibility }

// Explains a deal among Ann, Bo, Cy and Di, who have these counts and eligibilities.
fn explained(rows: [(Int, Eligibility)], credits: [Int] = [0, 0, 0, 0]) -> Text {
  names = ["Ann", "Bo", "Cy", "Di"]
  officers = List.filled_by(rows.size, i => Named {
    name: names[i],
    standing: Standing {
      officer_id: "{i}",
      place: i + 1,
      count: rows[i].0,
      credit: credits[i],
      eligibility: rows[i].1,
    },
  })

  chosen = turn.next(officers.map(it => it.standing))
  why(officers, officers.first_where(it => it.standing == chosen))
}

expect explained([(4, :eligible), (3, :eligible), (5, :eligible)])
  == "Bo had the lowest total, 3, of the 3 officers who could take it."

expect explained([(4, :eligible), (3, :eligible), (3, :eligible), (3, :eligible)])
  == "Bo tied with Cy and Di for the lowest total, 3, and is earlier in the fixed order."

// Ann has the lowest count, and Cy's count is the same as Bo's.
expect explained([(1, :eligible), (5, :eligible), (5, :eligible), (2, :eligible)], credits: [
  9, 1, 2, 4,
]) == "Bo tied with Di for the lowest total, 6, and is earlier in the fixed order."

// Someone who couldn't take it isn't tied, though their count is the same.
expect explained([(3, :away), (3, :eligible), (3, :stepped_aside), (4, :eligible)])
  == "Bo had the lowest total, 3, of the 2 officers who could take it. Ann was away. Cy had stepped aside from it."

expect explained([(0, :away), (0, :away), (0, :away), (9, :eligible)])
  == "Di was the only officer who could take it. Ann, Bo and Cy were away."

expect explained([(0, :stepped_aside), (0, :stepped_aside)])
  == "Nobody could take it. Ann and Bo had stepped aside from it."

expect explained([]) == "There were no officers."
