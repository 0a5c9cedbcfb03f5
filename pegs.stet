// Pegged series can differ by a trace, as when their table was estimated in floats. A sample that
// hedges one with another then only keeps its risk of 0 if they have the very same vector.

import ./directions { Directions }
import ./goal { Goal }

// Gives one vector, or its opposite, to all the pegged series that perfect hedges link together.
pub fn joined(take targets: Directions, goal: Goal) -> Directions {
  // Each series takes the vector of the first one that it's linked to.
  var leaders = List.filled_by(targets.vectors.size, row => Size(row))
  for aim in goal.aims {
    if aim.risk > 0.0 { continue }
    for at, a in aim.terms {
      for b in aim.terms[..at] {
        (first, second) = (min(leaders[a.row], leaders[b.row]), max(leaders[a.row], leaders[b.row]))
        if first == second or not goal.original.are_pegged(a.row, b.row) { continue }
        leaders = leaders.map(leader => if leader == second { first } else { leader })
      }
    }
  }

  for row, leader in leaders {
    sign = goal.original.row(row)[leader].sign()
    targets.vectors[row] = targets.vectors[leader].map(loading => sign * loading)
  }

  targets
}
