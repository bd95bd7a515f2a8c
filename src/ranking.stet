// How totals become places.

// Equal totals share a place, and the next place is skipped, as in 1st, 1st, 3rd.
pub fn place_among(totals: [Int], total: Int) -> Int { 1 + totals.count(other => other > total) }

pub proof fn the_best_total_comes_first(totals: [Int], total: Int) {
  claim (place_among(totals, total) == 1) == every other in totals { other <= total }
}

// `lower` is the next total down from `higher`, so it's one place further on for each who tied
// there.
pub proof fn a_tie_skips_places(totals: [Int], higher: Int, lower: Int) {
  require higher > lower, every other in totals { not (lower < other < higher) }

  claim place_among(totals, lower)
    == place_among(totals, higher) + totals.count(other => other == higher)
}

pub proof fn more_points_always_place_higher(totals: [Int], higher: Int, lower: Int) {
  claim if totals.has(higher) and higher > lower {
    place_among(totals, higher) < place_among(totals, lower)
  }
}

expect [90, 97, 97, 40].map(total => place_among([90, 97, 97, 40], total)) == [3, 1, 1, 4]
