// How totals become places.

// `marks` is the part of the total that's for spoken reasons.
pub data Points { total: Int, marks: Int = 0 }

fn Points.beats(self, other: Points) -> Bool {
  @total > other.total or (@total == other.total and @marks > other.marks)
}

// Marks split equal totals. Those who are equal in both share a place, and the next place is
// skipped, as in 1st, 1st, 3rd.
pub fn place_among(everyone: [Points], points: Points) -> Int {
  1 + everyone.count(other => other.beats(points))
}

pub proof fn the_best_comes_first(everyone: [Points], points: Points) {
  claim (place_among(everyone, points) == 1) == every other in everyone {
    other.total <= points.total and (other.total < points.total or other.marks <= points.marks)
  }
}

// `lower` is the next down from `higher`, so it's one place further on for each who tied there.
pub proof fn a_tie_skips_places(everyone: [Points], higher: Points, lower: Points) {
  require higher.beats(lower),
    every other in everyone { not (higher.beats(other) and other.beats(lower)) }

  claim place_among(everyone, lower)
    == place_among(everyone, higher) + everyone.count(other => other == higher)
}

// No number of marks makes up for a lower total.
pub proof fn more_points_always_place_higher(everyone: [Points], higher: Points, lower: Points) {
  claim if everyone.has(higher) and higher.total > lower.total {
    place_among(everyone, higher) < place_among(everyone, lower)
  }
}

test "a higher total places higher, and marks only split equal ones" {
  plain = [90, 97, 97, 40].map(total => Points { total })
  expect plain.map(it => place_among(plain, it)) == [3, 1, 1, 4]
  marked = [(90, 50), (97, 1), (97, 2), (97, 1)].map(((total, marks)) => Points { total, marks })
  expect marked.map(it => place_among(marked, it)) == [4, 2, 1, 2]
}
