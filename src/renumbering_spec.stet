// What changing a pen's number has to do, for the claims in pen_editing.stet. None of this runs.
import ./contest_spec { marked_pens, scored_pens, status_of }
import ./state { Pen, State }

// Whether `other` is another pen in the same contest as `key`, and has this number.
spec fn is_in_the_way(db: State, key: (Text, Text), number: Int, other: (Text, Text)) -> Bool {
  other.0 == key.0 and other != key and db.pens.row(other)?.number == number
}

// `swaps_with` is the pen that has the number, and that hasn't closed, or is none if there's none.
pub spec fn is_the_swap(db: State, key: (Text, Text), number: Int, swaps_with: Text?) -> Bool {
  if swaps_with is some(id) {
    is_in_the_way(db, key, number, (key.0, id)) and status_of(db, key.0, id) != :closed
  } else {
    every other: (Text, Text) { not is_in_the_way(db, key, number, other) }
  }
}

// A pen that had the number gets the edited pen's old one, and nothing else about the others
// changes.
pub spec fn only_swaps(before: State, after: State, key: (Text, Text), number: Int) -> Bool {
  every other: (Text, Text) {
    if is_in_the_way(before, key, number, other) {
      before.pens.row(key) is some(edited)
        and before.pens.row(other) is some(pen)
        and after.pens.row(other) == Pen { ..pen, number: edited.number }
    } else {
      other == key or after.pens.row(other) == before.pens.row(other)
    }
  }
}

pub spec fn count_the_same_pens(a: State, b: State, contest_id: Str) -> Bool {
  if a.pens_in(contest_id) returns _ and b.pens_in(contest_id) returns _ {
    scored_pens(b, contest_id) == scored_pens(a, contest_id)
      and marked_pens(b, contest_id) == marked_pens(a, contest_id)
  } else {
    true
  }
}

// Only one order of the closed pens is by number, so moving the others leaves it as it was.
pub proof fn the_same_pens_count(a: State, b: State, contest_id: Text) {
  require a.has_unique_pen_numbers() and b.has_unique_pen_numbers()
  require identical(b, State { ..a, pens: b.pens })
  require every key: (Text, Text) {
    if a.pens.row(key)?.status == :closed or b.pens.row(key)?.status == :closed {
      identical(a.pens.row(key), b.pens.row(key))
    }
  }

  claim count_the_same_pens(a, b, contest_id)

  if a.pens_in(contest_id) returns was and b.pens_in(contest_id) returns now {
    prove every found in was {
      if found.1.status is :closed { now.any(it => identical(it, found)) }
    }

    prove every found in now {
      if found.1.status is :closed { was.any(it => identical(it, found)) }
    }

    same_members_sorted(
      scored_pens(b, contest_id),
      scored_pens(a, contest_id),
      (x, y) => x.1.number < y.1.number,
    )
    same_members_sorted(
      marked_pens(b, contest_id),
      marked_pens(a, contest_id),
      (x, y) => x.1.number < y.1.number,
    )
  }
}
