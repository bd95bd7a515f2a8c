// Which number a new pen gets, and how a pen takes another.
import calls
import ./state { Pen, State }

const last_number = 999

pub fn for_a_new_pen(db: State, contest_id: Str) -> Int {
  next_number(db.pens_in(contest_id).map(((_, pen)) => pen.number))
    else fail calls.invalid("Every pen number from 1 to {last_number} is taken.")
}

// Returns none if every number is taken.
fn next_number(taken: [Int]) -> Int? {
  claim if result is some(number) { not taken.has(number) and number <= 999 }
  claim if (taken.max() else 0) < 999 {
    result == (taken.max() else 0) + 1
  } else if result is some(number) {
    number >= 1 and every lower in 1..number { taken.has(lower) }
  } else {
    every number in 1..=999 { taken.has(number) }
  }

  highest = taken.max() else 0
  if highest < last_number { return highest + 1 }
  for number in 1..=last_number {
    if not taken.has(number) { return number }
  }

  none
}

// Frees `number` for the pen that's being edited. Any other pen that has it gets `old_number`, but
// only if that's the pen in `swaps_with`.
pub fn make_way(
  edit db: State,
  contest_id: Str,
  pen_id: Str,
  old_number: Int,
  number: Int,
  swaps_with: Text?,
) {
  if number != old_number and not 1 <= number <= last_number {
    fail calls.invalid("Enter a whole number from 1 to {last_number}.", field: "number")
  }

  holder =
    db.pens_in(contest_id).first_where(((id, other)) => id != pen_id and other.number == number)
  if holder?.1.status == :closed {
    fail calls.invalid("Pen {number} has closed, so its number can't be taken.", field: "number")
  }

  if holder?.0 != swaps_with {
    fail calls.invalid(
      "The pens have changed since you saw them. Check this number, and save again.",
      field: "number",
    )
  }

  if holder is some((id, other)) {
    db.pens.put((contest_id, id), Pen { ..other, number: old_number })
  }
}
