// An organizer adds, edits and removes pens.
part of pens

import calls { Edit }
import ./renumbering_spec { count_the_same_pens, is_the_swap, only_swaps, the_same_pens_count }

const last_number = 999

// What an organizer can edit. The number's type has no limit, since an earlier release had none,
// and a pen that it numbered higher still has to be editable.
pub data NumberedDetails { number: Int, details: Details }

// Returns none if every number is taken.
fn next_number(taken: [Int]) -> Int? {
  claim if result is some(number) { not taken.has(number) and number <= 999 }
  claim if (taken.max() else 0) < 999 {
    result == (taken.max() else 0) + 1
  } else if result is some(number) {
    number >= 1 and every lower in 1..number { taken.has(lower) }
  } else {
    every number in 1..=999 { taken.has(number) }
  }

  highest = taken.max() else 0
  if highest < last_number { return highest + 1 }
  for number in 1..=last_number {
    if not taken.has(number) { return number }
  }

  none
}

// Returns the pen's id.
export mutation add(
  _: Staff,
  edit db: State,
  edit tx: Tx,
  contest_id: Text,
  details: Details,
) -> Text {
  _ = access.contest_to_run(db, tx, contest_id)
  number = next_number(db.pens_in(contest_id).map(((_, pen)) => pen.number))
    else fail calls.invalid("Every pen number from 1 to {last_number} is taken.")
  Details { title, species, advice, has_spoken_reasons } = details
  id = tx.new_id()
  db.pens.insert((contest_id, id), Pen { number, title, species, advice, has_spoken_reasons })

  id
}

// `swaps_with` is the id of the pen that the form said would take this one's old number, so that no
// other pen is renumbered without warning.
export mutation update(
  _: Staff,
  edit db: State,
  edit tx: Tx,
  contest_id: Text,
  pen_id: Text,
  swaps_with: Text?,
  change: Edit<NumberedDetails>,
) -> NumberedDetails {
  spec key = (contest_id, pen_id)

  claim if (old db).has_unique_numbers() {
    succeeds
      == (runs(old db, contest_id, old tx)
        and (old db).pens.row(key) is some(was)
        and was.status is not :closed
        and change.over(NumberedDetails {
          number: was.number,
          details: details_of(was),
        }) returns typed
        and (was.status is not :hearing or typed.details.has_spoken_reasons)
        and (typed.number == was.number or 1 <= typed.number <= 999)
        and is_the_swap(old db, key, typed.number, swaps_with))
  }

  // The pen gets what was typed, and stays at its stage.
  claim if succeeds {
    (old db).pens.row(key) is some(was)
      and change.over(NumberedDetails {
        number: was.number,
        details: details_of(was),
      }) returns typed
      and result == typed
      and Heading {
        id: pen_id,
        number: typed.number,
        details: typed.details,
        status: was.status,
      }.is_current(db, contest_id)
  }

  claim if succeeds and (old db).has_unique_numbers() { only_swaps(old db, db, key, result.number) }

  // Orders, cards, speaking numbers and marks stay with their pens.
  claim identical(db, State { ..old db, pens: db.pens })

  // The standings come from these pens alone, and from rows that are left as they were.
  claim if succeeds and (old db).has_unique_numbers() {
    every id: Text { count_the_same_pens(old db, db, id) }
  }

  pen = access.pen_to_run(db, tx, contest_id, pen_id)
  edited = change.over(NumberedDetails { number: pen.number, details: details_of(pen) })
  Details { title, species, advice, has_spoken_reasons } = edited.details
  if pen.status is :hearing and not has_spoken_reasons {
    fail calls.invalid("Pen {pen.number} is hearing reasons, so they can't be turned off.")
  }

  number = edited.number
  if number != pen.number and not 1 <= number <= last_number {
    fail calls.invalid("Enter a whole number from 1 to {last_number}.", field: "number")
  }

  holder =
    db.pens_in(contest_id).first_where(((id, other)) => id != pen_id and other.number == number)
  if holder?.1.status == :closed {
    fail calls.invalid("Pen {number} has closed, so its number can't be taken.", field: "number")
  }

  if holder?.0 != swaps_with {
    fail calls.invalid(
      "The pens have changed since you saw them. Check this number, and save again.",
      field: "number",
    )
  }

  if holder is some((id, other)) {
    db.pens.put((contest_id, id), Pen { ..other, number: pen.number })
  }

  db.pens.put((contest_id, pen_id), Pen {
    ..pen,
    number,
    title,
    species,
    advice,
    has_spoken_reasons,
  })

  proof if (old db).has_unique_numbers() {
    prove every id: Text { count_the_same_pens(old db, db, id) } by {
      the_same_pens_count(old db, db, id)
    }
  }

  edited
}

export mutation remove(
  _: Staff,
  edit db: State,
  edit tx: Tx,
  contest_id: Text,
  seen: Seen<Heading>,
) {
  claim if succeeds {
    every id: Text { db.marks.row((contest_id, seen.value.id, id)) is none }
  }

  pen_id = seen.value.id
  pen = access.pen_to_run(db, tx, contest_id, pen_id)
  seen.check_unchanged(heading_of(pen_id, pen))
  db.pens.remove((contest_id, pen_id))
  db.seals.remove((contest_id, pen_id))
  db.speaking_orders.remove((contest_id, pen_id))
  _ = db.cards.remove_range(:under((contest_id, pen_id)))
  _ = db.marks.remove_range(:under((contest_id, pen_id)))
}
