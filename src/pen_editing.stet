// An organizer adds, edits and removes pens.
part of pens

import calls { Edit }
import ./pen_numbers
import ./renumbering_spec { count_the_same_pens, is_the_swap, only_swaps, the_same_pens_count }

// What an organizer can edit. The number's type has no limit, since an earlier release had none,
// and a pen that it numbered higher still has to be editable.
pub data NumberedDetails { number: Int, details: Details }

// Returns the pen's id.
export mutation add(
  _: Staff,
  edit db: State,
  edit tx: Tx,
  contest_id: Text,
  details: Details,
) -> Text {
  _ = access.contest_to_run(db, tx, contest_id)
  number = pen_numbers.for_a_new_pen(db, contest_id)
  id = tx.new_id()
  db.pens.insert((contest_id, id), pen_with(details, number, :waiting))
  id
}

// What the form starts with, if it's up to date.
spec fn form_for(pen: Pen) -> NumberedDetails {
  NumberedDetails { number: pen.number, details: details_of(pen) }
}

// `swaps_with` is the id of the pen that the form said would take this one's old number, so that no
// other pen is renumbered without warning.
export mutation update(
  _: Staff,
  edit db: State,
  edit tx: Tx,
  contest_id: Text,
  pen_id: Text,
  swaps_with: Text?,
  change: Edit<NumberedDetails>,
) -> NumberedDetails {
  spec key = (contest_id, pen_id)

  claim if (old db).has_unique_pen_numbers() {
    succeeds
      == (runs(old db, contest_id, old tx)
        and (old db).pens.row(key) is some(was)
        and was.status is not :closed
        and change.over(form_for(was)) returns typed
        and (was.status is not :hearing or typed.details.has_spoken_reasons)
        and (typed.number == was.number or 1 <= typed.number <= 999)
        and is_the_swap(old db, key, typed.number, swaps_with))
  }

  // The pen gets what was typed, and stays at its stage.
  claim if succeeds {
    (old db).pens.row(key) is some(was)
      and change.over(form_for(was)) returns typed
      and result == typed
      and Heading {
        id: pen_id,
        number: typed.number,
        details: typed.details,
        status: was.status,
      }.is_current(db, contest_id)
  }

  claim if succeeds and (old db).has_unique_pen_numbers() {
    only_swaps(old db, db, key, result.number)
  }

  // Orders, cards, speaking numbers and marks stay with their pens.
  claim identical(db, State { ..old db, pens: db.pens })

  // The standings come from these pens alone, and from rows that are left as they were.
  claim if succeeds and (old db).has_unique_pen_numbers() {
    every id: Text { count_the_same_pens(old db, db, id) }
  }

  pen = access.pen_to_run(db, tx, contest_id, pen_id)
  edited = change.over(NumberedDetails { number: pen.number, details: details_of(pen) })
  if pen.status is :hearing and not edited.details.has_spoken_reasons {
    fail calls.invalid("Pen {pen.number} is hearing reasons, so they can't be turned off.")
  }

  pen_numbers.make_way(edit db, contest_id, pen_id, pen.number, edited.number, swaps_with)
  db.pens.put((contest_id, pen_id), pen_with(edited.details, edited.number, pen.status))
  proof if (old db).has_unique_pen_numbers() {
    prove every id: Text { count_the_same_pens(old db, db, id) } by {
      the_same_pens_count(old db, db, id)
    }
  }

  edited
}

export mutation remove(
  _: Staff,
  edit db: State,
  edit tx: Tx,
  contest_id: Text,
  seen: Seen<Heading>,
) {
  claim if succeeds {
    every id: Text { db.marks.row((contest_id, seen.value.id, id)) is none }
  }

  pen_id = seen.value.id
  pen = access.pen_to_run(db, tx, contest_id, pen_id)
  seen.check_unchanged(heading_of(pen_id, pen))
  db.pens.remove((contest_id, pen_id))
  db.seals.remove((contest_id, pen_id))
  db.speaking_orders.remove((contest_id, pen_id))
  _ = db.cards.remove_range(:under((contest_id, pen_id)))
  _ = db.marks.remove_range(:under((contest_id, pen_id)))
}
