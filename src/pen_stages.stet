// An organizer moves a pen on, from waiting to open, to hearing reasons if it has them, to closed.
part of pens

import ./contest_spec { speaks_first }

spec fn only_sets_status(before: State, after: State, key: (Text, Text), status: Status) -> Bool {
  before.pens.row(key) is some(pen)
    and after.pens.row(key) == Pen { ..pen, status }
    and after.pens.differs_only_at(before.pens, key)
    and identical(after, State { ..before, pens: after.pens })
}

export mutation open(_: Staff, edit db: State, edit tx: Tx, contest_id: Text, seen: Seen<Heading>) {
  claim succeeds
    == (runs(old db, contest_id, old tx)
      and seen.value.is_current(old db, contest_id)
      and seen.value.status is :waiting)
  claim if succeeds {
    only_sets_status(old db, db, (contest_id, seen.value.id), :open)
  }

  pen_id = seen.value.id
  pen = access.pen_to_run(db, tx, contest_id, pen_id)
  if pen.status is :open { fail calls.invalid("Pen {pen.number} is already open.") }
  if pen.status is :hearing {
    fail calls.invalid("Pen {pen.number} is already hearing reasons.")
  }

  seen.check_unchanged(heading_of(pen_id, pen))
  db.pens.put((contest_id, pen_id), Pen { ..pen, status: :open })
}

// This makes the cards and the order final, so it can't be undone.
export mutation start_reasons(
  _: Staff,
  edit db: State,
  edit tx: Tx,
  contest_id: Text,
  seen: Seen<Heading>,
) {
  spec key = (contest_id, seen.value.id)
  claim succeeds
    == (runs(old db, contest_id, old tx)
      and seen.value.is_current(old db, contest_id)
      and seen.value.status is :open
      and seen.value.details.has_spoken_reasons
      and (old db).seals.row(key) is not none)
  claim if succeeds {
    only_sets_status(State { ..old db, speaking_orders: db.speaking_orders }, db, key, :hearing)
      and db.speaking_orders.differs_only_at(old db.speaking_orders, key)
  }

  // Each card gets one number, and no number is left over.
  claim if succeeds {
    db.speaking_orders.row(key) is some(order) and every id: Text {
      order.count(it => it == id) == if db.cards.row((key.0, key.1, id)) is none { 0 } else { 1 }
    }
  }

  claim if succeeds and db.speaking_orders.row(key) is some(order) {
    every i in 0..order.size, j in 0..i { speaks_first(db, order[j], order[i]) }
  }

  pen_id = seen.value.id
  pen = access.pen_to_run(db, tx, contest_id, pen_id)
  if not pen.has_spoken_reasons {
    fail calls.invalid("Pen {pen.number} has no spoken reasons.")
  }

  if pen.status is :waiting { fail calls.invalid("Pen {pen.number} hasn't been opened.") }
  if pen.status is :hearing {
    fail calls.invalid("Pen {pen.number} is already hearing reasons.")
  }

  if not db.seals.has((contest_id, pen_id)) {
    fail calls.invalid("Pen {pen.number} can't start reasons until the judge has sealed its order.")
  }

  seen.check_unchanged(heading_of(pen_id, pen))
  db.speaking_orders.put((contest_id, pen_id), speaking_order.work_out(db, contest_id, pen_id))
  db.pens.put((contest_id, pen_id), Pen { ..pen, status: :hearing })
}

// This shows everyone the order, the cards and any marks, so it can't be undone.
export mutation close(
  _: Staff,
  edit db: State,
  edit tx: Tx,
  contest_id: Text,
  seen: Seen<Heading>,
) {
  claim succeeds
    == (runs(old db, contest_id, old tx)
      and seen.value.is_current(old db, contest_id)
      and seen.value.status
        == (if seen.value.details.has_spoken_reasons { :hearing } else { :open })
      and (old db).seals.row((contest_id, seen.value.id)) is not none)
  claim if succeeds {
    only_sets_status(old db, db, (contest_id, seen.value.id), :closed)
  }

  pen_id = seen.value.id
  pen = access.pen_to_run(db, tx, contest_id, pen_id)
  if pen.status is :waiting { fail calls.invalid("Pen {pen.number} hasn't been opened.") }
  if pen.status is :open and pen.has_spoken_reasons {
    fail calls.invalid("Pen {pen.number} has spoken reasons, so start those before you close it.")
  }

  if not db.seals.has((contest_id, pen_id)) {
    fail calls.invalid("Pen {pen.number} can't close until the judge has sealed its order.")
  }

  seen.check_unchanged(heading_of(pen_id, pen))
  db.pens.put((contest_id, pen_id), Pen { ..pen, status: :closed })
}
