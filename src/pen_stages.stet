// An organizer moves a pen on, from waiting to open, to hearing reasons if it has them, to closed.
part of pens

import ./contest_spec { speaks_first }

type Step = open | start_reasons | close

// Why a pen that hasn't closed can't take this step. The first row that matches is the answer.
table refusal(step: Step, status: PenStatus, is_spoken: Bool, is_sealed: Bool) -> Str? {
  :open                   | :waiting | _     | _     => none
  :open                   | :open    | _     | _     => "is already open"
  :open or :start_reasons | :hearing | _     | _     => "is already hearing reasons"
  :start_reasons          | _        | false | _     => "has no spoken reasons"
  _                       | :waiting | _     | _     => "hasn't been opened"
  :close                  | :open    | true  | _     => "has spoken reasons, so start those before you close it"
  :start_reasons          | _        | _     | false => "can't start reasons until the judge has sealed its order"
  :close                  | _        | _     | false => "can't close until the judge has sealed its order"
  _                       | _        | _     | _     => none
}

// Returns the saved pen, if this organizer may take the step and their screen was up to date.
fn pen_ready_for(step: Step, db: State, tx: Tx, contest_id: Str, seen: Seen<Heading>) -> Pen {
  pen_id = seen.value.id
  pen = access.pen_to_run(db, tx, contest_id, pen_id)
  is_sealed = db.seals.has((contest_id, pen_id))
  if refusal(step, pen.status, pen.has_spoken_reasons, is_sealed) is some(reason) {
    fail calls.invalid("Pen {pen.number} {reason}.")
  }

  seen.check_unchanged(heading_of(pen_id, pen))
  pen
}

spec fn only_sets_status(
  before: State,
  after: State,
  key: (Text, Text),
  status: PenStatus,
) -> Bool {
  before.pens.row(key) is some(pen)
    and after.pens.row(key) == Pen { ..pen, status }
    and after.pens.differs_only_at(before.pens, key)
    and identical(after, State { ..before, pens: after.pens })
}

export mutation open(_: Staff, edit db: State, edit tx: Tx, contest_id: Text, seen: Seen<Heading>) {
  claim succeeds
    == (runs(old db, contest_id, old tx)
      and seen.value.is_current(old db, contest_id)
      and seen.value.status is :waiting)
  claim if succeeds {
    only_sets_status(old db, db, (contest_id, seen.value.id), :open)
  }

  pen_id = seen.value.id
  pen = pen_ready_for(:open, db, tx, contest_id, seen)
  db.pens.put((contest_id, pen_id), Pen { ..pen, status: :open })
}

// This makes the cards and the order final, so it can't be undone.
export mutation start_reasons(
  _: Staff,
  edit db: State,
  edit tx: Tx,
  contest_id: Text,
  seen: Seen<Heading>,
) {
  spec key = (contest_id, seen.value.id)
  claim succeeds
    == (runs(old db, contest_id, old tx)
      and seen.value.is_current(old db, contest_id)
      and seen.value.status is :open
      and seen.value.details.has_spoken_reasons
      and (old db).seals.row(key) is not none)
  claim if succeeds {
    only_sets_status(State { ..old db, speaking_orders: db.speaking_orders }, db, key, :hearing)
      and db.speaking_orders.differs_only_at(old db.speaking_orders, key)
  }

  // Each card gets one number, and no number is left over.
  claim if succeeds {
    db.speaking_orders.row(key) is some(order) and every id: Text {
      order.count(it => it == id) == if db.cards.row((key.0, key.1, id)) is none { 0 } else { 1 }
    }
  }

  claim if succeeds and db.speaking_orders.row(key) is some(order) {
    every i in 0..order.size, j in 0..i { speaks_first(db, order[j], order[i]) }
  }

  pen_id = seen.value.id
  pen = pen_ready_for(:start_reasons, db, tx, contest_id, seen)
  db.speaking_orders.put((contest_id, pen_id), speaking_order.work_out(db, contest_id, pen_id))
  db.pens.put((contest_id, pen_id), Pen { ..pen, status: :hearing })
}

// This shows everyone the order, the cards and any marks, so it can't be undone.
export mutation close(
  _: Staff,
  edit db: State,
  edit tx: Tx,
  contest_id: Text,
  seen: Seen<Heading>,
) {
  claim succeeds
    == (runs(old db, contest_id, old tx)
      and seen.value.is_current(old db, contest_id)
      and seen.value.status
        == (if seen.value.details.has_spoken_reasons { :hearing } else { :open })
      and (old db).seals.row((contest_id, seen.value.id)) is not none)
  claim if succeeds {
    only_sets_status(old db, db, (contest_id, seen.value.id), :closed)
  }

  pen_id = seen.value.id
  pen = pen_ready_for(:close, db, tx, contest_id, seen)
  db.pens.put((contest_id, pen_id), Pen { ..pen, status: :closed })
}
