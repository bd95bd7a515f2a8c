// A contest's pens, as everyone in it sees them, and what an organizer does to them.
import calls { Edit, Seen }
import server/backend { Staff, Tx, User }
import ../share/alphabetical
import ../share/placing { Placing }
import ../share/species { Species }
import ./access
import ./account
import ./contest_spec {
  competes, is_scored, is_still_to_be_heard, mark_of, may_see, runs, saved_placing, score_of,
  speaking_number, speaks_first, status_of,
}
import ./renumbering_spec { count_the_same_pens, is_the_swap, only_swaps, the_same_pens_count }
import ./results
import ./state { Advice, Pen, State, Title }

const last_number = 999

pub type Status = state.PenStatus

pub data Details {
  title: Title,
  species: Species,
  advice: Advice,
  has_spoken_reasons: Bool = false,
}

// What an organizer can edit. The number's type has no limit, since an earlier release had none,
// and a pen that it numbered higher still has to be editable.
pub data NumberedDetails { number: Int, details: Details }

// A pen as an organizer saw it when they chose to move it on or remove it. Their screen may be out
// of date, so the page passes this back in place of an id.
pub data Heading { key id: Text, number: Int, details: Details, status: Status }

// `still_to_hear` is 0 unless the pen is hearing reasons.
pub data Turnout { cards_in: Int, cards_due: Int, still_to_hear: Int }

// A pen, with the rest of what's shown for it. These parts can change without stopping a decision.
pub data Overview {
  heading: Heading,
  is_sealed: Bool,
  turnout: Turnout?,
  my_card: Placing?,
  my_number: Int?,  // for speaking, once reasons have started
  am_heard: Bool,
  my_score: Int?,
}

spec fn Heading.is_current(self, db: State, contest_id: Str) -> Bool {
  db.pens.row((contest_id, @id)) is some(pen)
    and @number == pen.number
    and @status == pen.status
    and @details == Details {
      title: pen.title,
      species: pen.species,
      advice: pen.advice,
      has_spoken_reasons: pen.has_spoken_reasons,
    }
}

// It has the saved pen, this user's own card, and what that and their reasons scored if they
// compete and the pen has closed.
pub spec fn Overview.is_right_for(self, db: State, contest_id: Str, user_id: Str) -> Bool {
  pen_id = @heading.id
  is_contestant = competes(db, contest_id, user_id)
  may_see_card = db.cards.row((contest_id, pen_id, user_id))?.owner == user_id
    or status_of(db, contest_id, pen_id) == :closed
  @heading.is_current(db, contest_id)
    and @is_sealed == (db.seals.row((contest_id, pen_id)) is not none)
    and (if may_see_card {
      @my_card == saved_placing(db, contest_id, pen_id, user_id)
    } else {
      @my_card is none
    })
    and @my_number == speaking_number(db, contest_id, pen_id, user_id)
    and @am_heard == (db.marks.row((contest_id, pen_id, user_id)) is not none)
    and (if is_contestant and is_scored(db, contest_id, pen_id) {
      @my_score
        == (score_of(db, contest_id, pen_id, user_id) else 0)
          + (mark_of(db, contest_id, pen_id, user_id) else 0)
    } else {
      @my_score is none
    })
    and (if is_contestant {
      @turnout is none
    } else {
      @turnout is some(turnout)
        and turnout.cards_due == db.contestants(contest_id).size
        and turnout.cards_in == db.contestants(contest_id)
          .count(((id, _)) => db.cards.row((contest_id, pen_id, id)) is not none)
        and turnout.still_to_hear
          == (if @heading.status is :hearing {
            db.contestants(contest_id)
              .count(((id, _)) => is_still_to_be_heard(db, contest_id, pen_id, id))
          } else {
            0
          })
    })
}

fn details_of(pen: Pen) -> Details {
  Pen { title, species, advice, has_spoken_reasons, .. } = pen
  Details { title, species, advice, has_spoken_reasons }
}

fn heading_of(id: Str, pen: Pen) -> Heading {
  Heading { id, number: pen.number, details: details_of(pen), status: pen.status }
}

// A contestant isn't sent the turnout, or every card would send an update to every phone.
fn overview(db: State, viewer: access.Viewer, id: Str, pen: Pen) -> Overview {
  is_contestant = viewer.parts.is_contestant
  my_card = access.card(db, viewer, id, viewer.user_id)
  verdict = if is_contestant { results.revealed_verdict(db, viewer, id) } else { none }
  my_mark = results.revealed_mark(db, viewer, id, pen, viewer.user_id)
  Overview {
    heading: heading_of(id, pen),
    is_sealed: db.seals.has((viewer.contest_id, id)),
    turnout: if is_contestant { none } else { turnout_in(db, viewer.contest_id, id, pen) },
    my_card,
    my_number: number_of(db, viewer, id),
    am_heard: db.marks.has((viewer.contest_id, id, viewer.user_id)),
    my_score: verdict.map(it => results.points_for(it.official, my_card) + (my_mark else 0)),
  }
}

fn number_of(db: State, viewer: access.Viewer, pen_id: Str) -> Int? {
  order = try db.speaking_orders.get((viewer.contest_id, pen_id))
  1 + try order.find(viewer.user_id)
}

fn turnout_in(db: State, contest_id: Str, pen_id: Str, pen: Pen) -> Turnout {
  contestants = db.contestants(contest_id)
  cards_in = contestants.count(((user_id, _)) => db.cards.has((contest_id, pen_id, user_id)))
  still_to_hear = if pen.status is not :hearing {
    0
  } else {
    contestants.count(((user_id, _)) => {
      db.cards.has((contest_id, pen_id, user_id))
        and not db.marks.has((contest_id, pen_id, user_id))
    })
  }

  Turnout { cards_in, cards_due: contestants.size, still_to_hear }
}

export query list(user: User, db: State, contest_id: Text) -> List<Overview> {
  claim succeeds == may_see(db, contest_id, user)
  claim if succeeds {
    result.map(it => it.heading.id) == db.pens_in(contest_id).map(((id, _)) => id)
  }

  claim if succeeds {
    every it in result { it.is_right_for(db, contest_id, user.id) }
  }

  viewer = access.viewer(db, user, contest_id)
  db.pens_in(viewer.contest_id).map(((id, pen)) => overview(db, viewer, id, pen))
}

export query one(user: User, db: State, contest_id: Text, pen_id: Text) -> Overview {
  claim succeeds
    == (may_see(db, contest_id, user) and db.pens.row((contest_id, pen_id)) is not none)
  claim if succeeds {
    result.heading.id == pen_id and result.is_right_for(db, contest_id, user.id)
  }

  viewer = access.viewer(db, user, contest_id)
  overview(db, viewer, pen_id, access.pen(db, viewer, pen_id))
}

// Returns none if every number is taken.
fn next_number(taken: [Int]) -> Int? {
  claim if result is some(number) { not taken.has(number) and number <= 999 }
  claim if (taken.max() else 0) < 999 {
    result == (taken.max() else 0) + 1
  } else if result is some(number) {
    number >= 1 and every lower in 1..number { taken.has(lower) }
  } else {
    every number in 1..=999 { taken.has(number) }
  }

  highest = taken.max() else 0
  if highest < last_number { return highest + 1 }
  for number in 1..=last_number {
    if not taken.has(number) { return number }
  }

  none
}

// Returns the pen's id.
export mutation add(
  _: Staff,
  edit db: State,
  edit tx: Tx,
  contest_id: Text,
  details: Details,
) -> Text {
  _ = access.contest_to_run(db, tx, contest_id)
  number = next_number(db.pens_in(contest_id).map(((_, pen)) => pen.number))
    else fail calls.invalid("Every pen number from 1 to {last_number} is taken.")
  Details { title, species, advice, has_spoken_reasons } = details
  id = tx.new_id()
  db.pens.insert((contest_id, id), Pen { number, title, species, advice, has_spoken_reasons })

  id
}

// `swaps_with` is the id of the pen that the form said would take this one's old number, so that no
// other pen is renumbered without warning.
export mutation update(
  _: Staff,
  edit db: State,
  edit tx: Tx,
  contest_id: Text,
  pen_id: Text,
  swaps_with: Text?,
  change: Edit<NumberedDetails>,
) -> NumberedDetails {
  spec key = (contest_id, pen_id)

  claim if (old db).has_unique_numbers() {
    succeeds
      == (runs(old db, contest_id, old tx)
        and (old db).pens.row(key) is some(was)
        and was.status is not :closed
        and change.over(NumberedDetails {
          number: was.number,
          details: details_of(was),
        }) returns typed
        and (was.status is not :hearing or typed.details.has_spoken_reasons)
        and (typed.number == was.number or 1 <= typed.number <= 999)
        and is_the_swap(old db, key, typed.number, swaps_with))
  }

  // The pen gets what was typed, and stays at its stage.
  claim if succeeds {
    (old db).pens.row(key) is some(was)
      and change.over(NumberedDetails {
        number: was.number,
        details: details_of(was),
      }) returns typed
      and result == typed
      and Heading {
        id: pen_id,
        number: typed.number,
        details: typed.details,
        status: was.status,
      }.is_current(db, contest_id)
  }

  claim if succeeds and (old db).has_unique_numbers() { only_swaps(old db, db, key, result.number) }

  // Orders, cards, speaking numbers and marks stay with their pens.
  claim identical(db, State { ..old db, pens: db.pens })

  // The standings come from these pens alone, and from rows that are left as they were.
  claim if succeeds and (old db).has_unique_numbers() {
    every id: Text { count_the_same_pens(old db, db, id) }
  }

  pen = access.pen_to_run(db, tx, contest_id, pen_id)
  edited = change.over(NumberedDetails { number: pen.number, details: details_of(pen) })
  Details { title, species, advice, has_spoken_reasons } = edited.details
  if pen.status is :hearing and not has_spoken_reasons {
    fail calls.invalid("Pen {pen.number} is hearing reasons, so they can't be turned off.")
  }

  number = edited.number
  if number != pen.number and not 1 <= number <= last_number {
    fail calls.invalid("Enter a whole number from 1 to {last_number}.", field: "number")
  }

  holder =
    db.pens_in(contest_id).first_where(((id, other)) => id != pen_id and other.number == number)
  if holder?.1.status == :closed {
    fail calls.invalid("Pen {number} has closed, so its number can't be taken.", field: "number")
  }

  if holder?.0 != swaps_with {
    fail calls.invalid(
      "The pens have changed since you saw them. Check this number, and save again.",
      field: "number",
    )
  }

  if holder is some((id, other)) {
    db.pens.put((contest_id, id), Pen { ..other, number: pen.number })
  }

  db.pens.put((contest_id, pen_id), Pen {
    ..pen,
    number,
    title,
    species,
    advice,
    has_spoken_reasons,
  })

  proof if (old db).has_unique_numbers() {
    prove every id: Text { count_the_same_pens(old db, db, id) } by {
      the_same_pens_count(old db, db, id)
    }
  }

  edited
}

spec fn only_sets_status(before: State, after: State, key: (Text, Text), status: Status) -> Bool {
  before.pens.row(key) is some(pen)
    and after.pens.row(key) == Pen { ..pen, status }
    and after.pens.differs_only_at(before.pens, key)
    and identical(after, State { ..before, pens: after.pens })
}

export mutation open(_: Staff, edit db: State, edit tx: Tx, contest_id: Text, seen: Seen<Heading>) {
  claim succeeds
    == (runs(old db, contest_id, old tx)
      and seen.value.is_current(old db, contest_id)
      and seen.value.status is :waiting)
  claim if succeeds {
    only_sets_status(old db, db, (contest_id, seen.value.id), :open)
  }

  pen_id = seen.value.id
  pen = access.pen_to_run(db, tx, contest_id, pen_id)
  if pen.status is :open { fail calls.invalid("Pen {pen.number} is already open.") }
  if pen.status is :hearing {
    fail calls.invalid("Pen {pen.number} is already hearing reasons.")
  }

  seen.check_unchanged(heading_of(pen_id, pen))
  db.pens.put((contest_id, pen_id), Pen { ..pen, status: :open })
}

// This makes the cards and the order final, so it can't be undone.
export mutation start_reasons(
  _: Staff,
  edit db: State,
  edit tx: Tx,
  contest_id: Text,
  seen: Seen<Heading>,
) {
  spec key = (contest_id, seen.value.id)
  claim succeeds
    == (runs(old db, contest_id, old tx)
      and seen.value.is_current(old db, contest_id)
      and seen.value.status is :open
      and seen.value.details.has_spoken_reasons
      and (old db).seals.row(key) is not none)
  claim if succeeds {
    only_sets_status(State { ..old db, speaking_orders: db.speaking_orders }, db, key, :hearing)
      and db.speaking_orders.differs_only_at(old db.speaking_orders, key)
  }

  // Each card gets one number, and no number is left over.
  claim if succeeds {
    db.speaking_orders.row(key) is some(order) and every id: Text {
      order.count(it => it == id) == if db.cards.row((key.0, key.1, id)) is none { 0 } else { 1 }
    }
  }

  claim if succeeds and db.speaking_orders.row(key) is some(order) {
    every i in 0..order.size, j in 0..i { speaks_first(db, order[j], order[i]) }
  }

  pen_id = seen.value.id
  pen = access.pen_to_run(db, tx, contest_id, pen_id)
  if not pen.has_spoken_reasons {
    fail calls.invalid("Pen {pen.number} has no spoken reasons.")
  }

  if pen.status is :waiting { fail calls.invalid("Pen {pen.number} hasn't been opened.") }
  if pen.status is :hearing {
    fail calls.invalid("Pen {pen.number} is already hearing reasons.")
  }

  if not db.seals.has((contest_id, pen_id)) {
    fail calls.invalid("Pen {pen.number} can't start reasons until the judge has sealed its order.")
  }

  seen.check_unchanged(heading_of(pen_id, pen))
  db.speaking_orders.put((contest_id, pen_id), speaking_order(db, contest_id, pen_id))
  db.pens.put((contest_id, pen_id), Pen { ..pen, status: :hearing })
}

// Those who are withdrawn get a number too, in case they're reinstated.
fn speaking_order(db: State, contest_id: Str, pen_id: Str) -> List<Text> {
  claim every id: Text {
    result.count(it => it == id)
      == if db.cards.row((contest_id, pen_id, id)) is none { 0 } else { 1 }
  }

  claim every i in 0..result.size, j in 0..i { speaks_first(db, result[j], result[i]) }

  keys = db.cards.all().under((contest_id, pen_id)).keys()
  ids = keys.map(key => key.2)
  prove every i in 0..ids.size, j in 0..i { ids[j] < ids[i] }
  prove every id: Text {
    ids.has(id) == (db.cards.row((contest_id, pen_id, id)) is not none)
  }

  prove every id: Text {
    ids.count(it => it == id) == if ids.has(id) { 1 } else { 0 }
  }

  ids.sorted_by(id => alphabetical.person_key(account.name_of(db, id), id))
}

// This shows everyone the order, the cards and any marks, so it can't be undone.
export mutation close(
  _: Staff,
  edit db: State,
  edit tx: Tx,
  contest_id: Text,
  seen: Seen<Heading>,
) {
  claim succeeds
    == (runs(old db, contest_id, old tx)
      and seen.value.is_current(old db, contest_id)
      and seen.value.status
        == (if seen.value.details.has_spoken_reasons { :hearing } else { :open })
      and (old db).seals.row((contest_id, seen.value.id)) is not none)
  claim if succeeds {
    only_sets_status(old db, db, (contest_id, seen.value.id), :closed)
  }

  pen_id = seen.value.id
  pen = access.pen_to_run(db, tx, contest_id, pen_id)
  if pen.status is :waiting { fail calls.invalid("Pen {pen.number} hasn't been opened.") }
  if pen.status is :open and pen.has_spoken_reasons {
    fail calls.invalid("Pen {pen.number} has spoken reasons, so start those before you close it.")
  }

  if not db.seals.has((contest_id, pen_id)) {
    fail calls.invalid("Pen {pen.number} can't close until the judge has sealed its order.")
  }

  seen.check_unchanged(heading_of(pen_id, pen))
  db.pens.put((contest_id, pen_id), Pen { ..pen, status: :closed })
}

export mutation remove(
  _: Staff,
  edit db: State,
  edit tx: Tx,
  contest_id: Text,
  seen: Seen<Heading>,
) {
  claim if succeeds {
    every id: Text { db.marks.row((contest_id, seen.value.id, id)) is none }
  }

  pen_id = seen.value.id
  pen = access.pen_to_run(db, tx, contest_id, pen_id)
  seen.check_unchanged(heading_of(pen_id, pen))
  db.pens.remove((contest_id, pen_id))
  db.seals.remove((contest_id, pen_id))
  db.speaking_orders.remove((contest_id, pen_id))
  _ = db.cards.remove_range(:under((contest_id, pen_id)))
  _ = db.marks.remove_range(:under((contest_id, pen_id)))
}
