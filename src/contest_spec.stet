// The rules in NOTES.md, as questions about the saved rows, for the server's claims. None of this
// runs. The only running code that it calls is `State.pens_in`, `alphabetical.person_key` and the
// table of ranks.
import server/backend { Tx, User }
import server/private_rows
import server/private_rows { Private }
import ../share/alphabetical
import ../share/placing { Placing }
import ../share/scoring { Mark }
import ../share/scoring_spec { cost_of_all_pairs }
import ./roles { Role }
import ./state { Pen, PenStatus, Seal, State }

// ## Who is who

pub spec fn has_entered(db: State, contest_id: Str, user_id: Str) -> Bool {
  db.entries.row((contest_id, user_id)) is not none
}

pub spec fn competes(db: State, contest_id: Str, user_id: Str) -> Bool {
  db.entries.row((contest_id, user_id)) is some(entry) and not entry.is_withdrawn
}

pub spec fn judges(db: State, contest_id: Str, user_id: Str) -> Bool {
  db.contests.row(contest_id)?.judge_id == user_id and not has_entered(db, contest_id, user_id)
}

pub spec fn organizes(db: State, contest_id: Str, user: User) -> Bool {
  user.role >= Role.organizer.rank() and not has_entered(db, contest_id, user.id)
}

// Whether this change is by one of the contest's organizers.
pub spec fn runs(db: State, contest_id: Str, tx: Tx) -> Bool {
  db.contests.row(contest_id) is not none
    and tx.role >= Role.organizer.rank()
    and not has_entered(db, contest_id, tx.user_id)
}

pub spec fn may_see(db: State, contest_id: Str, user: User) -> Bool {
  db.contests.row(contest_id) is not none
    and (organizes(db, contest_id, user)
      or judges(db, contest_id, user.id)
      or competes(db, contest_id, user.id))
}

// Whether `other_id` has entered or is judging a contest that `user_id` has entered.
pub spec fn meets_as_contestant(db: State, user_id: Str, other_id: Str) -> Bool {
  any contest_id: Text {
    db.contests.row(contest_id) is not none
      and has_entered(db, contest_id, user_id)
      and (has_entered(db, contest_id, other_id) or judges(db, contest_id, other_id))
  }
}

// ## What's saved
// These look inside any row, whoever owns it. Only a claim can call them.

pub spec fn status_of(db: State, contest_id: Str, pen_id: Str) -> PenStatus? {
  db.pens.row((contest_id, pen_id))?.status
}

pub spec fn saved_seal(db: State, contest_id: Str, pen_id: Str) -> Seal? {
  row = try db.seals.row((contest_id, pen_id))
  row.read(private_rows.read_as(row.owner))
}

pub spec fn saved_placing(db: State, contest_id: Str, pen_id: Str, user_id: Str) -> Placing? {
  row = try db.cards.row((contest_id, pen_id, user_id))
  row.read(private_rows.read_as(row.owner))?.placing
}

pub spec fn saved_mark(db: State, contest_id: Str, pen_id: Str, user_id: Str) -> Mark? {
  row = try db.marks.row((contest_id, pen_id, user_id))
  row.read(private_rows.read_as(row.owner))
}

pub spec fn speaking_number(db: State, contest_id: Str, pen_id: Str, user_id: Str) -> Int? {
  order = try db.speaking_orders.row((contest_id, pen_id))
  1 + try order.find(Text(user_id))
}

pub spec fn is_still_to_be_heard(db: State, contest_id: Str, pen_id: Str, user_id: Str) -> Bool {
  db.cards.row((contest_id, pen_id, user_id)) is not none
    and db.marks.row((contest_id, pen_id, user_id)) is none
}

// ## Speaking order

// The first would be given the lower speaking number, unless they're the same person. What
// `alphabetical` makes of a name is only tested.
pub spec fn speaks_first(db: State, id: Str, other_id: Str) -> Bool {
  alphabetical.person_key(db.names.row(id) else "", id)
    <= alphabetical.person_key(db.names.row(other_id) else "", other_id)
}

// ## Scores

// A pen counts once it has closed. The rules see to it that its order is sealed by then.
pub spec fn is_scored(db: State, contest_id: Str, pen_id: Str) -> Bool {
  status_of(db, contest_id, pen_id) == :closed and saved_seal(db, contest_id, pen_id) is not none
}

// The brief's score for someone's saved card against the saved order, or none if either is missing.
pub spec fn score_of(db: State, contest_id: Str, pen_id: Str, user_id: Str) -> Int? {
  seal = try saved_seal(db, contest_id, pen_id)
  card = try saved_placing(db, contest_id, pen_id, user_id)
  50 - cost_of_all_pairs(seal.official, card)
}

// The mark that's added to that score, or none if they weren't heard or the pen has no reasons.
pub spec fn mark_of(db: State, contest_id: Str, pen_id: Str, user_id: Str) -> Mark? {
  if db.pens.row((contest_id, pen_id))?.has_spoken_reasons != true { return none }
  saved_mark(db, contest_id, pen_id, user_id)
}

// The pens that count so far, with their ids. The claims on `pens_in` say that it has each of the
// contest's pens once, in order of number.
pub spec fn scored_pens(db: State, contest_id: Str) -> [(Text, Pen)] {
  db.pens_in(contest_id).filter(((pen_id, _)) => is_scored(db, contest_id, pen_id))
}

// The closed pens that have spoken reasons, in the same order.
pub spec fn marked_pens(db: State, contest_id: Str) -> [(Text, Pen)] {
  db.pens_in(contest_id).filter(((_, pen)) => pen.status is :closed and pen.has_spoken_reasons)
}

// ## Secrets

// The two differ at most in what's on orders, cards and marks that are other people's, in pens that
// haven't closed. That one has been sealed, handed in or given is no secret.
pub spec fn differ_only_in_secrets(a: State, b: State, user_id: Str) -> Bool {
  identical(b, State { ..a, seals: b.seals, cards: b.cards, marks: b.marks })
    and (every key: (Text, Text) {
      may_differ(a.seals.row(key), b.seals.row(key), user_id, status_of(a, key.0, key.1))
    })
    and (every key: (Text, Text, Text) {
      may_differ(a.cards.row(key), b.cards.row(key), user_id, status_of(a, key.0, key.1))
    })
    and (every key: (Text, Text, Text) {
      may_differ(a.marks.row(key), b.marks.row(key), user_id, status_of(a, key.0, key.1))
    })
}

spec fn may_differ<T>(a: Private<T>?, b: Private<T>?, user_id: Str, status: PenStatus?) -> Bool {
  if a?.owner == user_id or status == :closed { identical(a, b) } else { a?.owner == b?.owner }
}
