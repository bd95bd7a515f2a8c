// The judge seals a pen's order and its cuts.
import calls { Seen }
import server/backend { Tx, User }
import server/private_rows { Private }
import ../share/scoring { Official }
import ./access
import ./contest_spec { judges, may_see, saved_seal, status_of }
import ./state { Reasons, State }

pub data Verdict { official: Official, reasons: Reasons }

// What was sealed, if this user sealed it or the pen has closed.
pub spec fn verdict_for(db: State, contest_id: Str, pen_id: Str, user_id: Str) -> Verdict? {
  saved = try saved_seal(db, contest_id, pen_id)
  is_theirs = db.seals.row((contest_id, pen_id))?.owner == user_id
  if not is_theirs and status_of(db, contest_id, pen_id) != :closed { return none }
  Verdict { official: saved.official, reasons: saved.reasons }
}

// Returns none if nothing is sealed, or if the viewer may not see it yet.
pub fn visible_verdict(db: State, viewer: access.Viewer, pen_id: Str) -> Verdict? {
  seal = try access.seal(db, viewer, pen_id)
  Verdict { official: seal.official, reasons: seal.reasons }
}

export query verdict(user: User, db: State, contest_id: Text, pen_id: Text) -> Verdict? {
  claim succeeds == may_see(db, contest_id, user)
  claim if succeeds { result == verdict_for(db, contest_id, pen_id, user.id) }

  visible_verdict(db, access.viewer(db, user, contest_id), pen_id)
}

// `replaces` is what the judge was shown, so a forgotten tab can't undo a later correction.
export mutation seal(
  user: User,
  edit db: State,
  edit tx: Tx,
  contest_id: Text,
  pen_id: Text,
  replaces: Seen<Verdict?>,
  verdict: Verdict,
) {
  claim if succeeds {
    saved_seal(db, contest_id, pen_id) is some(saved)
      and saved.official == verdict.official
      and saved.reasons == verdict.reasons
  }

  // The judge is only refused if the pen has gone, closed or started its reasons, or if their
  // screen was out of date.
  claim succeeds
    == (judges(old db, contest_id, user.id)
      and status_of(old db, contest_id, pen_id) is some(:waiting | :open)
      and replaces.value == verdict_for(old db, contest_id, pen_id, user.id))

  // Nothing else is saved but that they've sealed, so there's no copy for others to find.
  claim db.seals.differs_only_at(old db.seals, (contest_id, pen_id))
  claim identical(db, State { ..old db, seals: db.seals, insiders: db.insiders })

  viewer = access.viewer(db, user, contest_id)
  access.check_may_seal(db, viewer, pen_id)
  replaces.check_unchanged(visible_verdict(db, viewer, pen_id))
  sealed = state.Seal { official: verdict.official, reasons: verdict.reasons }
  db.seals.put((contest_id, pen_id), Private(user.id, sealed))
  db.insiders.put((contest_id, user.id), tx.now)
}
