// The judge seals a pen's order and its cuts.
import calls { Seen }
import server/backend { Tx, User }
import server/private_rows { Private }
import ../share/scoring { Official }
import ./access
import ./contest_spec { may_see }
import ./state { Reasons, State }

pub data Verdict { official: Official, reasons: Reasons }

// Returns none if nothing is sealed, or if the viewer may not see it yet.
pub fn visible_verdict(db: State, viewer: access.Viewer, pen_id: Str) -> Verdict? {
  seal = try access.seal(db, viewer, pen_id)
  Verdict { official: seal.official, reasons: seal.reasons }
}

export query verdict(user: User, db: State, contest_id: Text, pen_id: Text) -> Verdict? {
  claim succeeds == may_see(db, contest_id, user)

  visible_verdict(db, access.viewer(db, user, contest_id), pen_id)
}

// `replaces` is what the judge was shown, so a forgotten tab can't undo a later correction.
export mutation seal(
  user: User,
  edit db: State,
  edit tx: Tx,
  contest_id: Text,
  pen_id: Text,
  replaces: Seen<Verdict?>,
  verdict: Verdict,
) {
  viewer = access.viewer(db, user, contest_id)
  access.check_may_seal(db, viewer, pen_id)
  replaces.check_unchanged(visible_verdict(db, viewer, pen_id))
  sealed = state.Seal { official: verdict.official, reasons: verdict.reasons }
  db.seals.put((contest_id, pen_id), Private(user.id, sealed))
  db.sealers.put((contest_id, user.id), tx.now)
}
