// Listing contests, and setting one up.
import time
import server/backend { After, Staff, Tx, User }
import ./access
import ./access { Parts, Viewer }
import ./contest_spec { competes, judges, may_see, organizes }
import ./entry_code
import ./state { Contest, State, Title, Venue }

pub data Details { title: Title, venue: Venue, date: time.Date }

// `entry_code` is only there for an organizer.
pub data Summary {
  key id: Text,
  details: Details,
  parts: Parts,
  judge: Text?,
  contestant_count: Int,
  entry_code: Text?,
}

// It has just the parts that this user plays, and the code only if they're an organizer. It names a
// judge exactly when one has been appointed who still has an account.
spec fn Summary.is_right_for(self, db: State, user: User) -> Bool {
  @parts.is_organizer == organizes(db, @id, user)
    and @parts.is_judge == judges(db, @id, user.id)
    and @parts.is_contestant == competes(db, @id, user.id)
    and (@entry_code is not none) == organizes(db, @id, user)
    and @judge == if db.contests.row(@id)?.judge_id is some(id) { db.names.row(id) } else { none }
}

pub fn details_of(contest: Contest) -> Details {
  Details { title: contest.title, venue: contest.venue, date: contest.date }
}

// A judge can be appointed while they're only invited, and their account goes if that's withdrawn.
fn judge_name(db: State, contest: Contest) -> Text? { db.names.get(try contest.judge_id) }

pub fn summary(db: State, viewer: Viewer) -> Summary {
  Summary {
    id: viewer.contest_id,
    details: details_of(viewer.contest),
    parts: viewer.parts,
    judge: judge_name(db, viewer.contest),
    contestant_count: db.contestants(viewer.contest_id).size,
    entry_code: viewer.entry_code(),
  }
}

// The latest date comes first.
export query list(user: User, db: State) -> List<Summary> {
  claim succeeds and every id: Text { result.any(it => it.id == id) == may_see(db, id, user) }
  claim succeeds and every it in result { it.is_right_for(db, user) }

  summaries = access.viewers(db, user).map(viewer => summary(db, viewer))
  summaries.sorted_by(it => it.details.date).reversed()
}

export query one(user: User, db: State, contest_id: Text) -> Summary {
  claim succeeds == may_see(db, contest_id, user)
  claim if succeeds { result.id == contest_id and result.is_right_for(db, user) }

  summary(db, access.viewer(db, user, contest_id))
}

// A transaction can't draw random numbers, so the code is made first. Returns the contest's id.
export mutation create(_: Staff, details: Details) -> After<NewContest, Text> {
  After(NewContest { details, entry_code: entry_code.random() })
}

data NewContest { details: Details, entry_code: Text }

NewContest is backend.Change {
  fn save(self, _: Staff, edit db: State, edit tx: Tx) -> Text {
    id = tx.new_id()
    Details { title, venue, date } = @details
    db.contests.insert(id, Contest { title, venue, date, entry_code: @entry_code })
    id
  }
}
