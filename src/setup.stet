// What an organizer can change about a contest once it exists.
import calls { Edit, Seen }
import server/backend { After, Request, Staff, Tx, User }
import server/members { Members }
import ./access
import ./contest_spec { may_see, organizes }
import ./contests
import ./contests { Details, Summary }
import ./entry_code
import ./state { Contest, database, State }

export mutation update(
  _: Staff,
  edit db: State,
  edit tx: Tx,
  contest_id: Text,
  change: Edit<Details>,
) -> Details {
  contest = access.contest_to_run(db, tx, contest_id)
  details = change.over(contests.details_of(contest))
  Details { title, venue, date } = details
  db.contests.put(contest_id, Contest { ..contest, title, venue, date })
  details
}

export mutation appoint_judge(
  _: Staff,
  edit db: State,
  edit tx: Tx,
  contest_id: Text,
  judge_id: Text,
) {
  contest = access.contest_to_run(db, tx, contest_id)
  if tx.members.get(judge_id)?.disabled != false {
    fail calls.invalid("They don't have an account that works.", field: "judge_id")
  }

  if db.entries.has((contest_id, judge_id)) {
    fail calls.invalid("They've entered this contest, so they can't judge it.", field: "judge_id")
  }

  db.contests.put(contest_id, Contest { ..contest, judge_id })
}

// The judge's name, if their account is disabled. This isn't in the contest's summary, since that
// goes to contestants too.
export query disabled_judge(staff: Staff, request: Request, contest_id: Text) -> Text? {
  (user, accounts) = (User.of_staff(staff), database.members())
  database.read(request, db => disabled_judge_in(db, accounts, user, contest_id))
}

pub fn disabled_judge_in(db: State, accounts: Members, user: User, contest_id: Text) -> Text? {
  claim succeeds == (may_see(db, contest_id, user) and organizes(db, contest_id, user))

  viewer = access.viewer(db, user, contest_id)
  viewer.check_is_organizer()
  judge_id = try viewer.contest.judge_id
  if accounts.get(judge_id)?.disabled == true { db.names.get(judge_id) } else { none }
}

// This is for a contest that was made by mistake. A closed pen can't be removed, so nor can
// results.
export mutation delete(user: User, edit db: State, edit tx: Tx, seen: Seen<Summary>) {
  id = seen.value.id
  _ = access.contest_to_run(db, tx, id)
  if db.pens.count_under(id) > 0 {
    fail calls.invalid("A contest that has pens can't be deleted.")
  }

  seen.check_unchanged(contests.summary(db, access.viewer(db, user, id)))
  db.contests.remove(id)
  _ = db.entries.remove_range(:under(id))
  _ = db.insiders.remove_range(:under(id))
}

// For a code that has reached the wrong people. Those who have entered stay in.
export mutation replace_code(_: Staff, contest_id: Text) -> After<NewCode, ()> {
  After(NewCode { contest_id, entry_code: entry_code.random() })
}

data NewCode { contest_id: Text, entry_code: Text }

NewCode is backend.Change {
  fn save(self, _: Staff, edit db: State, edit tx: Tx) {
    contest = access.contest_to_run(db, tx, @contest_id)
    db.contests.put(@contest_id, Contest { ..contest, entry_code: @entry_code })
  }
}
