// What an organizer can change about a contest once it exists.
import calls { Edit }
import server/backend { After, Staff, Tx }
import ./access
import ./contests
import ./contests { Details }
import ./entry_code
import ./state { Contest, State }

export mutation update(
  _: Staff,
  edit db: State,
  edit tx: Tx,
  contest_id: Text,
  change: Edit<Details>,
) -> Details {
  contest = access.contest_to_run(db, tx, contest_id)
  details = change.over(contests.details_of(contest))
  Details { title, venue, date } = details
  db.contests.put(contest_id, Contest { ..contest, title, venue, date })
  details
}

export mutation appoint_judge(
  _: Staff,
  edit db: State,
  edit tx: Tx,
  contest_id: Text,
  judge_id: Text,
) {
  contest = access.contest_to_run(db, tx, contest_id)
  if tx.members.get(judge_id)?.disabled != false {
    fail calls.invalid("They don't have an account that works.", field: "judge_id")
  }

  if db.entries.has((contest_id, judge_id)) {
    fail calls.invalid("They've entered this contest, so they can't judge it.", field: "judge_id")
  }

  db.contests.put(contest_id, Contest { ..contest, judge_id })
}

// For a code that has reached the wrong people. Those who have entered stay in.
export mutation replace_code(_: Staff, contest_id: Text) -> After<NewCode, ()> {
  After(NewCode { contest_id, entry_code: entry_code.random() })
}

data NewCode { contest_id: Text, entry_code: Text }

NewCode is backend.Change {
  fn save(self, _: Staff, edit db: State, edit tx: Tx) {
    contest = access.contest_to_run(db, tx, @contest_id)
    db.contests.put(@contest_id, Contest { ..contest, entry_code: @entry_code })
  }
}
