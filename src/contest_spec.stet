// The rules in NOTES.md, as questions about the saved rows, for the server's claims. None of this
// runs, and it calls none of the code that it judges.
import server/backend { User }
import ./roles { Role }
import ./state { State }

// ## Who is who

pub spec fn has_entered(db: State, contest_id: Str, user_id: Str) -> Bool {
  db.entries.row((contest_id, user_id)) is not none
}

pub spec fn competes(db: State, contest_id: Str, user_id: Str) -> Bool {
  db.entries.row((contest_id, user_id)) is some(entry) and not entry.is_withdrawn
}

pub spec fn judges(db: State, contest_id: Str, user_id: Str) -> Bool {
  db.contests.row(contest_id)?.judge_id == user_id and not has_entered(db, contest_id, user_id)
}

pub spec fn organizes(db: State, contest_id: Str, user: User) -> Bool {
  user.role >= Role.organizer.rank() and not has_entered(db, contest_id, user.id)
}

pub spec fn may_see(db: State, contest_id: Str, user: User) -> Bool {
  db.contests.row(contest_id) is not none
    and (organizes(db, contest_id, user)
      or judges(db, contest_id, user.id)
      or competes(db, contest_id, user.id))
}
