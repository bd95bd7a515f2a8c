// A young person enters a contest, with the code that its organizer gives out.
import calls
import unicode
import server/backend { User }
import ../share/age_group { AgeGroup }
import ./access
import ./club_name
import ./contests
import ./entry_code
import ./roles { Role }
import ./state { Club, Entry, State }

// `club` is blank for someone who has none.
pub data EntryDetails { age_group: AgeGroup, club: Club }

// `clubs` are those that have entered so far, so that teammates can spell theirs alike.
pub data Invitation {
  contest_id: Text,
  details: contests.Details,
  clubs: List<Text>,
  has_entered: Bool,
}

export query look_up(user: User, db: State, code: Text) -> Invitation {
  (contest_id, contest) = access.contest_with_code(db, code)
  access.check_not_withdrawn(db, user.id, contest_id)
  has_entered = db.entries.has((contest_id, user.id))
  if not has_entered { access.check_may_enter(db, user, contest_id) }
  clubs = clubs_in(db, contest_id)
  Invitation { contest_id, details: contests.details_of(contest), clubs, has_entered }
}

// Returns the contest's id.
export mutation enter(user: User, edit db: State, code: Text, details: EntryDetails) -> Text {
  claim if succeeds {
    user.role < Role.organizer.rank()
      and db.contests.row(result)?.entry_code == entry_code.from_typed(code)
      and db.entries.row((result, user.id))
        == Entry { age_group: details.age_group, club: details.club }
  }

  (contest_id, _) = access.contest_with_code(db, code)
  access.check_not_withdrawn(db, user.id, contest_id)
  if db.entries.has((contest_id, user.id)) {
    fail calls.invalid("You've already entered this contest.")
  }

  access.check_may_enter(db, user, contest_id)
  db.entries.insert((contest_id, user.id), Entry {
    age_group: details.age_group,
    club: details.club,
  })

  contest_id
}

fn clubs_in(db: State, contest_id: Str) -> List<Text> {
  var seen = Set<Text>(), clubs = List<Text>()
  for (_, entry) in db.contestants(contest_id) {
    key = club_name.key(entry.club)
    if key != "" and seen.add(key) { clubs.push(unicode.trim(entry.club)) }
  }

  clubs.sorted_by(club => club_name.sort_key(club))
}
