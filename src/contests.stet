// Listing contests, and setting one up.
import time
import server/backend { Staff, Tx, User }
import ./access
import ./state { State, Title, Venue }

pub data Details { title: Title, venue: Venue, date: time.Date }
pub data Listed { key id: Text, details: Details }

fn details_of(contest: state.Contest) -> Details {
  Details { title: contest.title, venue: contest.venue, date: contest.date }
}

// The latest date comes first.
export query list(user: User, db: State) -> List<Listed> {
  visible =
    access.contests(db, user).map(((id, contest)) => Listed { id, details: details_of(contest) })
  visible.sorted_by(listed => listed.details.date).reversed()
}

export mutation create(_: Staff, edit db: State, edit tx: Tx, details: Details) -> Text {
  id = tx.new_id()
  Details { title, venue, date } = details
  db.contests.insert(id, state.Contest { title, venue, date })
  id
}
