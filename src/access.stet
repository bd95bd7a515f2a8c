// Who may see and do what. Queries and mutations get their rows from these functions, and don't
// test the user themselves.
import server/backend { User }
import ./roles { Role }
import ./state { Contest, State }

// The contests that this user may see, by id.
pub fn contests(db: State, user: User) -> List<(Text, Contest)> {
  if user.role >= Role.organizer.rank() { db.contests.all().to_list() } else { [] }
}
