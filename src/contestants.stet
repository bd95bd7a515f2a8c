// The organizer's list of who has entered.
import calls { Edit }
import server/backend { Request, Staff, Tx, User }
import server/members { Members }
import ./access
import ./account
import ./contest_spec { competes, has_entered, may_see, organizes, runs }
import ./entering { EntryDetails }
import ./state { database, Entry, State }

pub data Contestant { key id: Text, name: Text, details: EntryDetails, is_withdrawn: Bool }

fn details_of(entry: Entry) -> EntryDetails {
  EntryDetails { age_group: entry.age_group, club: entry.club }
}

fn entry_of(db: State, contest_id: Str, user_id: Str) -> Entry {
  db.entries.get((contest_id, user_id))
    else fail calls.not_found("They haven't entered this contest.")
}

export query list(user: User, db: State, contest_id: Text) -> List<Contestant> {
  claim succeeds == (may_see(db, contest_id, user) and organizes(db, contest_id, user))

  access.viewer(db, user, contest_id).check_is_organizer()
  db.entries.all().under(contest_id).to_list().map((((_, id), entry)) => Contestant {
    id,
    name: account.name_of(db, id),
    details: details_of(entry),
    is_withdrawn: entry.is_withdrawn,
  })
}

// `has_namesake` says that another entrant, withdrawn or not, has exactly the same name.
pub data Address { email: Text, has_namesake: Bool }

// By user id. A query that reads accounts can't take `db`, and so only follows changes every two
// seconds. That's why these aren't part of `list`.
export query addresses(staff: Staff, request: Request, contest_id: Text) -> Map<Text, Address> {
  (user, accounts) = (User.of_staff(staff), database.members())
  database.read(request, db => addresses_in(db, accounts, user, contest_id))
}

pub fn addresses_in(
  db: State,
  accounts: Members,
  user: User,
  contest_id: Text,
) -> Map<Text, Address> {
  claim succeeds == (may_see(db, contest_id, user) and organizes(db, contest_id, user))

  entrants = list(user, db, contest_id)
  var counts = Map<Text, Int>()
  for entrant in entrants { counts.get_or_insert(entrant.name, 0) += 1 }
  Map.of(
    entrants,
    entrant => (
      entrant.id,
      Address {
        email: accounts.get(entrant.id)?.name else "",
        has_namesake: counts.get(entrant.name) != 1,
      },
    ),
  )
}

export mutation correct(
  _: Staff,
  edit db: State,
  edit tx: Tx,
  contest_id: Text,
  user_id: Text,
  change: Edit<EntryDetails>,
) -> EntryDetails {
  _ = access.contest_to_run(db, tx, contest_id)
  entry = entry_of(db, contest_id, user_id)
  details = change.over(details_of(entry))
  db.entries.put((contest_id, user_id), Entry {
    ..entry,
    age_group: details.age_group,
    club: details.club,
  })

  details
}

// Their cards are kept, so that withdrawing the wrong person can be undone.
export mutation set_withdrawn(
  _: Staff,
  edit db: State,
  edit tx: Tx,
  contest_id: Text,
  user_id: Text,
  is_withdrawn: Bool,
) {
  claim succeeds == (runs(old db, contest_id, old tx) and has_entered(old db, contest_id, user_id))
  claim if succeeds { competes(db, contest_id, user_id) == not is_withdrawn }
  claim if succeeds and (old db).entries.row((contest_id, user_id)) is some(was) {
    db.entries.row((contest_id, user_id)) == Entry { ..was, is_withdrawn }
  }

  claim db.entries.differs_only_at(old db.entries, (contest_id, user_id))
  claim identical(db, State { ..old db, entries: db.entries })

  _ = access.contest_to_run(db, tx, contest_id)
  entry = entry_of(db, contest_id, user_id)
  db.entries.put((contest_id, user_id), Entry { ..entry, is_withdrawn })
}
