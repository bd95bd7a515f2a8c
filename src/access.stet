// Who may see and do what. Queries and mutations get their rows from these functions, and don't
// test the user themselves.
import calls
import server/backend { Tx, User }
import server/private_rows { Private }
import ../share/placing { Placing }
import ../share/scoring { Mark }
import ./contest_spec {
  competes, judges, may_see, meets_as_contestant, organizes, runs, saved_mark, saved_placing,
  saved_seal,
}
import ./entry_code
import ./roles
import ./roles { Role }
import ./state { Contest, Pen, Seal, State }

// What someone is in one contest. The page is sent this, so it offers just what the server allows.
pub data Parts { is_organizer: Bool, is_judge: Bool, is_contestant: Bool }

// Someone who may see a contest. Only this file can make one, so a query can't skip the check.
pub check Viewer {
  pub readonly user_id: Text,
  pub readonly contest_id: Text,
  pub readonly contest: Contest,
  pub readonly parts: Parts,
}

// ## Contests

// The viewer is this user, with the saved contest and just the parts that they play in it.
pub spec fn Viewer.stands_for(self, db: State, user: User, contest_id: Str) -> Bool {
  @user_id == user.id
    and @contest_id == contest_id
    and db.contests.row(contest_id) == @contest
    and @parts.is_organizer == organizes(db, contest_id, user)
    and @parts.is_judge == judges(db, contest_id, user.id)
    and @parts.is_contestant == competes(db, contest_id, user.id)
}

fn find_viewer(db: State, user: User, contest_id: Str) -> Viewer? {
  claim (result is not none) == may_see(db, contest_id, user)
  claim if result is some(found) { found.stands_for(db, user, contest_id) }

  contest = try db.contests.get(contest_id)
  entry = db.entries.get((contest_id, user.id))

  // Someone who has entered is only ever a contestant, whatever role they're given later.
  parts = Parts {
    is_organizer: entry is none and user.role >= Role.organizer.rank(),
    is_judge: entry is none and contest.judge_id == user.id,
    is_contestant: entry?.is_withdrawn == false,
  }

  if not (parts.is_organizer or parts.is_judge or parts.is_contestant) { return none }
  Viewer { user_id: user.id, contest_id, contest, parts }
}

// A stranger gets the same answer as for a contest that doesn't exist.
pub fn viewer(db: State, user: User, contest_id: Str) -> Viewer {
  claim succeeds == may_see(db, contest_id, user)
  claim if succeeds { result.stands_for(db, user, contest_id) }

  check_not_withdrawn(db, user.id, contest_id)
  find_viewer(db, user, contest_id)
    else fail calls.not_found("That contest doesn't exist, or you aren't taking part in it.")
}

// One for each contest that this user may see.
pub fn viewers(db: State, user: User) -> List<Viewer> {
  claim every found in result { found.stands_for(db, user, found.contest_id) }
  claim every id: Text {
    result.any(found => found.contest_id == id) == may_see(db, id, user)
  }

  db.contests.all().keys().filter_map(id => find_viewer(db, user, id))
}

// Returns the contest, for an organizer to change. This goes by `tx`, as the rules do.
pub fn contest_to_run(db: State, tx: Tx, contest_id: Str) -> Contest {
  claim succeeds == runs(db, contest_id, tx)

  roles.check_at_least(tx.role, :organizer)
  contest = db.contests.get(contest_id) else fail calls.not_found("That contest has been deleted.")
  if db.entries.has((contest_id, tx.user_id)) {
    fail calls.forbidden("You've entered this contest, so you can't help to run it.")
  }

  contest
}

pub fn Viewer.check_is_organizer(self) {
  claim succeeds == @parts.is_organizer

  if not @parts.is_organizer {
    fail calls.forbidden("Only the contest's organizers can see that.")
  }
}

// What only the judge may do, as a refusal puts it.
pub table JudgesJob | words: Str {
  seal              | "seal an order"
  mark              | "mark reasons"
}

pub fn Viewer.check_is_judge(self, job: JudgesJob) {
  claim succeeds == @parts.is_judge

  if not @parts.is_judge {
    fail calls.forbidden("Only the contest's judge can {job.words}.")
  }
}

// Only an organizer may pass the code on.
pub fn Viewer.entry_code(self) -> Text? {
  claim (result is not none) == @parts.is_organizer

  if @parts.is_organizer { entry_code.with_hyphen(@contest.entry_code) } else { none }
}

// ## Accounts

// This keeps a contestant who is made an organizer from locking out a rival or their judge. It
// couldn't hold back an admin, who can make a second account an organizer.
pub fn check_may_change_account(db: State, tx: Tx, user_id: Str) {
  claim fails == (tx.role < Role.admin.rank() and meets_as_contestant(db, tx.user_id, user_id))

  if tx.role >= Role.admin.rank() { return }
  shares_a_contest = db.contests.all().keys().any(id => {
    db.entries.has((id, tx.user_id))
      and (db.entries.has((id, user_id)) or db.contests.get(id)?.judge_id == user_id)
  })

  if shares_a_contest {
    fail calls.forbidden("They're in a contest that you've entered, so ask another organizer.")
  }
}

// ## Entering

// The code is all that someone needs to find a contest. Returns its id too.
pub fn contest_with_code(db: State, typed: Str) -> (Text, Contest) {
  db.contests.find(it => it.entry_code, entry_code.from_typed(typed)) else fail calls.invalid(
    "No contest has that entry code. Check it with the organizer.",
    field: "code",
  )
}

pub fn check_may_enter(db: State, user: User, contest_id: Str) {
  claim succeeds
    == (user.role < Role.organizer.rank()
      and db.contests.row(contest_id)?.judge_id != user.id
      and db.insiders.row((contest_id, user.id)) is none)

  if db.contests.get(contest_id)?.judge_id == user.id or db.insiders.has((contest_id, user.id)) {
    fail calls.forbidden("You've been this contest's judge, so you can't compete in it.")
  }

  if user.role >= Role.organizer.rank() {
    fail calls.forbidden("You're an organizer, so you can't compete.")
  }
}

pub fn check_not_withdrawn(db: State, user_id: Str, contest_id: Str) {
  if db.entries.get((contest_id, user_id))?.is_withdrawn == true {
    fail calls.forbidden("You've been withdrawn from this contest. Speak to the organizer.")
  }
}

// ## Pens

pub fn pen(db: State, viewer: Viewer, pen_id: Str) -> Pen {
  find_pen(db, viewer.contest_id, pen_id)
}

// Returns the pen, for an organizer to change.
pub fn pen_to_run(db: State, tx: Tx, contest_id: Str, pen_id: Str) -> Pen {
  _ = contest_to_run(db, tx, contest_id)
  unclosed_pen(db, contest_id, pen_id)
}

fn unclosed_pen(db: State, contest_id: Str, pen_id: Str) -> Pen {
  found = find_pen(db, contest_id, pen_id)
  if found.status is :closed {
    fail calls.invalid("Pen {found.number} has closed, so it can't be changed.")
  }

  found
}

fn find_pen(db: State, contest_id: Str, pen_id: Str) -> Pen {
  db.pens.get((contest_id, pen_id)) else fail calls.not_found("That pen has been removed.")
}

// ## Private rows

// Who may read one of a pen's private rows: just its owner until the pen closes, and then anyone
// who may see the contest. main.stet lets only `seal`, `card` and `mark` call this.
fn look_inside<T>(stored: Private<T>, db: State, viewer: Viewer, pen_id: Str) -> read T? {
  from stored

  is_closed = db.pens.get((viewer.contest_id, pen_id))?.status == :closed
  reader = if is_closed { copy stored.owner } else { copy viewer.user_id }
  stored.read(private_rows.read_as(reader))
}

// ## Sealed orders

// This is the only way to look inside a seal. It returns none if there's none that the viewer may
// see.
pub fn seal(db: State, viewer: Viewer, pen_id: Str) -> Seal? {
  spec key = (viewer.contest_id, Text(pen_id))
  claim (result is not none)
    == (db.seals.row(key) is some(row)
      and (row.owner == viewer.user_id or db.pens.row(key)?.status == :closed))
  claim result is none or result == saved_seal(db, viewer.contest_id, pen_id)

  stored = try db.seals.get((viewer.contest_id, pen_id))
  look_inside(stored, db, viewer, pen_id)
}

pub fn check_may_seal(db: State, viewer: Viewer, pen_id: Str) {
  viewer.check_is_judge(:seal)
  found = unclosed_pen(db, viewer.contest_id, pen_id)
  if found.status is :hearing {
    fail calls.invalid("Pen {found.number} is hearing reasons, so its order can't be changed.")
  }
}

// ## Cards

// This is the only way to look inside a card. It returns none if there's none that the viewer may
// see.
pub fn card(db: State, viewer: Viewer, pen_id: Str, contestant_id: Str) -> Placing? {
  claim (result is not none)
    == (db.cards.row((viewer.contest_id, pen_id, contestant_id)) is some(row)
      and (row.owner == viewer.user_id
        or db.pens.row((viewer.contest_id, pen_id))?.status == :closed))
  claim result is none or result == saved_placing(db, viewer.contest_id, pen_id, contestant_id)

  stored = try db.cards.get((viewer.contest_id, pen_id, contestant_id))
  look_inside(stored, db, viewer, pen_id)?.placing
}

pub fn check_may_hand_in(db: State, tx: Tx, contest_id: Str, pen_id: Str) {
  // The rules would all hold if every card were refused, so this says exactly when one is taken.
  claim succeeds
    == (db.entries.row((contest_id, tx.user_id))?.is_withdrawn == false
      and db.pens.row((contest_id, pen_id))?.status == :open)

  if not db.entries.has((contest_id, tx.user_id)) {
    fail calls.forbidden("Only a contestant in this contest can hand in a card.")
  }

  check_not_withdrawn(db, tx.user_id, contest_id)
  Pen { number, status, .. } = find_pen(db, contest_id, pen_id)
  match status {
    :waiting => fail calls.invalid("Pen {number} isn't open yet.")
    :open => {}
    :hearing =>
      fail calls.invalid("Pen {number} is hearing reasons, so this card is too late to count.")
    :closed => fail calls.invalid("Pen {number} has closed, so this card is too late to count.")
  }
}

// ## Marks

// This is the only way to look inside a mark. It returns none if there's none that the viewer may
// see.
pub fn mark(db: State, viewer: Viewer, pen_id: Str, contestant_id: Str) -> Mark? {
  claim (result is not none)
    == (db.marks.row((viewer.contest_id, pen_id, contestant_id)) is some(row)
      and (row.owner == viewer.user_id
        or db.pens.row((viewer.contest_id, pen_id))?.status == :closed))
  claim result is none or result == saved_mark(db, viewer.contest_id, pen_id, contestant_id)

  stored = try db.marks.get((viewer.contest_id, pen_id, contestant_id))
  look_inside(stored, db, viewer, pen_id)
}

pub fn check_may_mark(db: State, viewer: Viewer, pen_id: Str, contestant_id: Str) {
  viewer.check_is_judge(:mark)
  Pen { number, status, .. } = pen(db, viewer, pen_id)
  match status {
    :waiting | :open => fail calls.invalid("Pen {number} isn't hearing reasons.")
    :hearing => {}
    :closed => fail calls.invalid("Pen {number} has closed, so this mark is too late to count.")
  }

  if not db.cards.has((viewer.contest_id, pen_id, contestant_id)) {
    fail calls.invalid("They have no card in pen {number}, so they can't be marked.")
  }

  if db.entries.get((viewer.contest_id, contestant_id))?.is_withdrawn != false {
    fail calls.invalid("They've been withdrawn, so they can't be marked.")
  }
}
