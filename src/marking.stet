// The judge marks each contestant's spoken reasons.
part secrecy/marking

import calls { Seen }
import unicode
import server/backend { Tx, User }
import server/private_rows { Private }
import ../share/age_group { AgeGroup }
import ../share/scoring { Mark }
import ./access
import ./access { Viewer }
import ./account
import ./contest_spec { competes, judges, may_see, organizes, saved_mark, status_of }
import ./state { State }

// What the judge may know of someone's mark.
pub type Marking = not_heard | by_another_judge | given(Mark)

pub data Speaker {
  key id: Text,
  number: Int,
  name: Text,
  age_group: AgeGroup,
  club: Text,
  marking: Marking,
}

spec fn marking_for(
  db: State,
  contest_id: Str,
  pen_id: Str,
  contestant_id: Str,
  user_id: Str,
) -> Marking {
  mark = saved_mark(db, contest_id, pen_id, contestant_id) else return :not_heard
  is_theirs = db.marks.row((contest_id, pen_id, contestant_id))?.owner == user_id
  if is_theirs or status_of(db, contest_id, pen_id) == :closed {
    :given(mark)
  } else {
    :by_another_judge
  }
}

fn marking_of(db: State, viewer: Viewer, pen_id: Str, contestant_id: Str) -> Marking {
  if access.mark(db, viewer, pen_id, contestant_id) is some(mark) { return :given(mark) }
  if db.marks.has((viewer.contest_id, pen_id, contestant_id)) {
    :by_another_judge
  } else {
    :not_heard
  }
}

// Returns none for someone who is withdrawn.
fn speaker(db: State, viewer: Viewer, pen_id: Str, id: Str, number: Int) -> Speaker? {
  entry = try db.entries.get((viewer.contest_id, id))
  if entry.is_withdrawn { return none }
  Speaker {
    id,
    number,
    name: account.name_of(db, id),
    age_group: entry.age_group,
    club: unicode.trim(entry.club),
    marking: marking_of(db, viewer, pen_id, id),
  }
}

// By speaking number. It's empty until reasons start.
fn speakers_in(db: State, viewer: Viewer, pen_id: Str) -> List<Speaker> {
  order = db.speaking_orders.get((viewer.contest_id, pen_id)) else return []
  List.filled_by(order.size, i => speaker(db, viewer, pen_id, order[i], i + 1)).filter_map(it => it)
}

export query speakers(user: User, db: State, contest_id: Text, pen_id: Text) -> List<Speaker> {
  claim succeeds
    == (may_see(db, contest_id, user)
      and judges(db, contest_id, user.id)
      and db.pens.row((contest_id, pen_id)) is not none)

  // Each contestant who has a number is listed under it, with their own mark, and nobody else is.
  claim if succeeds and db.speaking_orders.row((contest_id, pen_id)) is some(order) {
    (every it in result {
      order.get(it.number - 1) == it.id
        and competes(db, contest_id, it.id)
        and it.name == (db.names.row(it.id) else "")
        and it.marking == marking_for(db, contest_id, pen_id, it.id, user.id)
    })
      and every id in order {
        if competes(db, contest_id, id) { result.any(it => it.id == id) }
      }
  }

  viewer = access.viewer(db, user, contest_id)
  viewer.check_is_judge(:mark)
  _ = access.pen(db, viewer, pen_id)
  speakers_in(db, viewer, pen_id)
}

pub data Unheard { key number: Int, name: Text }

// Who the organizer is still waiting for. This tells them nothing of anyone's mark.
export query still_to_be_heard(
  user: User,
  db: State,
  contest_id: Text,
  pen_id: Text,
) -> List<Unheard> {
  claim succeeds
    == (may_see(db, contest_id, user)
      and organizes(db, contest_id, user)
      and db.pens.row((contest_id, pen_id)) is not none)

  viewer = access.viewer(db, user, contest_id)
  viewer.check_is_organizer()
  _ = access.pen(db, viewer, pen_id)
  speakers_in(db, viewer, pen_id)
    .filter(it => it.marking is :not_heard)
    .map(it => Unheard { number: it.number, name: it.name })
}

// `replaces` is what the judge was shown, so a mark that's held up can't undo a later correction.
export mutation give(
  user: User,
  edit db: State,
  edit tx: Tx,
  contest_id: Text,
  pen_id: Text,
  contestant_id: Text,
  replaces: Seen<Marking>,
  mark: Mark,
) {
  claim succeeds
    == (judges(old db, contest_id, user.id)
      and status_of(old db, contest_id, pen_id) == :hearing
      and competes(old db, contest_id, contestant_id)
      and (old db).cards.row((contest_id, pen_id, contestant_id)) is not none
      and replaces.value == marking_for(old db, contest_id, pen_id, contestant_id, user.id))
  claim if succeeds { saved_mark(db, contest_id, pen_id, contestant_id) == mark }

  // Nothing else is saved but that they've judged, so there's no copy for others to find.
  claim db.marks.differs_only_at(old db.marks, (contest_id, pen_id, contestant_id))
  claim identical(db, State { ..old db, marks: db.marks, insiders: db.insiders })

  viewer = access.viewer(db, user, contest_id)
  access.check_may_mark(db, viewer, pen_id, contestant_id)
  replaces.check_unchanged(marking_of(db, viewer, pen_id, contestant_id))
  db.marks.put((contest_id, pen_id, contestant_id), Private(user.id, mark))
  db.insiders.put((contest_id, user.id), tx.now)
}
