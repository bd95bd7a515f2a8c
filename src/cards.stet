// Contestants hand in their cards.
part secrecy/cards

import server/backend { Tx, User }
import server/private_rows { Private }
import ../share/placing { Placing }
import ./access
import ./account
import ./contest_spec { competes, organizes, saved_placing, status_of }
import ./state { Card, State }

// A second card for the same pen replaces the first.
export mutation hand_in(
  user: User,
  edit db: State,
  edit tx: Tx,
  contest_id: Text,
  pen_id: Text,
  placing: Placing,
) {
  claim succeeds
    == (competes(old db, contest_id, old tx.user_id)
      and status_of(old db, contest_id, pen_id) == :open)
  claim if succeeds { saved_placing(db, contest_id, pen_id, user.id) == placing }
  claim if fails { identical(db, old db) }

  // Nothing else is saved, so there's no copy of the card for others to find.
  claim db.cards.differs_only_at(old db.cards, (contest_id, pen_id, user.id))
  claim identical(db, State { ..old db, cards: db.cards })

  access.check_may_hand_in(db, tx, contest_id, pen_id)
  db.cards.put((contest_id, pen_id, user.id), Private(user.id, Card { placing }))
}

pub data Straggler { key id: Text, name: Text }

// Who the organizer is still waiting for. This tells them nothing of what's on anyone's card.
export query still_to_come(
  user: User,
  db: State,
  contest_id: Text,
  pen_id: Text,
) -> List<Straggler> {
  claim if succeeds { organizes(db, contest_id, user) }

  viewer = access.viewer(db, user, contest_id)
  viewer.check_is_organizer()
  _ = access.pen(db, viewer, pen_id)
  db.contestants(contest_id)
    .filter(((id, _)) => not db.cards.has((contest_id, pen_id, id)))
    .map(((id, _)) => Straggler { id, name: account.name_of(db, id) })
}
