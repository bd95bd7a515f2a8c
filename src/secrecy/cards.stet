// The steps by which secrecy.stet shows that "Still to hand in" gives no secret away.
part of cards

import ../contest_spec { differ_only_in_secrets }

pub proof fn still_to_come_agrees(a: State, b: State, user: User, contest_id: Text, pen_id: Text) {
  require differ_only_in_secrets(a, b, user.id)

  claim if still_to_come(user, a, contest_id, pen_id) returns first
      and still_to_come(user, b, contest_id, pen_id) returns second {
    identical(first, second)
  }

  filter_same(
    a.contestants(contest_id),
    ((id, _)) => not a.cards.has((contest_id, pen_id, id)),
    ((id, _)) => not b.cards.has((contest_id, pen_id, id)),
  )
}
