// The steps by which secrecy.stet shows that pens, listed or alone, give no secret away.
part of pens

import ../contest_spec { differ_only_in_secrets }

pub proof fn list_agrees(a: State, b: State, user: User, contest_id: Text) {
  require differ_only_in_secrets(a, b, user.id)

  claim if list(user, a, contest_id) returns first and list(user, b, contest_id) returns second {
    identical(first, second)
  }

  if list(user, a, contest_id) returns first and list(user, b, contest_id) returns second {
    prove every i in 0..first.size { identical(first[i], second[i]) } by {
      overviews_agree(a, b, contest_id, user.id, first[i], second[i])
    }
  }
}

pub proof fn one_agrees(a: State, b: State, user: User, contest_id: Text, pen_id: Text) {
  require differ_only_in_secrets(a, b, user.id)

  claim if one(user, a, contest_id, pen_id) returns first
      and one(user, b, contest_id, pen_id) returns second {
    identical(first, second)
  }

  if one(user, a, contest_id, pen_id) returns first
      and one(user, b, contest_id, pen_id) returns second {
    overviews_agree(a, b, contest_id, user.id, first, second)
  }
}

proof fn overviews_agree(
  a: State,
  b: State,
  contest_id: Str,
  user_id: Str,
  first: Overview,
  second: Overview,
) {
  require differ_only_in_secrets(a, b, user_id)

  claim if first.heading.id == second.heading.id
      and first.is_right_for(a, contest_id, user_id)
      and second.is_right_for(b, contest_id, user_id) {
    identical(first, second)
  }
}
