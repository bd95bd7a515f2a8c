// The steps by which secrecy.stet shows that a pen's results give no secret away.
part of results

import ../contest_spec { differ_only_in_secrets }

pub proof fn of_pen_agrees(a: State, b: State, user: User, contest_id: Text, pen_id: Text) {
  require differ_only_in_secrets(a, b, user.id)

  claim if of_pen(user, a, contest_id, pen_id) returns first
      and of_pen(user, b, contest_id, pen_id) returns second {
    identical(first, second)
  }

  if access.viewer(a, user, contest_id) returns viewer
      and access.pen(a, viewer, pen_id) returns pen
      and revealed_verdict(a, viewer, pen_id) returns some(verdict) {
    scored_cards_agree(a, b, viewer, pen_id, pen, verdict.official)
  }
}

proof fn scored_cards_agree(
  a: State,
  b: State,
  viewer: Viewer,
  pen_id: Text,
  pen: Pen,
  official: Official,
) {
  require differ_only_in_secrets(a, b, viewer.user_id)

  claim if scored_cards(a, viewer, pen_id, pen, official) returns first
      and scored_cards(b, viewer, pen_id, pen, official) returns second {
    identical(first, second)
  }

  prove every id: Text {
    identical(access.card(a, viewer, pen_id, id), access.card(b, viewer, pen_id, id))
  }
}
