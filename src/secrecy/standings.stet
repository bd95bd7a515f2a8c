// The steps by which secrecy.stet shows that the standings give no secret away.
part of standings

import ../contest_spec { differ_only_in_secrets }

pub proof fn of_contest_agrees(a: State, b: State, user: User, contest_id: Text) {
  require differ_only_in_secrets(a, b, user.id)

  claim if of_contest(user, a, contest_id) returns first
      and of_contest(user, b, contest_id) returns second {
    identical(first, second)
  }

  if access.viewer(a, user, contest_id) returns viewer { standings_agree(a, b, viewer) }
}

proof fn standings_agree(a: State, b: State, viewer: Viewer) {
  require differ_only_in_secrets(a, b, viewer.user_id)

  claim if work_out(a, viewer) returns first and work_out(b, viewer) returns second {
    identical(first, second)
  }

  pens = a.pens_in(viewer.contest_id)
  closed_pens_agree(a, b, viewer, pens)
  marked = pens.filter(((_, pen)) => pen.status is :closed and pen.has_spoken_reasons)
  if closed_among(a, viewer, pens) returns closed {
    prove every (id, entry) in a.contestants(viewer.contest_id) {
      identical(
        line_for(a, viewer, closed, marked, id, entry),
        line_for(b, viewer, closed, marked, id, entry),
      )
    } by {
      lines_agree(a, b, viewer, closed, marked, id, entry)
    }

    entered = a.contestants(viewer.contest_id)
    prove identical(
      entered.map(((id, entry)) => line_for(a, viewer, closed, marked, id, entry)),
      entered.map(((id, entry)) => line_for(b, viewer, closed, marked, id, entry)),
    )
  }
}

proof fn closed_pens_agree(a: State, b: State, viewer: Viewer, pens: [(Text, Pen)]) {
  require differ_only_in_secrets(a, b, viewer.user_id)

  claim if closed_among(a, viewer, pens) returns first
      and closed_among(b, viewer, pens) returns second {
    identical(first, second)
  }

  filter_same(
    pens,
    ((id, _)) => is_scored(a, viewer.contest_id, id),
    ((id, _)) => is_scored(b, viewer.contest_id, id),
  )
}

proof fn lines_agree(
  a: State,
  b: State,
  viewer: Viewer,
  closed: [ClosedPen],
  marked: [(Text, Pen)],
  id: Text,
  entry: Entry,
) {
  require differ_only_in_secrets(a, b, viewer.user_id)

  claim identical(
    line_for(a, viewer, closed, marked, id, entry),
    line_for(b, viewer, closed, marked, id, entry),
  )
}
