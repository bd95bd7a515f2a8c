// The steps by which secrecy.stet shows that the lists of speakers give no secret away.
part of marking

import ../contest_spec { differ_only_in_secrets }

pub proof fn speakers_agrees(a: State, b: State, user: User, contest_id: Text, pen_id: Text) {
  require differ_only_in_secrets(a, b, user.id)

  claim if speakers(user, a, contest_id, pen_id) returns first
      and speakers(user, b, contest_id, pen_id) returns second {
    identical(first, second)
  }

  if access.viewer(a, user, contest_id) returns viewer {
    listed_speakers_agree(a, b, viewer, pen_id)
  }
}

pub proof fn still_to_be_heard_agrees(
  a: State,
  b: State,
  user: User,
  contest_id: Text,
  pen_id: Text,
) {
  require differ_only_in_secrets(a, b, user.id)

  claim if still_to_be_heard(user, a, contest_id, pen_id) returns first
      and still_to_be_heard(user, b, contest_id, pen_id) returns second {
    identical(first, second)
  }

  if access.viewer(a, user, contest_id) returns viewer {
    listed_speakers_agree(a, b, viewer, pen_id)
  }
}

proof fn listed_speakers_agree(a: State, b: State, viewer: Viewer, pen_id: Text) {
  require differ_only_in_secrets(a, b, viewer.user_id)

  claim identical(speakers_in(a, viewer, pen_id), speakers_in(b, viewer, pen_id))
}
