import server/access_test { Customer }
import server/scenarios
import ./entering
import ./helpers {
  added_pen, appointed_judge, close_pen, give_card, give_mark, invited, joined, junior, new_show,
  opened_pen, renumber, seal_pen, signed_in, spoken_pen, start_reasons,
}
import ./main { play }
import ./people
import ./state

// This fails if a user can see or change what's another's, or use what's only for organizers. It
// finds each export by itself. secrecy.tests covers what's hidden within one contest.
test "each route keeps users apart" with scenarios {
  set_time_limit(5m)
  access_test.run(play, set_up_users, [
    :shared("/_calls/account/join"),
    :shared("/_calls/reset/*"),
    :shared_input("/_calls/entering/*", "code"),  // It works for whoever has it.
  ])
}

// List what a lower role may use after `except`, so that a route that's added later is refused too.
const only_for_admins = """
  /_calls/people/* except /_calls/people/list /_calls/people/invite /_calls/people/withdraw
  /_calls/people/set_disabled
  """

// This is called for each of two users, on one server. If the test can't make an export work, it
// prints a line to add here, and a release waits for that.
fn set_up_users(name: Str) -> Customer {
  (user, signed_out, admin) = (joined(name), joined("old-{name}"), signed_in("admin"))
  expect signed_out.post("/_calls/sign_out", "").status() == 204
  ((clerk, _), (leaver, leaver_id)) =
    (invited("clerk-{name}", :organizer), invited("left-{name}", :organizer))
  title = state.Title.of("{name} show") else panic("that's a title")
  show = new_show(title)
  _ = user.send(Server.entering.enter(show.code, junior()))
  (speaker, speaker_id) = invited("speaker-{name}")
  _ = speaker.send(Server.entering.enter(show.code, junior()))
  judge = appointed_judge(show, "judge-{name}")
  waiting_id = added_pen(show, title)
  (closed_id, open_id) = (opened_pen(show, title), opened_pen(show, title))
  renumber(show, waiting_id, 3, swaps_with: open_id)
  for pen_id in [copy closed_id, open_id, spoken_pen(show)] {
    seal_pen(show, judge, pen_id)
    give_card(show, user, pen_id, 1234)
  }

  // Someone else speaks, since the test wouldn't try Open as `user` if a later reply named them.
  marked_id = spoken_pen(show)
  seal_pen(show, judge, marked_id)
  give_card(show, speaker, marked_id, 1234)
  start_reasons(show, marked_id)
  give_mark(show, judge, marked_id, speaker_id, 41)
  close_pen(show, closed_id)
  Customer {
    people: [judge, user],
    staff: [copy admin, copy clerk],  // Organizers may see every contest.
    staff_only: [
      "/_calls/people/*",
      "/_calls/contests/create",
      "/_calls/contestants/*",
      "/_calls/setup/*",
      "/contests/:id/standings.csv",
      "/_calls/cards/still_to_come",
      "/_calls/marking/still_to_be_heard",
      "/_calls/pens/* except /_calls/pens/list /_calls/pens/one",
    ],
    refused: [(signed_out, "/_calls/account/my_name"), (clerk, only_for_admins)],
    leavers: [(leaver, admin.new_call(Server.people.set_disabled(leaver_id, true)))],
  }
}
