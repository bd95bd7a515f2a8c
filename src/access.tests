import calls { Seen }
import server/access_test { Customer }
import server/scenarios
import ./entering
import ./helpers { id_of, invited, joined, junior, new_show, signed_in }
import ./main { play }
import ./marking
import ./people
import ./state

// This fails if a user can see or change what's another's, or use what's only for organizers. It
// finds each export by itself. secrecy.tests covers what's hidden within one contest.
test "each route keeps users apart" with scenarios {
  set_time_limit(5m)
  access_test.run(play, set_up_users, [
    :shared("/_calls/account/join"),
    :shared("/_calls/reset/*"),
    :shared_input("/_calls/entering/*", "code"),  // It works for whoever has it.
  ])
}

// List what a lower role may use after `except`, so that a route that's added later is refused too.
const only_for_admins = """
  /_calls/people/* except /_calls/people/list /_calls/people/invite /_calls/people/withdraw
  /_calls/people/set_disabled
  """

// This is called for each of two users, on one server. If the test can't make an export work, it
// prints a line to add here, and a release waits for that.
fn set_up_users(name: Str) -> Customer {
  (user, signed_out, admin) = (joined(name), joined("old-{name}"), signed_in("admin"))
  expect signed_out.post("/_calls/sign_out", "").status() == 204
  (clerk, leaver) = (invited("clerk-{name}", :organizer), invited("left-{name}", :organizer))
  title = state.Title.of("{name} show") else panic("that's a title")
  show = new_show(title)
  _ = user.send(Server.entering.enter(show.code, junior()))
  speaker = show.contestant("speaker-{name}")
  judge = show.appointed_judge("judge-{name}")

  // The test wouldn't try Open as someone whom a later reply named, so ids are looked up first.
  (speaker_id, leaver_id) = (id_of(admin, speaker.name), id_of(admin, leaver.name))
  waiting = show.added_pen(title)
  (closed, open) = (show.opened_pen(title), show.opened_pen(title))
  waiting.renumber(3, swaps_with: open)
  for pen in [copy closed, open, show.opened_pen(is_spoken: true)] {
    pen.seal(judge)
    pen.hand_in(user, 1234)
  }

  // For the same reason, it isn't `user` who speaks.
  marked = show.opened_pen(is_spoken: true)
  marked.seal(judge)
  marked.hand_in(speaker, 1234)
  marked.start_reasons()
  _ = judge.send(Server.marking.speakers(show.id, marked.id))
  judge.send(Server.marking.give(show.id, marked.id, speaker_id, Seen.of(:not_heard), 41))
  closed.close()
  Customer {
    people: [judge, user],
    staff: [copy admin, copy clerk],  // Organizers may see every contest.
    staff_only: [
      "/_calls/people/*",
      "/_calls/contests/create",
      "/_calls/contestants/*",
      "/_calls/setup/*",
      "/contests/:id/standings.csv",
      "/_calls/cards/still_to_come",
      "/_calls/marking/still_to_be_heard",
      "/_calls/pens/* except /_calls/pens/list /_calls/pens/one",
    ],
    refused: [(signed_out, "/_calls/account/my_name"), (clerk, only_for_admins)],
    leavers: [(leaver, admin.new_call(Server.people.set_disabled(leaver_id, true)))],
  }
}
