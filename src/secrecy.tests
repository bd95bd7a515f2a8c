// Each test plays a scene twice, changing only a secret. It then calls every query and mutation as
// each outsider, and fails if any of them is sent something different.
import calls { Seen }
import server/scenarios { Reply, TestClient, anonymous }
import server/two_worlds
import ../share/scoring { Cuts, Official, placed }
import ./cards { give_card }
import ./closing { close_pen }
import ./entering { Show, junior, new_show }
import ./main { play }
import ./pens { opened_pen }
import ./sealing { Verdict, sample_verdict, seal_pen }
import ./setup { appointed_judge }
import ./results
import ./people { invited }

// This is the one call that's meant to tell.
const closing_a_pen: [Str] = ["POST /_calls/pens/close"]

data Ring { show: Show, pen_id: Text, judge: TestClient, ann: TestClient, bo: TestClient }

// An earlier pen has closed, so that there are standings for a secret to leak into.
fn open_ring() -> Ring {
  show = new_show()
  (judge, ann, (bo, _)) = (appointed_judge(show), show.contestant("ann"), invited("bo"))
  _ = bo.send(Server.entering.enter(show.code, junior()))
  earlier_id = opened_pen(show)
  seal_pen(show, judge, earlier_id)
  give_card(show, ann, earlier_id, 1234)
  close_pen(show, earlier_id)
  Ring { pen_id: opened_pen(show), show, judge, ann, bo }
}

fn Ring.post_seal(self, person: TestClient, verdict: Verdict, replaces: Verdict? = none) -> Reply {
  person.post_call(Server.sealing.seal(@show.id, @pen_id, Seen.of(replaces), verdict))
}

fn Ring.post_card(self, person: TestClient, order: Int) -> Reply {
  person.post_call(Server.cards.hand_in(@show.id, @pen_id, placed(order)))
}

// These calls have arguments that the test might not make up. The last two guess right in just one
// of the two worlds.
fn Ring.pry(self, outsider: TestClient) {
  _ = outsider.post_call(Server.entering.look_up(@show.code))
  _ = outsider.post_call(Server.pens.one(@show.id, @pen_id))
  _ = outsider.post_call(Server.cards.still_to_come(@show.id, @pen_id))
  _ = outsider.post_call(Server.results.of_pen(@show.id, @pen_id))
  _ = outsider.post_call(Server.sealing.verdict(@show.id, @pen_id))
  _ = @post_card(outsider, 3142)
  _ = @post_seal(outsider, sample_verdict(), replaces: sample_verdict())
}

test "nobody but the judge can tell what was sealed while the pen is open" with scenarios {
  set_time_limit(5m)
  official = Official { placing: placed(2413), cuts: Cuts { top: 1, middle: 1, bottom: 9 } }
  two_worlds.run(play, except: closing_a_pen, worlds => {
    ring = open_ring()
    outsiders = [copy ring.ann, copy ring.show.organizer, anonymous()]
    _ = worlds.secretly_either(
      owner: ring.judge,
      outsiders: outsiders,
      () => ring.post_seal(ring.judge, sample_verdict()),
      () => ring.post_seal(ring.judge, Verdict { official, reasons: "Better in the udder." }),
    )
    for outsider in outsiders { ring.pry(outsider) }
  })
}

test "nobody but its contestant can tell what's on a card while the pen is open" with scenarios {
  set_time_limit(5m)
  two_worlds.run(play, except: closing_a_pen, worlds => {
    ring = open_ring()
    seal_pen(ring.show, ring.judge, ring.pen_id)
    outsiders = [copy ring.bo, copy ring.judge, copy ring.show.organizer]
    _ = worlds.secretly_either(
      owner: ring.ann,
      outsiders: outsiders,
      () => ring.post_card(ring.ann, 3142),
      () => ring.post_card(ring.ann, 2413),
    )
    for outsider in outsiders { ring.pry(outsider) }
  })
}

test "only an organizer can tell what a member's email address is" with scenarios {
  set_time_limit(5m)
  two_worlds.run(play, worlds => {
    ring = open_ring()
    (organizer, outsiders) = (ring.show.organizer, [copy ring.bo, anonymous()])
    _ = worlds.secretly_either(
      owner: organizer,
      outsiders: outsiders,
      () => organizer.post_call(Server.people.invite("Cy", "cy@example.com", :member)),
      () => organizer.post_call(Server.people.invite("Cy", "si@example.com", :member)),
    )
    for outsider in outsiders { ring.pry(outsider) }
  })
}
