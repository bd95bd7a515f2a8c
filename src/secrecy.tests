// Each test plays a scene twice, changing only a secret. It then calls every query and mutation as
// each outsider, and fails if any of them is sent something different.
import calls { Seen }
import server/scenarios { Reply, TestClient, anonymous }
import server/two_worlds
import ../share/scoring { Cuts, Mark, Official, placed }
import ./cards
import ./contestants
import ./entering
import ./helpers { Ring, id_of, invited, junior, new_show, sample_verdict }
import ./main { play }
import ./marking
import ./pens
import ./people
import ./results
import ./roles { Role }
import ./sealing { Verdict }
import ./setup

// This is the one call that's meant to tell.
const closing_a_pen: [Str] = ["POST /_calls/pens/close"]

// An earlier pen has closed, so that there are standings for a secret to leak into. Returns
// its two contestants too, Ann and Bo.
fn open_ring(is_spoken: Bool = false) -> (Ring, TestClient, TestClient) {
  show = new_show()
  (jude, ann) = (show.appointed_judge(), show.contestant("ann"))

  // Bo is invited, which gives two_worlds a call that sets a password to try as an outsider.
  bo = invited("bo")
  _ = bo.send(Server.entering.enter(show.code, junior()))
  earlier = show.opened_pen()
  earlier.seal(jude)
  earlier.hand_in(ann, 1234)
  earlier.close()
  pen = show.opened_pen(is_spoken: is_spoken)
  (Ring { show, jude, pen }, ann, bo)
}

fn Ring.promote(self, name: Str, role: Role) {
  @show.organizer.send(Server.people.set_role(id_of(@show.organizer, name), role))
}

fn Ring.post_seal(self, person: TestClient, verdict: Verdict, replaces: Verdict? = none) -> Reply {
  person.post_call(Server.sealing.seal(@show.id, @pen.id, Seen.of(replaces), verdict))
}

fn Ring.post_card(self, person: TestClient, order: Int) -> Reply {
  person.post_call(Server.cards.hand_in(@show.id, @pen.id, placed(order)))
}

fn Ring.post_mark(
  self,
  person: TestClient,
  mark: Mark,
  replaces: marking.Marking = :not_heard,
) -> Reply {
  ann_id = id_of(@show.organizer, "ann")
  person.post_call(Server.marking.give(@show.id, @pen.id, ann_id, Seen.of(replaces), mark))
}

// The order, the cuts and the reasons all differ between the worlds. The judge reads theirs back,
// since they may be shut out later.
fn Ring.seal_secretly(
  self,
  edit worlds: two_worlds.Worlds,
  judge: TestClient,
  outsiders: [TestClient],
) {
  official = Official { placing: placed(2413), cuts: Cuts { top: 1, middle: 1, bottom: 9 } }
  _ = worlds.secretly_either(
    owner: judge,
    outsiders: outsiders,
    () => @post_seal(judge, sample_verdict()),
    () => @post_seal(judge, Verdict { official, reasons: "Better in the udder." }),
  )
  expect judge.send(Server.sealing.verdict(@show.id, @pen.id)) is not none
}

// Ann's card is perfect in one world, and backwards in the other.
fn Ring.hand_in_secretly(
  self,
  edit worlds: two_worlds.Worlds,
  ann: TestClient,
  outsiders: [TestClient],
) {
  _ = worlds.secretly_either(
    owner: ann,
    outsiders: outsiders,
    () => @post_card(ann, 3142),
    () => @post_card(ann, 2413),
  )
  expect @pen.saved_card(ann) is not none
}

// These calls have arguments that the test might not make up. The last three guess right in just
// one of the two worlds.
fn Ring.pry(self, outsider: TestClient) {
  _ = outsider.post_call(Server.entering.look_up(@show.code))
  _ = outsider.post_call(Server.contestants.addresses(@show.id))
  _ = outsider.post_call(Server.setup.disabled_judge(@show.id))
  _ = outsider.post_call(Server.pens.list(@show.id))
  _ = outsider.post_call(Server.standings.of_contest(@show.id))
  _ = outsider.get("/contests/{@show.id}/standings.csv")
  _ = outsider.post_call(Server.pens.one(@show.id, @pen.id))
  _ = outsider.post_call(Server.cards.still_to_come(@show.id, @pen.id))
  _ = outsider.post_call(Server.marking.speakers(@show.id, @pen.id))
  _ = outsider.post_call(Server.marking.still_to_be_heard(@show.id, @pen.id))
  _ = outsider.post_call(Server.results.of_pen(@show.id, @pen.id))
  _ = outsider.post_call(Server.sealing.verdict(@show.id, @pen.id))
  _ = outsider.post_call(Server.people.withdraw(id_of(@show.organizer, "ann")))
  _ = outsider.post_call(Server.pens.update(@show.id, @pen.id, none, @pen.renumbering(9)))
  _ = @post_card(outsider, 3142)
  _ = @post_seal(outsider, sample_verdict(), replaces: sample_verdict())
  _ = @post_mark(outsider, 50, replaces: :given(41))
}

test "nobody but the judge can tell what was sealed while the pen is open" with scenarios {
  set_time_limit(5m)
  two_worlds.run(play, except: closing_a_pen, worlds => {
    (ring, ann, _) = open_ring()
    outsiders = [copy ann, copy ring.show.organizer, anonymous()]
    ring.seal_secretly(edit worlds, ring.jude, outsiders)
    for outsider in outsiders { ring.pry(outsider) }
  })
}

test "an order that's sealed before its pen opens is secret then, and once it has" with scenarios {
  set_time_limit(5m)
  is_opened_later = each(false, true)
  two_worlds.run(play, except: closing_a_pen, worlds => {
    (start, ann, _) = open_ring()
    ring = Ring { ..start, pen: start.show.added_pen() }
    outsiders = [copy ann, copy ring.show.organizer]
    ring.seal_secretly(edit worlds, ring.jude, outsiders)
    if is_opened_later { ring.pen.open() }

    for outsider in outsiders { ring.pry(outsider) }
  })
}

test "a new judge can't tell what the last one sealed, even if they're an admin" with scenarios {
  set_time_limit(5m)
  two_worlds.run(play, except: closing_a_pen, worlds => {
    (ring, _, _) = open_ring()
    jo = invited("jo")
    outsiders = [copy jo, copy ring.show.organizer]
    ring.seal_secretly(edit worlds, ring.jude, outsiders)
    ring.show.appoint(jo)
    ring.pry(jo)
    ring.show.appoint(ring.show.organizer)
    ring.pry(ring.show.organizer)
  })
}

test "the last judge can't tell what was sealed in place of their order" with scenarios {
  set_time_limit(5m)
  two_worlds.run(play, except: closing_a_pen, worlds => {
    (ring, _, _) = open_ring()
    jo = invited("jo")
    ring.pen.seal(ring.jude)
    ring.promote("jude", :organizer)  // so that they still see the contest
    ring.show.appoint(jo)
    ring.seal_secretly(edit worlds, jo, [copy ring.jude])
    ring.pry(ring.jude)
    ring.show.appoint(ring.jude)
    ring.pry(ring.jude)
  })
}

test "being withdrawn or made an organizer doesn't show a contestant the order" with scenarios {
  set_time_limit(5m)
  two_worlds.run(play, worlds => {
    (ring, ann, bo) = open_ring()
    outsiders = [copy ann, copy bo]
    ring.seal_secretly(edit worlds, ring.jude, outsiders)
    ring.show.set_withdrawn(ann, true)
    ring.promote("bo", :organizer)
    for outsider in outsiders { ring.pry(outsider) }

    // Nor does both at once. Neither of them can close the pen, so no call is let off here.
    ring.promote("ann", :admin)
    ring.pry(ann)
  })
}

test "nobody but its contestant can tell what's on a card while the pen is open" with scenarios {
  set_time_limit(5m)
  two_worlds.run(play, except: closing_a_pen, worlds => {
    (ring, ann, bo) = open_ring()
    ring.pen.seal(ring.jude)
    outsiders = [copy bo, copy ring.jude, copy ring.show.organizer]
    ring.hand_in_secretly(edit worlds, ann, outsiders)
    for outsider in outsiders { ring.pry(outsider) }

    // Nor does the judge find out by marking her in another pen.
    other = Ring { ..ring, pen: ring.show.opened_pen(is_spoken: true) }
    other.pen.seal(ring.jude)
    other.pen.hand_in(ann, 1234)
    other.pen.start_reasons()
    expect other.post_mark(ring.jude, 30).status() == 200
  })
}

test "a card stays secret from a new judge, and from rivals who are withdrawn or promoted"
    with scenarios {
  set_time_limit(5m)
  two_worlds.run(play, worlds => {
    (ring, ann, bo) = open_ring()
    (cy, jo) = (ring.show.contestant("cy"), invited("jo"))
    ring.pen.seal(ring.jude)
    outsiders = [copy bo, copy cy, copy jo]
    ring.hand_in_secretly(edit worlds, ann, outsiders)
    ring.promote("bo", :organizer)
    ring.show.set_withdrawn(cy, true)
    ring.show.appoint(jo)
    for outsider in outsiders { ring.pry(outsider) }
  })
}

test "a withdrawn contestant's card stays out of sight, even once the pen has closed"
    with scenarios {
  set_time_limit(5m)

  // Reinstating her is meant to tell, by then.
  two_worlds.run(play, except: ["POST /_calls/contestants/set_withdrawn"], worlds => {
    (ring, ann, bo) = open_ring()
    ring.pen.seal(ring.jude)
    outsiders = [copy bo, copy ring.show.organizer]
    ring.hand_in_secretly(edit worlds, ann, outsiders)
    ring.show.set_withdrawn(ann, true)
    for outsider in outsiders { ring.pry(outsider) }
    ring.pen.close()
    for outsider in outsiders { ring.pry(outsider) }
  })
}

test "an order is still secret while its pen hears reasons, from a new judge too" with scenarios {
  set_time_limit(5m)
  two_worlds.run(play, except: closing_a_pen, worlds => {
    (ring, ann, _) = open_ring(is_spoken: true)
    jo = invited("jo")
    ring.pen.hand_in(ann, 3142)
    outsiders = [copy ann, copy ring.show.organizer, copy jo]
    ring.seal_secretly(edit worlds, ring.jude, outsiders)
    ring.pen.start_reasons()
    _ = ring.post_mark(ring.jude, 30)
    ring.show.appoint(jo)
    for outsider in outsiders { ring.pry(outsider) }
  })
}

test "a card is still secret while its pen hears reasons, even from the judge" with scenarios {
  set_time_limit(5m)
  two_worlds.run(play, except: closing_a_pen, worlds => {
    (ring, ann, bo) = open_ring(is_spoken: true)
    ring.pen.seal(ring.jude)
    ring.pen.hand_in(bo, 1234)
    outsiders = [copy bo, copy ring.jude, copy ring.show.organizer]
    ring.hand_in_secretly(edit worlds, ann, outsiders)
    ring.pen.start_reasons()
    _ = ring.post_mark(ring.jude, 30)
    for outsider in outsiders { ring.pry(outsider) }
  })
}

test "nobody else can tell a mark until its pen closes, not its contestant or a new judge"
    with scenarios {
  set_time_limit(5m)
  two_worlds.run(play, except: closing_a_pen, worlds => {
    (ring, ann, _) = open_ring(is_spoken: true)
    jo = invited("jo")
    ring.pen.seal(ring.jude)
    ring.pen.hand_in(ann, 1234)
    ring.pen.start_reasons()
    expect ring.post_mark(ring.jude, 30).status() == 200
    outsiders = [copy ann, copy ring.show.organizer, copy jo]
    _ = worlds.secretly_either(
      owner: ring.jude,
      outsiders: outsiders,
      () => ring.post_mark(ring.jude, 41, replaces: :given(30)),
      () => ring.post_mark(ring.jude, 12, replaces: :given(30)),
    )
    expect ring.jude.send(Server.marking.speakers(ring.show.id, ring.pen.id))[0].marking
      is :given(41 | 12)
    for outsider in outsiders { ring.pry(outsider) }
    ring.show.appoint(jo)
    ring.pry(jo)
    ring.show.appoint(ring.show.organizer)
    ring.pry(ring.show.organizer)
  })
}

test "only an organizer can tell what a member's email address is" with scenarios {
  set_time_limit(5m)
  two_worlds.run(play, worlds => {
    (ring, _, bo) = open_ring()
    (organizer, outsiders) = (ring.show.organizer, [copy bo, anonymous()])
    _ = worlds.secretly_either(
      owner: organizer,
      outsiders: outsiders,
      () => organizer.post_call(Server.people.invite("Cy", "cy@example.com", :member)),
      () => organizer.post_call(Server.people.invite("Cy", "si@example.com", :member)),
    )
    for outsider in outsiders { ring.pry(outsider) }
  })
}

// Cy enters, with an address that's made from `login`, and hands in a card. Had Cy joined,
// two_worlds would try that call as an outsider, with the code that was mailed to Cy alone.
fn Ring.compete_as(self, login: Str) -> Reply {
  cy = invited(login, called: "Cy")
  _ = cy.send(Server.entering.enter(@show.code, junior()))
  @post_card(cy, 1234)
}

test "neither a rival nor the judge can tell what a contestant's address is" with scenarios {
  set_time_limit(5m)

  // Someone who has both Cy's address and password can tell, by signing in with them.
  two_worlds.run(play, except: ["POST /_calls/account/sign_in"], worlds => {
    (ring, ann, _) = open_ring()
    _ = ring.show.contestant("Cy")
    ring.pen.seal(ring.jude)
    outsiders = [copy ann, copy ring.jude]
    _ = worlds.secretly_either(
      owner: ring.show.organizer,
      outsiders: outsiders,
      () => ring.compete_as("cy1"),
      () => ring.compete_as("cy2"),
    )
    for outsider in outsiders { ring.pry(outsider) }
    ring.pen.close()
    for outsider in outsiders { ring.pry(outsider) }
  })
}
