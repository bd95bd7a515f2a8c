import json
import test_tabs { css }
import server/scenarios { becomes_true, kill, start, wait }
import ../share/scoring { placed }
import ./helpers { joined, new_show }
import ./main { play }
import ./pens

test "a contestant hands in a card, and then changes it" with scenarios, test_tabs {
  play(() => {
    show = new_show()
    (ann, pen) = (show.contestant("ann"), show.opened_pen())
    tab = ann.open_tab("/contests/{show.id}")
    expect tab.is_visible("Your card isn't in yet")
    tab.click("Texel ewes")
    tab.click("Move 2 up")
    tab.click("Hand in 2-1-3-4")
    expect tab.is_visible("Your card is in")
      and tab.texts(css(".tags .tag")) == ["2", "1", "3", "4"]

    tab.click("Change my card")
    tab.click("Move 3 down")
    expect tab.is_visible("Your card still says 2-1-3-4 until you hand this one in.")
    tab.click("Hand in 2-1-4-3")
    expect pen.saved_card(ann) == placed(2143)
    tab.click("All pens")
    expect tab.is_visible("Your card is in") and tab.count(css(".tag")) == 0
  })
}

test "a card whose reply is lost is still in, even after a crash" with scenarios, test_tabs {
  play(() => {
    show = new_show()
    (ann, pen) = (show.contestant("ann"), show.opened_pen())
    tab = ann.open_tab(pen.address())
    tab.set_network(:lost_reply(1))
    tab.click("Hand in 1-2-3-4")
    kill()
    start([])
    expect becomes_true(30s, () => tab.is_visible("Your card is in"))
    expect pen.saved_card(ann) == placed(1234)
  })
}

test "the organizer sees who is still to hand in a card" with scenarios, test_tabs {
  play(() => {
    show = new_show()
    (pen, other_pen) = (show.opened_pen(), show.opened_pen())
    (dee, cy, bo, ann) =
      (show.contestant("dee"), show.contestant("cy"), show.contestant("bo"), show.contestant("ann"))
    tab = show.organizer.open_tab(pen.address())
    other_pen.hand_in(ann, 1234)
    pen.hand_in(bo, 1234)
    pen.hand_in(cy, 1234)
    show.set_withdrawn(cy, true)
    wait(2s)
    expect tab.is_visible("1 of 3 cards in")
    expect tab.attribute(css("progress"), "value") == "1"
      and tab.attribute(css("progress"), "max") == "3"
    expect tab.texts(css(".stragglers li")) == ["ann", "dee"]
    expect dee.send(Server.pens.one(show.id, pen.id)).turnout is none
    expect dee.send(Server.cards.still_to_come(show.id, pen.id)) fails e and e.kind is :forbidden
  })
}

test "a card is refused from anyone but a contestant, and before the pen opens" with scenarios {
  play(() => {
    show = new_show()
    (ann, pen) = (show.contestant("ann"), show.opened_pen())
    for other in [show.appointed_judge(), copy show.organizer, joined("stranger")] {
      expect pen.hand_in(other, 1234) fails e
        and e.message == "Only a contestant in this contest can hand in a card."
    }

    expect show.added_pen().hand_in(ann, 1234) fails e and e.message == "Pen 2 isn't open yet."
    show.set_withdrawn(ann, true)
    expect pen.hand_in(ann, 1234) fails e and e.message.contains("withdrawn")
  })
}

test "a card has to place each of the four animals once" with scenarios {
  play(() => {
    show = new_show()
    (ann, pen) = (show.contestant("ann"), show.opened_pen())
    for (fourth, status) in [(3, 400), (5, 400), (4, 200)] {
      body = json.fill(
        `{"contest_id": ?, "pen_id": ?, "placing": {"first": 1, "second": 2, "third": 3, "fourth": ?}}`,
        show.id,
        pen.id,
        fourth,
      )
      expect ann.with_header("idempotency-key", "k{fourth}")
          .post("/_calls/cards/hand_in", body)
          .status()
        == status
    }
  })
}

test "removing a pen throws away its cards and no others" with scenarios {
  play(() => {
    show = new_show()
    (ann, removed, kept) = (show.contestant("ann"), show.opened_pen(), show.opened_pen())
    removed.hand_in(ann, 1234)
    kept.hand_in(ann, 4321)
    removed.remove()
    expect scenarios.stored_rows("cards").size == 1 and kept.saved_card(ann) == placed(4321)
    expect removed.hand_in(ann, 1234) fails e and e.message == "That pen has been removed."
  })
}

test "an open pen still takes cards after the contest's date has passed" with scenarios {
  play(() => {
    show = new_show()
    (ann, pen) = (show.contestant("ann"), show.opened_pen())
    scenarios.move_clock(scenarios.day * 7)
    pen.hand_in(ann, 2143)
    expect pen.saved_card(ann) == placed(2143)
  })
}
