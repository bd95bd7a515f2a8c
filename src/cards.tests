import json
import test_tabs { css }
import server/scenarios { TestClient, becomes_true, kill, start, wait }
import ../share/scoring { placed }
import ./contestants
import ./helpers {
  added_pen, appointed_judge, as_seen, give_card, id_of, joined, new_show, opened_pen, saved_card,
}
import ./main { play }
import ./pens

test "a contestant hands in a card, and then changes it" with scenarios, test_tabs {
  play(() => {
    show = new_show()
    (ann, pen_id) = (show.contestant("ann"), opened_pen(show))
    tab = ann.open_tab("/contests/{show.id}")
    expect tab.is_visible("Your card isn't in yet")
    tab.click("Texel ewes")
    tab.click("Move 2 up")
    tab.click("Hand in 2-1-3-4")
    expect tab.is_visible("Your card is in")
      and tab.texts(css(".tags .tag")) == ["2", "1", "3", "4"]

    tab.click("Change my card")
    tab.click("Move 3 down")
    expect tab.is_visible("Your card still says 2-1-3-4 until you hand this one in.")
    tab.click("Hand in 2-1-4-3")
    expect saved_card(show, ann, pen_id) == placed(2143)
    tab.click("All pens")
    expect tab.is_visible("Your card is in") and tab.count(css(".tag")) == 0
  })
}

test "a card whose reply is lost is still in, even after a crash" with scenarios, test_tabs {
  play(() => {
    show = new_show()
    (ann, pen_id) = (show.contestant("ann"), opened_pen(show))
    tab = ann.open_tab("/contests/{show.id}/pens/{pen_id}")
    tab.set_network(:lost_reply(1))
    tab.click("Hand in 1-2-3-4")
    kill()
    start([])
    expect becomes_true(30s, () => tab.is_visible("Your card is in"))
    expect saved_card(show, ann, pen_id) == placed(1234)
  })
}

test "the organizer sees who is still to hand in a card" with scenarios, test_tabs {
  play(() => {
    show = new_show()
    (pen_id, other_pen_id) = (opened_pen(show), opened_pen(show))
    (dee, cy, bo, ann) =
      (show.contestant("dee"), show.contestant("cy"), show.contestant("bo"), show.contestant("ann"))
    tab = show.organizer.open_tab("/contests/{show.id}/pens/{pen_id}")
    give_card(show, ann, other_pen_id, 1234)
    give_card(show, bo, pen_id, 1234)
    give_card(show, cy, pen_id, 1234)
    show.organizer.send(
      Server.contestants.set_withdrawn(show.id, id_of(show.organizer, "cy"), true)
    )
    wait(2s)
    expect tab.is_visible("1 of 3 cards in")
    expect tab.attribute(css("progress"), "value") == "1"
      and tab.attribute(css("progress"), "max") == "3"
    expect tab.texts(css(".stragglers li")) == ["ann", "dee"]
    expect dee.send(Server.pens.one(show.id, pen_id)).turnout is none
    expect dee.send(Server.cards.still_to_come(show.id, pen_id)) fails e and e.kind is :forbidden
  })
}

test "a card is refused from anyone but a contestant, and before the pen opens" with scenarios {
  play(() => {
    show = new_show()
    (ann, pen_id) = (show.contestant("ann"), opened_pen(show))
    for other in [appointed_judge(show), copy show.organizer, joined("stranger")] {
      expect give_card(show, other, pen_id, 1234) fails e
        and e.message == "Only a contestant in this contest can hand in a card."
    }

    expect give_card(show, ann, added_pen(show), 1234) fails e
      and e.message == "Pen 2 isn't open yet."
    show.organizer.send(
      Server.contestants.set_withdrawn(show.id, id_of(show.organizer, "ann"), true)
    )
    expect give_card(show, ann, pen_id, 1234) fails e and e.message.contains("withdrawn")
  })
}

test "a card has to place each of the four animals once" with scenarios {
  play(() => {
    show = new_show()
    (ann, pen_id) = (show.contestant("ann"), opened_pen(show))
    for (fourth, status) in [(3, 400), (5, 400), (4, 200)] {
      body = json.fill(
        `{"contest_id": ?, "pen_id": ?, "placing": {"first": 1, "second": 2, "third": 3, "fourth": ?}}`,
        show.id,
        pen_id,
        fourth,
      )
      expect ann.with_header("idempotency-key", "k{fourth}")
          .post("/_calls/cards/hand_in", body)
          .status()
        == status
    }
  })
}

test "removing a pen throws away its cards and no others" with scenarios {
  play(() => {
    show = new_show()
    (ann, removed, kept) = (show.contestant("ann"), opened_pen(show), opened_pen(show))
    give_card(show, ann, removed, 1234)
    give_card(show, ann, kept, 4321)
    show.organizer.send(Server.pens.remove(show.id, as_seen(show, removed)))
    expect scenarios.stored_rows("cards").size == 1 and saved_card(show, ann, kept) == placed(4321)
    expect give_card(show, ann, removed, 1234) fails e and e.message == "That pen has been removed."
  })
}

test "an open pen still takes cards after the contest's date has passed" with scenarios {
  play(() => {
    show = new_show()
    (ann, pen_id) = (show.contestant("ann"), opened_pen(show))
    scenarios.move_clock(scenarios.day * 7)
    give_card(show, ann, pen_id, 2143)
    expect saved_card(show, ann, pen_id) == placed(2143)
  })
}
