import json
import test_tabs { css }
import server/scenarios { becomes_true }
import ../share/scoring { placed, sample_official }
import ./entering
import ./helpers {
  Ring, cut_field, junior, new_show, reasons_field, ring_with_a_card, sample_verdict,
}
import ./main { play }

test "the judge seals an order, and then corrects a cut" with scenarios, test_tabs {
  play(() => {
    show = new_show()
    (judge, pen) = (show.appointed_judge(), show.added_pen())
    tab = judge.open_tab(pen.address())
    for button in ["Move 3 up", "Move 3 up", "Move 2 down"] { tab.click(button) }
    tab.type("3 over 1", "5")
    tab.type("1 over 4", "6")
    tab.type("4 over 2", "4")
    tab.click("Seal 3-1-4-2")
    expect tab.screen().contains("would lose 51 of its 50 points")

    tab.type("4 over 2", "3")
    tab.type("Your reasons, shown when the pen closes (optional)", "Soundest on her legs.")
    tab.click("Seal 3-1-4-2")
    expect tab.is_visible("Your order is sealed") and tab.count(css(".cuts")) == 0
    expect judge.send(Server.sealing.verdict(show.id, pen.id))?.official.cuts.list() == [5, 6, 3]

    tab.click("Correct it")
    tab.type("3 over 1", "2")
    tab.click("Seal 3-1-4-2")
    tab.click("Show my order")
    expect tab.texts(css(".cuts .animal")) == ["3", "1", "4", "2"]
    expect tab.texts(css(".cuts .cut")) == ["2", "6", "3"]
    expect judge.send(Server.sealing.verdict(show.id, pen.id)) == sample_verdict()
  })
}

test "only the judge can seal an order, or read it while the pen is open" with scenarios {
  play(() => {
    show = new_show()
    pen = show.opened_pen()
    pen.seal(show.appointed_judge())
    for other in [show.contestant("ann"), copy show.organizer] {
      expect other.send(Server.sealing.verdict(show.id, pen.id)) is none
      expect pen.seal(other) fails e and e.message == "Only the contest's judge can seal an order."
    }
  })
}

test "an organizer who takes over as judge can replace an order, but can't read it" with scenarios {
  play(() => {
    show = new_show()
    (judge, pen) = (show.appointed_judge(), show.opened_pen())
    pen.seal(judge)
    show.appoint(show.organizer)
    expect show.organizer.send(Server.sealing.verdict(show.id, pen.id)) is none
    pen.seal(show.organizer)

    // The first judge still knows the order.
    expect judge.send(Server.entering.enter(show.code, junior())) fails e
      and e.message == "You've been this contest's judge, so you can't compete in it."
  })
}

test "a forgotten tab can't replace an order that it never showed" with scenarios {
  play(() => {
    show = new_show()
    (judge, pen) = (show.appointed_judge(), show.opened_pen())
    pen.seal(judge)
    other = Verdict {
      official: Official { ..sample_official(), placing: placed(1234) },
      reasons: "",
    }

    expect pen.seal(judge, other) fails e and e.message.contains("changed since")
  })
}

test "the server refuses cuts that are below 1, or could take a card below 0" with scenarios {
  play(() => {
    show = new_show()
    (judge, pen) = (show.appointed_judge(), show.opened_pen())
    for (middle, status) in [(0, 400), (-1, 400), (6, 400), (5, 200)] {
      official = json.fill_raw(
        `{"placing": {"first": 1, "second": 2, "third": 3, "fourth": 4}, "cuts": {"top": 5, "middle": ?, "bottom": 5}}`,
        middle,
      )
      body = json.fill(
        `{"contest_id": ?, "pen_id": ?, "replaces": null, "verdict": {"official": ?, "reasons": ""}}`,
        show.id,
        pen.id,
        official,
      )
      caller = judge.with_header("idempotency-key", "k{middle}")
      expect caller.post("/_calls/sealing/seal", body).status() == status
    }
  })
}

test "a new judge may seal in place of an earlier one, until reasons start"
    with scenarios, test_tabs {
  play(() => {
    (Ring { show, pen, .. }, _) = ring_with_a_card()
    desk = show.appointed_judge("Kit").open_tab(pen.address())
    expect desk.texts(css(".alert"))
      == ["An earlier judge sealed an order for this pen. It stands unless you seal your own."]
    expect desk.texts(css(".ranked .tag")) == ["1", "2", "3", "4"]
    expect [1, 2, 3].all(number => desk.value(cut_field(number)) == "")
    expect desk.value(reasons_field) == ""

    pen.start_reasons()
    expect becomes_true(2s, () => desk.count(css(".seal-form")) == 0)
    expect desk.texts(css(".alert"))
      == ["An earlier judge sealed this pen's order. It's final, since reasons have started."]
  })
}
