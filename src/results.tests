import test_tabs { css }
import server/scenarios { becomes_true, kill, start }
import ../share/scoring { placed, sample_official }
import ./helpers { Ring, column, id_of, invited, judged_show, new_show, signed_in }
import ./main { play }
import ./pens
import ./people

// The judge has sealed 3-1-4-2, with cuts of 2, 6 and 3. Dee hasn't handed in a card.
fn pen_ready_to_close() -> Ring {
  show = new_show()
  (jude, pen) = (show.appointed_judge(), show.opened_pen())
  (ann, _) = (show.contestant("ann"), show.contestant("dee"))
  pen.seal(jude)
  pen.hand_in(ann, 1234)
  pen.hand_in(show.contestant("bo"), 3142)
  pen.hand_in(show.contestant("cy"), 3412)
  Ring { show, jude, pen }
}

test "there are no results until the pen closes, even for the judge" with scenarios {
  play(() => {
    Ring { show, jude, pen } = pen_ready_to_close()
    for person in [jude, signed_in("ann"), copy show.organizer] {
      expect person.send(Server.results.of_pen(show.id, pen.id)) is none
      expect person.send(Server.pens.one(show.id, pen.id)).my_score is none
    }
  })
}

test "as the pen closes, a contestant sees each deduction explained" with scenarios, test_tabs {
  play(() => {
    Ring { show, pen, .. } = pen_ready_to_close()
    tab = signed_in("ann").open_tab(pen.address())
    pen.close()
    expect becomes_true(2s, () => tab.is_visible("34 / 50"))
    expect tab.texts(css(".score-line .tag")) == ["1", "2", "3", "4"]
    expect tab.texts(css(".deductions span"))
      == ["You put 1 over 3", "You put 2 over 3", "You put 2 over 4"]
    expect tab.texts(css(".deductions small")) == [
      "A close call: the judge had 3 ahead by a cut of 2.",
      "An obvious difference: the judge had 3 ahead by cuts of 2 + 6 + 3.",
      "A close call: the judge had 4 ahead by a cut of 3.",
    ]
    expect tab.texts(css(".deductions strong")) == ["−2", "−11", "−3"]
    expect tab.is_visible("50 − 2 − 11 − 3 = 34") and tab.is_visible("Soundest on her legs.")

    // The tags are drawn at 26, 117, 267 and 374, and each arc joins its own two.
    expect tab.texts(css(".cuts .reversal")) == ["−2", "−11", "−3"]
    expect tab.attribute(css(".reversal:nth-of-type(1) path"), "d")
      == "M26 -28C26 -60 117 -60 117 -28"
    expect tab.attribute(css(".reversal:nth-of-type(2) path"), "d")
      == "M26 -28C26 -132 374 -132 374 -28"
    expect tab.attribute(css(".reversal:nth-of-type(3) path"), "d")
      == "M267 -28C267 -60 374 -60 374 -28"

    _ = show.opened_pen("Rams")
    tab.visit("/contests/{show.id}")
    expect tab.texts(css(".pens h2")) == ["Rams", "Texel ewes"]
    expect tab.is_visible("34 / 50") and tab.texts(css(".pens .tag")) == ["1", "2", "3", "4"]
  })
}

test "a closed pen shows everyone's cards, and which pairs caught them out"
    with scenarios, test_tabs {
  play(() => {
    Ring { pen, .. } = pen_ready_to_close()
    pen.close()
    tab = signed_in("dee").open_tab(pen.address())
    expect tab.is_visible("You had no card in when this pen closed, so you score 0 for it.")
    expect column(tab, "table", 1) == ["bo", "cy", "ann", "dee You"]
    expect tab.texts(css("tbody .tag")).join("") == "314234121234"
    expect column(tab, "table", 3) == ["50", "44", "34", "0"]

    expect tab.texts(css(".agreement li > :first-child"))
      == ["3 over 1", "3 over 4", "3 over 2", "1 over 4", "1 over 2", "4 over 2"]
    expect tab.texts(css(".agreement .number"))
      == ["2 of 3", "3 of 3", "2 of 3", "2 of 3", "3 of 3", "2 of 3"]
    expect tab.attribute(css(".agreement li:first-child .bar span"), "style")?.contains("66%")
      == true

    tab.click("Explain cy's card")
    expect tab.is_visible("cy put 4 over 1") and tab.is_visible("50 − 6 = 44")
    expect tab.is_visible("A clear difference: the judge had 1 ahead by a cut of 6.")
    tab.click("Done")
    tab.click("Explain bo's card")
    expect tab.is_visible("A perfect card. All six pairs are the right way round.")
  })
}

// ## Who sealed the order

test "everyone is told who sealed a pen's order, but only once it has closed"
    with scenarios, test_tabs {
  play(() => {
    (show, jude) = judged_show()
    (ann, pen) = (show.contestant("ann"), show.opened_pen())
    pen.seal(jude)
    pen.hand_in(ann, 1234)
    everyone = [copy ann, jude, copy show.organizer, show.contestant("dee")]
    for person in everyone { expect pen.sealed_by(person) == [] }

    pen.close()
    expect ann.send(Server.pens.one(show.id, pen.id)).my_score == 34
    for person in everyone { expect pen.sealed_by(person) == ["Sealed by Jude"] }
  })
}

test "an organizer who replaces the judge's order is named for it" with scenarios, test_tabs {
  play(() => {
    (show, jude) = judged_show()
    (ann, pen) = (show.contestant("ann"), show.opened_pen())
    pen.seal(jude)
    pen.hand_in(ann, 3142)
    show.appoint(show.organizer)
    official = Official { ..sample_official(), placing: placed(1234) }
    pen.seal(show.organizer, Verdict { official, reasons: "" })
    show.appoint(jude)
    pen.close()
    if each(false, true) {
      kill()
      start([])
    }

    expect ann.send(Server.pens.one(show.id, pen.id)).my_score == 27
    expect pen.sealed_by(ann) == ["Sealed by Olive, who isn't this contest's current judge"]
  })
}

test "a new judge of the same name isn't taken for the one who sealed a pen"
    with scenarios, test_tabs {
  play(() => {
    (show, jude) = judged_show()
    (ann, first, second) = (show.contestant("ann"), show.opened_pen(), show.opened_pen())
    first.seal(jude)
    first.close()
    other_jude = invited("jude2", called: "Jude")
    show.appoint(other_jude)
    second.seal(other_jude)
    second.close()
    expect first.sealed_by(ann) == ["Sealed by Jude, who isn't this contest's current judge"]
    expect second.sealed_by(ann) == ["Sealed by Jude"]
  })
}

test "an organizer can't rename or remove whoever sealed an order" with scenarios, test_tabs {
  play(() => {
    (show, jude) = judged_show()
    (olive, pen) = (show.organizer, show.opened_pen())
    pen.seal(jude)
    pen.close()
    jude_id = id_of(olive, "jude")
    for is_disabled in [false, true] {
      olive.send(Server.people.set_disabled(jude_id, is_disabled))
      expect olive.post_call(Server.people.invite("Jo", "jude@example.com", :member)).status()
        == 409
      expect olive.post_call(Server.people.withdraw(jude_id)).status() == 409
    }

    expect pen.sealed_by(olive) == ["Sealed by Jude"]
  })
}
