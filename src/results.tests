import test_tabs { css }
import server/scenarios { TestClient, becomes_true }
import ./cards { give_card }
import ./closing { close_pen }
import ./entering { Show, new_show }
import ./main { play }
import ./pens { opened_pen }
import ./sealing { seal_pen }
import ./setup { appointed_judge }

data Scene { show: Show, pen_id: Text, judge: TestClient, ann: TestClient, dee: TestClient }

// The judge has sealed 3-1-4-2, with cuts of 2, 6 and 3. Dee hasn't handed in a card.
fn pen_ready_to_close() -> Scene {
  show = new_show()
  (judge, pen_id) = (appointed_judge(show), opened_pen(show))
  (ann, dee) = (show.contestant("ann"), show.contestant("dee"))
  seal_pen(show, judge, pen_id)
  give_card(show, ann, pen_id, 1234)
  give_card(show, show.contestant("bo"), pen_id, 3142)
  give_card(show, show.contestant("cy"), pen_id, 3412)
  Scene { show, pen_id, judge, ann, dee }
}

test "there are no results until the pen closes, even for the judge" with scenarios {
  play(() => {
    Scene { show, pen_id, judge, ann, .. } = pen_ready_to_close()
    for person in [judge, ann, copy show.organizer] {
      expect person.send(Server.results.of_pen(show.id, pen_id)) is none
      expect person.send(Server.pens.one(show.id, pen_id)).my_score is none
    }
  })
}

test "as the pen closes, a contestant sees each deduction explained" with scenarios, test_tabs {
  play(() => {
    Scene { show, pen_id, ann, .. } = pen_ready_to_close()
    tab = ann.open_tab("/contests/{show.id}/pens/{pen_id}")
    close_pen(show, pen_id)
    expect becomes_true(2s, () => tab.is_visible("34 / 50"))
    expect tab.texts(css(".score-line .tag")) == ["1", "2", "3", "4"]
    expect tab.texts(css(".deductions span"))
      == ["You put 1 over 3", "You put 2 over 3", "You put 2 over 4"]
    expect tab.texts(css(".deductions small")) == [
      "A close call: the judge had 3 ahead by a cut of 2.",
      "An obvious difference: the judge had 3 ahead by cuts of 2 + 6 + 3.",
      "A close call: the judge had 4 ahead by a cut of 3.",
    ]
    expect tab.texts(css(".deductions strong")) == ["−2", "−11", "−3"]
    expect tab.is_visible("50 − 2 − 11 − 3 = 34") and tab.is_visible("Soundest on her legs.")

    // The tags are drawn at 26, 117, 267 and 374, and each arc joins its own two.
    expect tab.texts(css(".cuts .reversal")) == ["−2", "−11", "−3"]
    expect tab.attribute(css(".reversal:nth-of-type(1) path"), "d")
      == "M26 -28C26 -60 117 -60 117 -28"
    expect tab.attribute(css(".reversal:nth-of-type(2) path"), "d")
      == "M26 -28C26 -132 374 -132 374 -28"
    expect tab.attribute(css(".reversal:nth-of-type(3) path"), "d")
      == "M267 -28C267 -60 374 -60 374 -28"

    _ = opened_pen(show, "Rams")
    tab.visit("/contests/{show.id}")
    expect tab.texts(css(".pens h2")) == ["Rams", "Texel ewes"]
    expect tab.is_visible("34 / 50") and tab.texts(css(".pens .tag")) == ["1", "2", "3", "4"]
  })
}

test "a closed pen shows everyone's cards, and which pairs caught them out"
    with scenarios, test_tabs {
  play(() => {
    Scene { show, pen_id, dee, .. } = pen_ready_to_close()
    close_pen(show, pen_id)
    tab = dee.open_tab("/contests/{show.id}/pens/{pen_id}")
    expect tab.is_visible("You had no card in when this pen closed, so you score 0 for it.")
    expect tab.texts(css("tbody tr > :nth-child(1)")) == ["bo", "cy", "ann", "dee You"]
    expect tab.texts(css("tbody .tag")).join("") == "314234121234"
    expect tab.texts(css("tbody tr > :nth-child(3)")) == ["50", "44", "34", "0"]

    expect tab.texts(css(".agreement li > :first-child"))
      == ["3 over 1", "3 over 4", "3 over 2", "1 over 4", "1 over 2", "4 over 2"]
    expect tab.texts(css(".agreement .number"))
      == ["2 of 3", "3 of 3", "2 of 3", "2 of 3", "3 of 3", "2 of 3"]
    expect tab.attribute(css(".agreement li:first-child .bar span"), "style")?.contains("66%")
      == true

    tab.click("Explain cy's card")
    expect tab.is_visible("cy put 4 over 1") and tab.is_visible("50 − 6 = 44")
    expect tab.is_visible("A clear difference: the judge had 1 ahead by a cut of 6.")
    tab.click("Done")
    tab.click("Explain bo's card")
    expect tab.is_visible("A perfect card. All six pairs are the right way round.")
  })
}
