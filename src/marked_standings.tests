// What marks do to the standings and the spreadsheet.
import test_tabs { css }
import server/scenarios { becomes_true }
import ../share/scoring { Mark }
import ./helpers { Ring, column, judged_show, sealed_ring }
import ./main { play }
import ./state

test "marks split equal totals, overall, in an age group and for rosettes"
    with scenarios, test_tabs {
  play(() => {
    Ring { show, jude, pen } = sealed_ring()
    (ann, bo, cy) = (show.contestant("Ann"), show.contestant("Bo"), show.contestant("Cy", :senior))
    pen.hand_in(ann, 3142)
    pen.hand_in(bo, 3412)
    pen.hand_in(cy, 3412)
    pen.hand_in(show.contestant("Dee"), 1234)
    _ = show.contestant("Ed", :senior)
    pen.start_reasons()
    pen.mark(jude, ann, 38)
    pen.mark(jude, bo, 44)
    pen.mark(jude, cy, 44)
    pen.close()

    tab = ann.open_tab("/contests/{show.id}/standings")
    expect tab.is_visible("You're 3rd overall and 2nd among the juniors, with 88 of 100 points.")
    expect tab.texts(css(".standings thead th")) == ["Place", "Name", "Total", "Reasons", "Pen 1"]
    expect tab.texts(css(".standings .who > span")) == ["Bo", "Cy", "Ann You", "Dee", "Ed"]
    expect column(tab, ".standings", 1) == ["1st", "1st", "3rd", "4th", "5th"]
    expect column(tab, ".standings", 3) == ["88", "88", "88", "34", "0"]
    expect column(tab, ".standings", 4) == ["44", "44", "38", "0 Not heard", "0 Not heard"]
    expect column(tab, ".standings", 5) == ["44", "44", "50", "34", "No card"]
    expect tab.texts(css(".rosette")) == ["1st", "3rd"]
    expect tab.texts(css(".rosettes h3")) == ["Bo, Cy", "Ann"]

    tab.click("Junior")
    expect column(tab, ".standings", 1) == ["1st", "2nd", "3rd"]
    expect tab.texts(css(".rosettes h3")) == ["Bo", "Ann", "Dee"]
  })
}

test "marks choose a club's team, and split clubs with equal totals" with scenarios, test_tabs {
  play(() => {
    Ring { show, jude, pen } = sealed_ring()
    entrants: [(Str, state.Club, Int, Mark)] = [
      ("Ann", "Tyne", 3142, 40),
      ("Bo", "Tyne", 3124, 33),
      ("Cy", "Tyne", 3142, 20),
      ("Dee", "Tyne", 1234, 36),
      ("Ed", "Wear", 3142, 40),
      ("Flo", "Wear", 3142, 30),
      ("Gus", "Wear", 1234, 36),
    ]
    kids = entrants.map(((name, club, _, _)) => show.contestant(name, :junior, club))
    for index, kid in kids { pen.hand_in(kid, entrants[index].2) }
    pen.start_reasons()
    for index, kid in kids { pen.mark(jude, kid, entrants[index].3) }
    tab = jude.open_tab("/contests/{show.id}/standings")
    pen.close()

    expect becomes_true(2s, () => tab.is_visible("The most that anyone could have is 100 points."))
    expect tab.texts(css(".clubs thead th")) == ["Place", "Club", "Total", "Reasons"]
    expect tab.texts(css(".clubs .who > *")) == ["Tyne", "Ann, Bo, Dee", "Wear", "Ed, Flo, Gus"]
    expect column(tab, ".clubs", 1) == ["1st", "2nd"]
    expect column(tab, ".clubs", 3) == ["240", "240"]
    expect column(tab, ".clubs", 4) == ["109", "106"]
  })
}

test "reasons get their columns once such a pen closes, and a mark of 0 isn't a blank"
    with scenarios, test_tabs {
  play(() => {
    (show, jude) = judged_show()
    first = show.opened_pen()
    second = show.opened_pen(is_spoken: true)
    kids = [show.contestant("Ann", :junior, "Tyne"), show.contestant("Bo", :junior, "Tyne")]
    for kid in kids { second.hand_in(kid, 3124) }
    for kid in kids { first.hand_in(kid, 3124) }
    for pen in [copy first, copy second] { pen.seal(jude) }
    first.close()
    second.start_reasons()
    second.mark(jude, kids[0], 0)

    tab = kids[0].open_tab("/contests/{show.id}/standings")
    expect tab.is_visible("You're 1st overall and 1st among the juniors, with 47 of 50 points.")
    expect tab.texts(css("thead th"))
      == ["Place", "Name", "Total", "Pen 1", "Place", "Club", "Total"]
    expect show.sheet() == [
      "Place,Name,Age group,Place in age group,Club,Total,Pen 1",
      "1,Ann,Junior,1,Tyne,47,47",
      "1,Bo,Junior,1,Tyne,47,47",
    ]

    second.close()
    expect becomes_true(2s, () => tab.screen().contains("with 94 of 150 points."))
    expect tab.texts(css(".standings thead th"))
      == ["Place", "Name", "Total", "Reasons", "Pen 1", "Pen 2"]
    expect tab.texts(css(".clubs thead th")) == ["Place", "Club", "Total", "Reasons"]
    expect column(tab, ".standings", 1) == ["1st", "1st"]
    expect column(tab, ".standings", 4) == ["0", "0 Not heard"]
    expect show.sheet() == [
      "Place,Name,Age group,Place in age group,Club,Total,Reasons,Pen 1,Pen 2,Pen 2 reasons",
      "1,Ann,Junior,1,Tyne,94,0,47,47,0",
      "1,Bo,Junior,1,Tyne,94,0,47,47,",
    ]
  })
}
