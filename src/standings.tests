import test_tabs { css }
import server/scenarios { becomes_true, kill, start }
import ./entering
import ./helpers { column, joined, new_show, play_two_pens }
import ./main { play }

test "the standings add up the closed pens, and ties share a place" with scenarios, test_tabs {
  play(() => {
    show = new_show()
    (ann, _) = play_two_pens(show)
    kill()
    start([])
    tab = ann.open_tab("/contests/{show.id}/standings")
    expect tab.is_visible("After 2 of 3 pens")
    expect tab.is_visible("You're 4th overall and 2nd among the juniors, with 84 of 100 points.")
    expect tab.texts(css(".standings thead th")) == ["Place", "Name", "Total", "Pen 1", "Pen 3"]
    expect tab.texts(css(".standings .who > span")) == ["bo", "cy", "ed", "ann You", "dee", "flo"]
    expect column(tab, ".standings", 1) == ["1st", "1st", "3rd", "4th", "5th", "6th"]
    expect column(tab, ".standings", 3) == ["96", "96", "94", "84", "44", "0"]
    expect column(tab, ".standings", 4) == ["50", "47", "48", "34", "44", "No card"]
    expect column(tab, ".standings", 5) == ["46", "49", "46", "50", "No card", "No card"]
    expect tab.texts(css(".rosette")) == ["1st", "3rd"]
    expect tab.texts(css(".rosettes h3")) == ["bo, cy", "ed"]
    expect tab.texts(css(".rosettes p")) == ["96 points each", "94 points"]

    expect tab.texts(css(".clubs .who > *")) == ["Tyne", "cy, ed, ann", "Wear", "bo"]
    expect column(tab, ".clubs", 1) == ["1st", "2nd"]
    expect tab.texts(css(".clubs strong")) == ["274", "96"]

    tab.click("Junior")
    expect tab.texts(css(".standings .who > span")) == ["ed", "ann You", "dee"]
    expect column(tab, ".standings", 1) == ["1st", "2nd", "3rd"]
    tab.click("Senior")
    expect tab.texts(css(".rosettes h3")) == ["bo, cy"]  // There's no rosette for 0 points.
    tab.click("Intermediate")
    expect tab.is_visible("Nobody has entered in this age group.")
  })
}

test "the standings follow a closing and a withdrawal" with scenarios, test_tabs {
  play(() => {
    show = new_show()
    tab = show.organizer.open_tab("/contests/{show.id}/standings")
    expect tab.is_visible("No standings yet")

    (ann, open_pen) = play_two_pens(show)
    open_pen.close()
    expect becomes_true(
      2s,
      () => column(tab, ".standings", 3) == ["134", "96", "96", "94", "44", "0"],
    )

    show.set_withdrawn(ann, true)
    expect becomes_true(2s, () => column(tab, ".standings", 3) == ["96", "96", "94", "44", "0"])
    show.set_withdrawn(ann, false)
    expect becomes_true(2s, () => column(tab, ".standings", 3).first() == "134")
  })
}

test "teammates are one club, however their phones type its name" with scenarios {
  play(() => {
    show = new_show()
    (judge, pen) = (show.appointed_judge(), show.opened_pen())
    pen.seal(judge)
    pen.hand_in(show.contestant("ann", :junior, "St Mary's"), 3142)
    pen.hand_in(show.contestant("bo", :junior, "St Mary’s"), 1234)
    pen.hand_in(show.contestant("cy", :junior, "St  Mary's"), 1234)
    pen.close()
    expect judge.send(Server.standings.of_contest(show.id)).clubs
      == [ClubLine { name: "St Mary's", team: ["ann", "bo", "cy"], total: 118, place: 1 }]
    expect joined("dee").send(Server.entering.look_up(show.code)).clubs == ["St Mary's"]
  })
}

// Someone who has no club may still have typed something that can't be seen.
table SomeClub | written: Str {
  no_club      | ""
  marys        | "St Mary's"
  marks        | "St Mark's"
  marys_school | "St Mary's School"
  ynys_mon     | "Ynys Môn"
}

table Gap  | typed: Str {
  one      | " "
  two      | "  "
  no_break | "\u{a0}"
  tab      | "\t"
}

table Apostrophe | typed: Str {
  straight       | "'"
  closing        | "’"
  opening        | "‘"
  modifier       | "\u{2bc}"
}

table Unseen | typed: Str {
  nothing    | ""
  space      | " "
  zero_width | "\u{200b}"
  pasted     | "\u{200e} "
}

data Typing { club: SomeClub, gap: Gap, apostrophe: Apostrophe, end: Unseen, is_shouted: Bool }

fn Typing.text(self) -> Text {
  cased = if @is_shouted { unicode.upper(@club.written) } else { Text(@club.written) }
  cased.replace(" ", @gap.typed).replace("'", @apostrophe.typed) + @end.typed
}

test "each club is listed once, however its members typed it" (typings: List<Typing>) {
  lines = typings.map(typing => Line {
    id: "",
    name: typing.club.name,
    is_mine: false,
    age_group: :junior,
    club: unicode.trim(typing.text()),
    scores: [],
    total: 0,
  })

  // Each member is named after their club, so a team shows who was put in it.
  teams = SomeClub.all.filter(club => club is not :no_club).filter_map(club => {
    size = min(3, typings.count(typing => typing.club == club))
    if size > 0 { some(List.filled(size, Text(club.name))) } else { none }
  })

  expect club_lines(lines).map(club => club.team).sorted() == teams.sorted()
}
