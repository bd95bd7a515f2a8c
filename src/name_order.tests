// The order in which people and clubs are listed.
import test_tabs { BrowserTab, css }
import unicode
import server/scenarios
import ./entering
import ./helpers { Ring, id_of, joined, sealed_ring }
import ./main { play }
import ./marking
import ./results
import ./standings
import ./state { Club }

fn names_in(sheet: [Text]) -> List<Text> { sheet[1..].map(line => Text(line.split(',').list()[1])) }

// That's as the table first comes, and once it's sorted by name.
fn expect_names(tab: BrowserTab, table: Str, names: Str) {
  for _ in 0..2 {
    expect tab.texts(css("{table} .who > span")).join(", ") == names
    tab.click(css("{table} th button", text: "Name"))
  }
}

test "ten who tie are in the same order everywhere" with scenarios, test_tabs {
  set_time_limit(2m)
  play(() => {
    Ring { show, jude, pen } = sealed_ring()
    names = "Zoe,Øyvind,Łukasz,Éilis,Bo,adam,Mary  Zed,Mary Abel,Kid 10,Kid 9".split(',').list()
    for index, name in names {
      pen.hand_in(show.contestant("kid{index}", called: name), 3142)
    }

    typed = "adam, Bo, Éilis, Kid 9, Kid 10, Łukasz, Mary Abel, Mary  Zed, Øyvind, Zoe"
    shown = typed.replace("  ", " ")
    pen.start_reasons()
    tab = jude.open_tab(pen.address())
    expect_names(tab, ".speakers", shown)

    pen.close()
    expect jude.send(Server.marking.speakers(show.id, pen.id)).map(it => it.name).join(", ")
      == typed
    expect names_in(show.sheet()).join(", ") == typed

    tab.reload()
    expect_names(tab, ".scores", shown)
    tab.click("Standings")
    expect tab.texts(css(".rosettes h3")) == [copy shown]
    expect_names(tab, ".standings", shown)
    expect tab.texts(css(".standings td:first-child")) == List.filled(10, Text("1st"))
  })
}

test "a team, clubs that tie and the clubs on offer are alphabetical" with scenarios, test_tabs {
  set_time_limit(2m)
  play(() => {
    Ring { show, jude, pen } = sealed_ring()
    for index, name in ["Zoe", "Yan", "Éilis", "Bo"] {
      pen.hand_in(show.contestant("tyne{index}", club: "Tyne", called: name), 3142)
    }

    clubs: [Club] = ["Wear", "Éden", "bolam", "Alston"]
    for index, club in clubs { pen.hand_in(show.contestant("Kid{index}", club: club), 3142) }

    pen.start_reasons()
    pen.close()

    tab = jude.open_tab("/contests/{show.id}/standings")
    expect tab.texts(css(".clubs .who > span")) == ["Tyne", "Alston", "bolam", "Éden", "Wear"]
    expect tab.texts(css(".clubs .who > small")).first() == "Bo, Éilis, Yan"
    expect tab.texts(css(".clubs td:first-child")) == ["1st", "2nd", "2nd", "2nd", "2nd"]
    expect tab.texts(css(".clubs td strong")) == ["150", "50", "50", "50", "50"]

    phone = joined("dee").open_tab("/enter?code={show.code}")
    phone.press_in("Your club or school, if you have one", "down")
    expect phone.texts(css("[role=option]")) == ["Alston", "bolam", "Éden", "Tyne", "Wear"]
  })
}

test "those still to hand in are in the browser's order, which counts extra spaces"
    with scenarios, test_tabs {
  play(() => {
    Ring { show, pen, .. } = sealed_ring()
    for index, name in ["Zoe", "Mary Abel", "Mary  Zed", "Éilis", "bo"] {
      _ = show.contestant("kid{index}", called: name)
    }

    expect show.organizer.open_tab(pen.address()).texts(css(".stragglers li"))
      == ["bo", "Éilis", "Mary Zed", "Mary Abel", "Zoe"]
  })
}

// These were put in order by hand.
table Name  | written: Str {
  adam      | "Adam"
  angharad  | "Ángharad"
  eden      | "Éden"
  eilis     | "Eilis"
  kid_9     | "Kid 9"
  kid_10    | "Kid 10"
  lukasz    | "Łukasz"
  mary_abel | "Mary Abel"
  mary_zed  | "Mary Zéd"
  oyvind    | "Øyvind"
  zoe       | "Zoë"
}

type Styling = plain | shouted | lowercase | decomposed | spaced | no_break | pasted
data Typed { name: Name, styling: Styling }
type Entrants = List<Typed> where it.size <= 5

fn Typed.text(self) -> Text {
  written = @name.written
  match @styling {
    :plain => written
    :shouted => unicode.upper(written)
    :lowercase => unicode.lower(written)
    :decomposed => unicode.nfd(written)
    :spaced => " {written.replace(" ", "  ")} "
    :no_break => "\u{a0}{written.replace(" ", " \u{a0}")}"
    :pasted => "\u{200e}{written}"
  }
}

// Each entrant's club has their own name, so that clubs tie too.
test "however names are typed, each list has them alphabetically, and namesakes as they speak" (
  drawn: Entrants,
) with scenarios {
  set_time_limit(2m)
  play(() => {
    Ring { show, jude, pen } = sealed_ring()

    // With these, even a few entrants have someone to be on the wrong side of.
    others: [Typed] = [
      Typed { name: :mary_abel, styling: :plain },
      Typed { name: :eilis, styling: :plain },
    ]
    entrants = drawn + others
    var by_id = Map<Text, Name>(), by_club = Map<Text, Name>()
    for index, typed in entrants {
      club = Club.of(typed.text()) else panic("it's short")
      kid = show.contestant("kid{index}", club: club, called: typed.text())
      pen.hand_in(kid, 3142)
      by_id[id_of(show.organizer, kid.name)] = typed.name
      by_club[unicode.trim(club)] = typed.name
    }

    pen.start_reasons()
    pen.close()
    speakers = jude.send(Server.marking.speakers(show.id, pen.id))
    ids = speakers.map(it => it.id)
    in_order = entrants.map(it => it.name).sorted_by(name => Int(name))
    expect ids.filter_map(id => by_id.get(id)) == in_order

    so_far = jude.send(Server.standings.of_contest(show.id))
    cards = jude.send(Server.results.of_pen(show.id, pen.id))?.cards else []
    expect so_far.contestants.map(it => it.id) == ids and cards.map(it => it.id) == ids
    expect names_in(show.sheet()) == speakers.map(it => it.name)

    clubs = Name.all.filter(name => in_order.has(name))
    offered = joined("dee").send(Server.entering.look_up(show.code)).clubs
    expect offered.filter_map(club => by_club.get(club)) == clubs
    expect so_far.clubs.filter_map(club => by_club.get(club.name))
      == clubs.sorted_by(club => -min(3, in_order.count(name => name == club)))
  })
}
