// The one alphabetical order, wherever people or clubs are listed in it.
import test_tabs { css }
import server/scenarios
import ./account { joined }
import ./hearing { Hearing, new_hearing }
import ./main { play }
import ./entering
import ./marking
import ./results
import ./standings
import ./state { Club }

fn Hearing.names_in_the_sheet(self) -> List<Text> {
  sheet = @show.organizer.get("/contests/{@show.id}/standings.csv").body.replace("\"", "")
  sheet.lines()[1..].map(line => Text(line.split(',').list()[1]))
}

fn Hearing.speakers(self) -> List<Text> {
  @jude.send(Server.marking.speakers(@show.id, @pen_id)).map(it => it.name)
}

test "ten who tie are in the same order everywhere" with scenarios, test_tabs {
  set_time_limit(2m)
  play(() => {
    hearing = new_hearing()
    names = "Zoe,Øyvind,Łukasz,Éilis,Bo,adam,Mary  Zed,Mary Abel,Kid 10,Kid 9".split(',').list()
    for index, name in names { _ = hearing.kid(name, 3142, login: "kid{index}") }
    hearing.start()
    hearing.close()

    typed = "adam, Bo, Éilis, Kid 9, Kid 10, Łukasz, Mary Abel, Mary  Zed, Øyvind, Zoe"
    expect hearing.speakers().join(", ") == typed
    expect hearing.names_in_the_sheet().join(", ") == typed

    shown = typed.replace("  ", " ")
    tab = hearing.jude.open_tab(hearing.address)
    expect tab.texts(css(".scores .who > span")).join(", ") == shown
    tab.click("Standings")
    expect tab.texts(css(".rosettes h3")) == [copy shown]
    expect tab.texts(css(".standings .who > span")).join(", ") == shown
    expect tab.texts(css(".standings td:first-child")) == List.filled(10, Text("1st"))
  })
}

test "a team, clubs that tie and the clubs on offer are alphabetical" with scenarios, test_tabs {
  set_time_limit(2m)
  play(() => {
    hearing = new_hearing()
    for index, name in ["Zoe", "Yan", "Éilis", "Bo"] {
      _ = hearing.kid(name, 3142, club: "Tyne", login: "tyne{index}")
    }

    clubs: [Club] = ["Wear", "Éden", "bolam", "Alston"]
    for index, club in clubs { _ = hearing.kid("Kid{index}", 3142, club: club) }
    hearing.start()
    hearing.close()

    tab = hearing.jude.open_tab("/contests/{hearing.show.id}/standings")
    expect tab.texts(css(".clubs .who > span")) == ["Tyne", "Alston", "bolam", "Éden", "Wear"]
    expect tab.texts(css(".clubs .who > small")).first() == "Bo, Éilis, Yan"
    expect tab.texts(css(".clubs td:first-child")) == ["1st", "2nd", "2nd", "2nd", "2nd"]
    expect tab.texts(css(".clubs td strong")) == ["150", "50", "50", "50", "50"]

    phone = joined("dee").open_tab("/enter?code={hearing.show.code}")
    phone.press_in("Your club or school, if you have one", "down")
    expect phone.texts(css("[role=option]")) == ["Alston", "bolam", "Éden", "Tyne", "Wear"]
  })
}
