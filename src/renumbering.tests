// Changing a pen's number.
import calls { Edit }
import tasks
import test_tabs { BrowserTab, css }
import server/scenarios { TestClient, becomes_true, kill, start, wait }
import ../share/scoring { placed }
import ./helpers {
  JudgedShow, Show, added_pen, as_seen, close_pen, give_card, give_mark, id_of, invited,
  judged_show, new_show, opened_pen, renumber, renumbering, saved_card, seal_pen, spoken_sheep,
  start_reasons,
}
import ./main { play }
import ./pens { Details }

// Olive runs the contest and Jude judges it. Its pens are 1 Ewes, 2 Tups and 3 Gimmers.
data Mart { show: Show, jude: TestClient, ewes: Text, tups: Text, gimmers: Text }

fn new_mart() -> Mart {
  JudgedShow { show, jude, .. } = judged_show()
  (ewes, tups, gimmers) =
    (added_pen(show, "Ewes"), added_pen(show, "Tups"), added_pen(show, "Gimmers"))
  Mart { show, jude, ewes, tups, gimmers }
}

// Reads as "1 Ewes, 2 Tups".
fn listed(show: Show) -> Text {
  show.organizer.send(Server.pens.list(show.id))
    .map(it => "{it.heading.number} {it.heading.details.title}")
    .join(", ")
}

fn open_editor(show: Show, pen_id: Str) -> BrowserTab {
  tab = show.organizer.open_tab("/contests/{show.id}/pens/{pen_id}")
  tab.click("Edit")
  tab
}

fn hint(tab: BrowserTab) -> Text { tab.texts(css(".swap-hint")).join("") }

test "a pen can fill a gap or go to the end, and new pens follow the highest number"
    with scenarios, test_tabs {
  play(() => {
    Mart { show, ewes, tups, gimmers, .. } = new_mart()
    show.organizer.send(Server.pens.remove(show.id, as_seen(show, tups)))
    expect listed(show) == "1 Ewes, 3 Gimmers"
    renumber(show, gimmers, 2)
    _ = added_pen(show, "Hoggs")
    renumber(show, ewes, 10)
    expect listed(show) == "2 Gimmers, 3 Hoggs, 10 Ewes"

    lambs = added_pen(show, "Lambs")
    expect listed(show) == "2 Gimmers, 3 Hoggs, 10 Ewes, 11 Lambs"
    renumber(show, lambs, 999)
    _ = (added_pen(show, "Wethers"), added_pen(show, "Rams"))
    tab = show.organizer.open_tab("/contests/{show.id}")
    expect tab.texts(css(".pens h2")) == ["Wethers", "Gimmers", "Hoggs", "Rams", "Ewes", "Lambs"]
    expect listed(show) == "1 Wethers, 2 Gimmers, 3 Hoggs, 4 Rams, 10 Ewes, 999 Lambs"
  })
}

test "taking another pen's number swaps the two, as the form says first" with scenarios, test_tabs {
  play(() => {
    other = new_show("Winter Fair")
    _ = added_pen(other, "Hoggs")
    Mart { show, gimmers, .. } = new_mart()
    tab = open_editor(show, gimmers)
    expect tab.value("Pen number") == "3" and hint(tab) == ""
    tab.type("Pen number", "2")
    expect hint(tab) == "Tups will become pen 3."
    tab.type("Pen number", "4")
    expect hint(tab) == ""
    tab.type("Pen number", "1")
    expect hint(tab) == "Ewes will become pen 3." and listed(show) == "1 Ewes, 2 Tups, 3 Gimmers"

    tab.click("Save")
    expect tab.address() == "/contests/{show.id}/pens/{gimmers}"
    expect tab.is_visible("Pen 1 · Sheep") and tab.is_visible("Gimmers")
    tab.click("Open pen 1")
    expect tab.is_visible("Close pen 1")
    tab.click("All pens")
    expect tab.texts(css(".pens h2")) == ["Gimmers", "Tups", "Ewes"]
    expect tab.texts(css(".pen-title small")) == ["Pen 1 · Sheep", "Pen 2 · Sheep", "Pen 3 · Sheep"]

    kill()
    start([])
    expect listed(show) == "1 Gimmers, 2 Tups, 3 Ewes" and listed(other) == "1 Hoggs"
  })
}

test "a number that isn't from 1 to 999 is refused, with the rest of its form"
    with scenarios, test_tabs {
  play(() => {
    Mart { show, tups, .. } = new_mart()
    tab = open_editor(show, tups)
    tab.type("What's in the pen", "Rams")
    for (typed, reason) in [
      ("0", "Enter a whole number from 1 to 999."),
      ("-1", "Enter a whole number from 1 to 999."),
      ("2.5", "Enter a whole number."),
      ("1000", "Enter a whole number from 1 to 999."),
      ("", "This is required."),
    ] {
      tab.type("Pen number", typed)
      tab.click("Save")
      expect tab.texts(css(".field-error")) == [reason]
      expect listed(show) == "1 Ewes, 2 Tups, 3 Gimmers"
    }

    tab.type("Pen number", "2")
    tab.click("Save")
    expect listed(show) == "1 Ewes, 2 Rams, 3 Gimmers"
  })
}

test "neither the judge nor a contestant can change a number" with scenarios, test_tabs {
  play(() => {
    Mart { show, jude, tups, .. } = new_mart()
    for member in [jude, show.contestant("Ann", :junior, "Tyne")] {
      expect not member.open_tab("/contests/{show.id}/pens/{tups}").is_visible("Edit")
      expect member.send(
        Server.pens.update(show.id, tups, none, renumbering(show, tups, 5))
      ) fails e and e.kind is :forbidden
    }

    expect listed(show) == "1 Ewes, 2 Tups, 3 Gimmers"
  })
}

test "a closed pen keeps its number, so no other pen can take it" with scenarios, test_tabs {
  play(() => {
    Mart { show, jude, ewes, gimmers, .. } = new_mart()
    seal_pen(show, jude, ewes)
    show.organizer.send(Server.pens.open(show.id, as_seen(show, ewes)))
    close_pen(show, ewes)
    expect renumber(show, ewes, 5) fails e
      and e.message == "Pen 1 has closed, so it can't be changed."

    tab = open_editor(show, gimmers)
    tab.type("What's in the pen", "Hoggs")
    tab.type("Pen number", "1")
    expect hint(tab) == "Ewes has closed, so it stays pen 1."
    tab.click("Save")
    expect tab.texts(css(".field-error")) == ["Pen 1 has closed, so its number can't be taken."]
    expect listed(show) == "1 Ewes, 2 Tups, 3 Gimmers"
  })
}

test "cards, speaking numbers and marks stay with their pen, and its columns move"
    with scenarios, test_tabs {
  play(() => {
    JudgedShow { show, jude, .. } = judged_show()
    (olive, ann, ewes) =
      (show.organizer, show.contestant("Ann", :junior, "Tyne"), opened_pen(show, "Ewes"))
    tups = olive.send(Server.pens.add(show.id, Details { ..spoken_sheep(), title: "Tups" }))
    olive.send(Server.pens.open(show.id, as_seen(show, tups)))
    for (pen_id, order) in [(copy ewes, 1234), (copy tups, 3124)] {
      seal_pen(show, jude, pen_id)
      give_card(show, ann, pen_id, order)
    }

    start_reasons(show, tups)
    give_mark(show, jude, tups, id_of(olive, "Ann"), 40)
    renumber(show, tups, 1, swaps_with: ewes)
    expect saved_card(show, ann, ewes) == placed(1234)
      and saved_card(show, ann, tups) == placed(3124)
    phone = ann.open_tab("/contests/{show.id}/pens/{tups}")
    expect phone.is_visible("Pen 1 · Sheep · Spoken reasons")
    expect phone.is_visible("Speaking number 1") and phone.is_visible("You've been heard")

    for pen_id in [ewes, tups] { close_pen(show, pen_id) }
    sheet = olive.get("/contests/{show.id}/standings.csv").body
    expect sheet.replace("\u{feff}", "").replace("\"", "").lines().map(line => Text(line)) == [
      "Place,Name,Age group,Place in age group,Club,Total,Reasons,Pen 1,Pen 1 reasons,Pen 2",
      "1,Ann,Junior,1,Tyne,121,40,47,40,34",
    ]
    phone.visit("/contests/{show.id}/standings")
    expect phone.texts(css(".standings th"))[2..] == ["Total", "Reasons", "Pen 1", "Pen 2"]
    expect phone.texts(css(".standings td"))[2..] == ["121", "40", "47", "34"]
  })
}

test "a contestant's list has open pens, then those hearing reasons, each by number"
    with scenarios, test_tabs {
  play(() => {
    Mart { show, jude, ewes, gimmers, .. } = new_mart()
    (hoggs, _) = (opened_pen(show, "Hoggs"), opened_pen(show, "Lambs"))
    rams =
      show.organizer.send(Server.pens.add(show.id, Details { ..spoken_sheep(), title: "Rams" }))
    show.organizer.send(Server.pens.open(show.id, as_seen(show, rams)))
    seal_pen(show, jude, rams)
    start_reasons(show, rams)
    phone = show.contestant("Ann").open_tab("/contests/{show.id}")
    expect phone.texts(css(".pens h2")) == ["Hoggs", "Lambs", "Rams", "Ewes", "Tups", "Gimmers"]

    renumber(show, hoggs, 10)
    renumber(show, rams, 4)
    renumber(show, gimmers, 1, swaps_with: ewes)
    wait(2s)
    expect phone.texts(css(".pens h2")) == ["Lambs", "Hoggs", "Rams", "Gimmers", "Tups", "Ewes"]
  })
}

test "a new number stops a Close that's being confirmed, but not a card that's being arranged"
    with scenarios, test_tabs {
  (is_on_list, has_seen_it) = (each(false, true), each(false, true))
  play(() => {
    JudgedShow { show, jude, .. } = judged_show()
    (ann, (otto, _)) = (show.contestant("Ann", :junior, "Tyne"), invited("otto", :organizer))
    (ewes, tups) = (opened_pen(show, "Ewes"), opened_pen(show, "Tups"))
    for pen_id in [copy ewes, copy tups] { seal_pen(show, jude, pen_id) }
    address: Text = "/contests/{show.id}/pens/{ewes}"
    phone = ann.open_tab(address)
    for button in ["Move 3 up", "Move 3 up", "Move 2 down"] { phone.click(button) }
    office = otto.open_tab(if is_on_list { "/contests/{show.id}" } else { address })
    office.click("Close pen 1")

    if not has_seen_it { office.set_network(:offline) }
    renumber(show, tups, 1, swaps_with: ewes)
    wait(2s)
    office.click("Close it")
    office.set_network(:ok)
    expect becomes_true(30s, () => office.screen().contains("has changed since you"))
    wait(30s)
    expect ann.send(Server.pens.list(show.id)).map(it => it.heading.status) == [:open, :open]

    expect phone.is_visible("Pen 2 · Sheep") and phone.is_visible("Ewes")
    phone.click("Hand in 3-1-4-2")
    expect saved_card(show, ann, ewes) == placed(3142) and saved_card(show, ann, tups) is none
  })
}

test "of two organizers who take the same number at once, one is refused" with scenarios {
  set_time_limit(2m)
  play(() => {
    Mart { show, ewes, tups, .. } = new_mart()
    (otto, _) = invited("otto", :organizer)
    for_ewes = Server.pens.update(show.id, ewes, none, renumbering(show, ewes, 5))
    for_tups = Server.pens.update(show.id, tups, none, renumbering(show, tups, 5))
    simulate(only: [], () => {
      (first, second) =
        tasks.all(() => show.organizer.post_call(for_ewes), () => otto.post_call(for_tups))
      expect if first.status() == 200 {
        listed(show) == "2 Tups, 3 Gimmers, 5 Ewes" and second.contains("The pens have changed")
      } else {
        listed(show) == "1 Ewes, 3 Gimmers, 5 Tups"
          and first.contains("The pens have changed")
          and second.status() == 200
      }
    })
  })
}

test "a swap that the form didn't show is refused, and goes through once it's shown"
    with scenarios, test_tabs {
  play(() => {
    Mart { show, ewes, tups, .. } = new_mart()
    tab = open_editor(show, ewes)
    tab.type("Pen number", "5")
    tab.type("What's in the pen", "Shearlings")
    tab.set_network(:offline)
    renumber(show, tups, 5)
    tab.click("Save")
    tab.set_network(:ok)
    expect becomes_true(
      30s,
      () => tab.screen().contains("The pens have changed since you saw them."),
    )
    expect becomes_true(30s, () => hint(tab) == "Tups will become pen 1.")
    expect listed(show) == "1 Ewes, 3 Gimmers, 5 Tups"

    tab.click("Save")
    expect listed(show) == "1 Tups, 3 Gimmers, 5 Shearlings"
  })
}

test "a form that was open during a swap doesn't undo it" with scenarios, test_tabs {
  play(() => {
    Mart { show, ewes, gimmers, .. } = new_mart()
    tab = open_editor(show, ewes)
    tab.type("What's in the pen", "Shearlings")
    stale = Server.pens.update(show.id, ewes, gimmers, renumbering(show, ewes, 1))
    renumber(show, gimmers, 1, swaps_with: ewes)
    expect show.organizer.send(stale) fails e and e.message.contains("changed since you saw it")

    wait(2s)
    expect tab.value("Pen number") == "3" and hint(tab) == ""
    tab.click("Save")  // The first press only points out the change.
    tab.click("Save")
    expect listed(show) == "1 Gimmers, 2 Tups, 3 Shearlings"
  })
}

test "a swap whose reply is lost happens once" with scenarios, test_tabs {
  play(() => {
    Mart { show, gimmers, .. } = new_mart()
    tab = open_editor(show, gimmers)
    tab.type("Pen number", "1")
    tab.set_network(:lost_reply(1))
    tab.click("Save")
    expect becomes_true(30s, () => tab.is_visible("Pen 1 · Sheep") and not tab.is_visible("Save"))
    expect listed(show) == "1 Gimmers, 2 Tups, 3 Ewes"
  })
}
