// Changing a pen's number.
import tasks
import test_tabs { BrowserTab, css }
import server/scenarios { TestClient, becomes_true, kill, start, wait }
import ../share/scoring { placed }
import ./helpers { Show, ShowPen, invited, judged_show, new_show }
import ./main { play }
import ./pens

// Olive runs the contest and Jude judges it. Its pens are 1 Ewes, 2 Tups and 3 Gimmers.
data Mart { show: Show, jude: TestClient, ewes: ShowPen, tups: ShowPen, gimmers: ShowPen }

fn new_mart() -> Mart {
  (show, jude) = judged_show()
  (ewes, tups, gimmers) =
    (show.added_pen("Ewes"), show.added_pen("Tups"), show.added_pen("Gimmers"))
  Mart { show, jude, ewes, tups, gimmers }
}

// Reads as "1 Ewes, 2 Tups".
fn listed(show: Show) -> Text {
  show.organizer.send(Server.pens.list(show.id))
    .map(it => "{it.heading.number} {it.heading.details.title}")
    .join(", ")
}

fn open_editor(pen: ShowPen) -> BrowserTab {
  tab = pen.show.organizer.open_tab(pen.address())
  tab.click("Edit")
  tab
}

fn hint(tab: BrowserTab) -> Text { tab.texts(css(".swap-hint")).join("") }

test "a pen can fill a gap or go to the end, and new pens follow the highest number"
    with scenarios, test_tabs {
  play(() => {
    Mart { show, ewes, tups, gimmers, .. } = new_mart()
    tups.remove()
    expect listed(show) == "1 Ewes, 3 Gimmers"
    gimmers.renumber(2)
    _ = show.added_pen("Hoggs")
    ewes.renumber(10)
    expect listed(show) == "2 Gimmers, 3 Hoggs, 10 Ewes"

    lambs = show.added_pen("Lambs")
    expect listed(show) == "2 Gimmers, 3 Hoggs, 10 Ewes, 11 Lambs"
    lambs.renumber(999)
    _ = (show.added_pen("Wethers"), show.added_pen("Rams"))
    tab = show.organizer.open_tab("/contests/{show.id}")
    expect tab.texts(css(".pens h2")) == ["Wethers", "Gimmers", "Hoggs", "Rams", "Ewes", "Lambs"]
    expect listed(show) == "1 Wethers, 2 Gimmers, 3 Hoggs, 4 Rams, 10 Ewes, 999 Lambs"
  })
}

test "taking another pen's number swaps the two, as the form says first" with scenarios, test_tabs {
  play(() => {
    other = new_show("Winter Fair")
    _ = other.added_pen("Hoggs")
    Mart { show, gimmers, .. } = new_mart()
    tab = open_editor(gimmers)
    expect tab.value("Pen number") == "3" and hint(tab) == ""
    tab.type("Pen number", "2")
    expect hint(tab) == "Tups will become pen 3."
    tab.type("Pen number", "4")
    expect hint(tab) == ""
    tab.type("Pen number", "1")
    expect hint(tab) == "Ewes will become pen 3." and listed(show) == "1 Ewes, 2 Tups, 3 Gimmers"

    tab.click("Save")
    expect tab.address() == gimmers.address()
    expect tab.is_visible("Pen 1 · Sheep") and tab.is_visible("Gimmers")
    tab.click("Open pen 1")
    expect tab.is_visible("Close pen 1")
    tab.click("All pens")
    expect tab.texts(css(".pens h2")) == ["Gimmers", "Tups", "Ewes"]
    expect tab.texts(css(".pen-title small")) == ["Pen 1 · Sheep", "Pen 2 · Sheep", "Pen 3 · Sheep"]

    kill()
    start([])
    expect listed(show) == "1 Gimmers, 2 Tups, 3 Ewes" and listed(other) == "1 Hoggs"
  })
}

test "a number that isn't from 1 to 999 is refused, with the rest of its form"
    with scenarios, test_tabs {
  play(() => {
    Mart { show, tups, .. } = new_mart()
    tab = open_editor(tups)
    tab.type("What's in the pen", "Rams")
    for (typed, reason) in [
      ("0", "Enter a whole number from 1 to 999."),
      ("-1", "Enter a whole number from 1 to 999."),
      ("2.5", "Enter a whole number."),
      ("1000", "Enter a whole number from 1 to 999."),
      ("", "This is required."),
    ] {
      tab.type("Pen number", typed)
      tab.click("Save")
      expect tab.texts(css(".field-error")) == [reason]
      expect listed(show) == "1 Ewes, 2 Tups, 3 Gimmers"
    }

    tab.type("Pen number", "2")
    tab.click("Save")
    expect listed(show) == "1 Ewes, 2 Rams, 3 Gimmers"
  })
}

test "neither the judge nor a contestant can change a number" with scenarios, test_tabs {
  play(() => {
    Mart { show, jude, tups, .. } = new_mart()
    for member in [jude, show.contestant("Ann", :junior, "Tyne")] {
      expect not member.open_tab(tups.address()).is_visible("Edit")
      expect member.send(Server.pens.update(show.id, tups.id, none, tups.renumbering(5))) fails e
        and e.kind is :forbidden
    }

    expect listed(show) == "1 Ewes, 2 Tups, 3 Gimmers"
  })
}

test "a closed pen keeps its number, so no other pen can take it" with scenarios, test_tabs {
  play(() => {
    Mart { show, jude, ewes, gimmers, .. } = new_mart()
    ewes.seal(jude)
    ewes.open()
    ewes.close()
    expect ewes.renumber(5) fails e and e.message == "Pen 1 has closed, so it can't be changed."

    tab = open_editor(gimmers)
    tab.type("What's in the pen", "Hoggs")
    tab.type("Pen number", "1")
    expect hint(tab) == "Ewes has closed, so it stays pen 1."
    tab.click("Save")
    expect tab.texts(css(".field-error")) == ["Pen 1 has closed, so its number can't be taken."]
    expect listed(show) == "1 Ewes, 2 Tups, 3 Gimmers"
  })
}

test "cards, speaking numbers and marks stay with their pen, and its columns move"
    with scenarios, test_tabs {
  play(() => {
    (show, jude) = judged_show()
    (ann, ewes) = (show.contestant("Ann", :junior, "Tyne"), show.opened_pen("Ewes"))
    tups = show.opened_pen("Tups", is_spoken: true)
    for (pen, order) in [(copy ewes, 1234), (copy tups, 3124)] {
      pen.seal(jude)
      pen.hand_in(ann, order)
    }

    tups.start_reasons()
    tups.mark(jude, ann, 40)
    tups.renumber(1, swaps_with: ewes)
    expect ewes.saved_card(ann) == placed(1234) and tups.saved_card(ann) == placed(3124)
    phone = ann.open_tab(tups.address())
    expect phone.is_visible("Pen 1 · Sheep · Spoken reasons")
    expect phone.is_visible("Speaking number 1") and phone.is_visible("You've been heard")

    for pen in [ewes, tups] { pen.close() }
    expect show.sheet() == [
      "Place,Name,Age group,Place in age group,Club,Total,Reasons,Pen 1,Pen 1 reasons,Pen 2",
      "1,Ann,Junior,1,Tyne,121,40,47,40,34",
    ]
    phone.visit("/contests/{show.id}/standings")
    expect phone.texts(css(".standings th"))[2..] == ["Total", "Reasons", "Pen 1", "Pen 2"]
    expect phone.texts(css(".standings td"))[2..] == ["121", "40", "47", "34"]
  })
}

test "a contestant's list has open pens, then those hearing reasons, each by number"
    with scenarios, test_tabs {
  play(() => {
    Mart { show, jude, ewes, gimmers, .. } = new_mart()
    (hoggs, _) = (show.opened_pen("Hoggs"), show.opened_pen("Lambs"))
    rams = show.opened_pen("Rams", is_spoken: true)
    rams.seal(jude)
    rams.start_reasons()
    phone = show.contestant("Ann").open_tab("/contests/{show.id}")
    expect phone.texts(css(".pens h2")) == ["Hoggs", "Lambs", "Rams", "Ewes", "Tups", "Gimmers"]

    hoggs.renumber(10)
    rams.renumber(4)
    gimmers.renumber(1, swaps_with: ewes)
    wait(2s)
    expect phone.texts(css(".pens h2")) == ["Lambs", "Hoggs", "Rams", "Gimmers", "Tups", "Ewes"]
  })
}

test "a new number stops a Close that's being confirmed, but not a card that's being arranged"
    with scenarios, test_tabs {
  (is_on_list, has_seen_it) = (each(false, true), each(false, true))
  play(() => {
    (show, jude) = judged_show()
    (ann, otto) = (show.contestant("Ann", :junior, "Tyne"), invited("otto", :organizer))
    (ewes, tups) = (show.opened_pen("Ewes"), show.opened_pen("Tups"))
    for pen in [copy ewes, copy tups] { pen.seal(jude) }
    phone = ann.open_tab(ewes.address())
    for button in ["Move 3 up", "Move 3 up", "Move 2 down"] { phone.click(button) }
    office = otto.open_tab(if is_on_list { "/contests/{show.id}" } else { ewes.address() })
    office.click("Close pen 1")

    if not has_seen_it { office.set_network(:offline) }
    tups.renumber(1, swaps_with: ewes)
    wait(2s)
    office.click("Close it")
    office.set_network(:ok)
    expect becomes_true(30s, () => office.screen().contains("has changed since you"))
    wait(30s)
    expect ann.send(Server.pens.list(show.id)).map(it => it.heading.status) == [:open, :open]

    expect phone.is_visible("Pen 2 · Sheep") and phone.is_visible("Ewes")
    phone.click("Hand in 3-1-4-2")
    expect ewes.saved_card(ann) == placed(3142) and tups.saved_card(ann) is none
  })
}

test "of two organizers who take the same number at once, one is refused" with scenarios {
  set_time_limit(2m)
  play(() => {
    Mart { show, ewes, tups, .. } = new_mart()
    otto = invited("otto", :organizer)
    for_ewes = Server.pens.update(show.id, ewes.id, none, ewes.renumbering(5))
    for_tups = Server.pens.update(show.id, tups.id, none, tups.renumbering(5))
    simulate(only: [], () => {
      (first, second) =
        tasks.all(() => show.organizer.post_call(for_ewes), () => otto.post_call(for_tups))
      expect if first.status() == 200 {
        listed(show) == "2 Tups, 3 Gimmers, 5 Ewes" and second.contains("The pens have changed")
      } else {
        listed(show) == "1 Ewes, 3 Gimmers, 5 Tups"
          and first.contains("The pens have changed")
          and second.status() == 200
      }
    })
  })
}

test "a swap that the form didn't show is refused, and goes through once it's shown"
    with scenarios, test_tabs {
  play(() => {
    Mart { show, ewes, tups, .. } = new_mart()
    tab = open_editor(ewes)
    tab.type("Pen number", "5")
    tab.type("What's in the pen", "Shearlings")
    tab.set_network(:offline)
    tups.renumber(5)
    tab.click("Save")
    tab.set_network(:ok)
    expect becomes_true(
      30s,
      () => tab.screen().contains("The pens have changed since you saw them."),
    )
    expect becomes_true(30s, () => hint(tab) == "Tups will become pen 1.")
    expect listed(show) == "1 Ewes, 3 Gimmers, 5 Tups"

    tab.click("Save")
    expect listed(show) == "1 Tups, 3 Gimmers, 5 Shearlings"
  })
}

test "a form that was open during a swap doesn't undo it" with scenarios, test_tabs {
  play(() => {
    Mart { show, ewes, gimmers, .. } = new_mart()
    tab = open_editor(ewes)
    tab.type("What's in the pen", "Shearlings")
    stale = Server.pens.update(show.id, ewes.id, gimmers.id, ewes.renumbering(1))
    gimmers.renumber(1, swaps_with: ewes)
    expect show.organizer.send(stale) fails e and e.message.contains("changed since you saw it")

    wait(2s)
    expect tab.value("Pen number") == "3" and hint(tab) == ""
    tab.click("Save")  // The first press only points out the change.
    tab.click("Save")
    expect listed(show) == "1 Gimmers, 2 Tups, 3 Shearlings"
  })
}

test "a swap whose reply is lost happens once" with scenarios, test_tabs {
  play(() => {
    Mart { show, gimmers, .. } = new_mart()
    tab = open_editor(gimmers)
    tab.type("Pen number", "1")
    tab.set_network(:lost_reply(1))
    tab.click("Save")
    expect becomes_true(30s, () => tab.is_visible("Pen 1 · Sheep") and not tab.is_visible("Save"))
    expect listed(show) == "1 Gimmers, 2 Tups, 3 Ewes"
  })
}
