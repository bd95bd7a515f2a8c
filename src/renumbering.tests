// Changing a pen's number.
import calls { Edit }
import test_tabs { BrowserTab, css }
import server/scenarios { Reply, TestClient, kill, start }
import ./closing { close_pen }
import ./entering { Show, new_show }
import ./main { play }
import ./pens { NumberedDetails, added_pen, as_seen }
import ./sealing { seal_pen }
import ./setup { JudgedShow, judged_show }

// Olive runs the contest and Jude judges it. Its pens are 1 Ewes, 2 Tups and 3 Gimmers.
data Mart { show: Show, jude: TestClient, ewes: Text, tups: Text, gimmers: Text }

fn new_mart() -> Mart {
  JudgedShow { show, jude, .. } = judged_show()
  (ewes, tups, gimmers) =
    (added_pen(show, "Ewes"), added_pen(show, "Tups"), added_pen(show, "Gimmers"))
  Mart { show, jude, ewes, tups, gimmers }
}

// Reads as "1 Ewes, 2 Tups".
fn listed(show: Show) -> Text {
  show.organizer.send(Server.pens.list(show.id))
    .map(it => "{it.heading.number} {it.heading.details.title}")
    .join(", ")
}

// An edit of just the pen's number.
pub fn renumbering(show: Show, pen_id: Str, number: Int) -> Edit<NumberedDetails> {
  pen = as_seen(show, pen_id).value
  was = NumberedDetails { number: pen.number, details: pen.details }
  Edit.of(was, NumberedDetails { ..was, number })
}

pub fn renumber(show: Show, pen_id: Str, number: Int, swaps_with: Text? = none) {
  _ = show.organizer.send(
    Server.pens.update(show.id, pen_id, swaps_with, renumbering(show, pen_id, number))
  )
}

fn open_editor(show: Show, pen_id: Str) -> BrowserTab {
  tab = show.organizer.open_tab("/contests/{show.id}/pens/{pen_id}")
  tab.click("Edit")
  tab
}

fn hint(tab: BrowserTab) -> Text { tab.texts(css(".swap-hint")).join("") }

test "a pen can fill a gap or go to the end, and new pens follow the highest number"
    with scenarios, test_tabs {
  play(() => {
    Mart { show, ewes, tups, gimmers, .. } = new_mart()
    show.organizer.send(Server.pens.remove(show.id, as_seen(show, tups)))
    expect listed(show) == "1 Ewes, 3 Gimmers"
    renumber(show, gimmers, 2)
    _ = added_pen(show, "Hoggs")
    renumber(show, ewes, 10)
    expect listed(show) == "2 Gimmers, 3 Hoggs, 10 Ewes"

    lambs = added_pen(show, "Lambs")
    expect listed(show) == "2 Gimmers, 3 Hoggs, 10 Ewes, 11 Lambs"
    renumber(show, lambs, 999)
    _ = (added_pen(show, "Wethers"), added_pen(show, "Rams"))
    tab = show.organizer.open_tab("/contests/{show.id}")
    expect tab.texts(css(".pens h2")) == ["Wethers", "Gimmers", "Hoggs", "Rams", "Ewes", "Lambs"]
    expect listed(show) == "1 Wethers, 2 Gimmers, 3 Hoggs, 4 Rams, 10 Ewes, 999 Lambs"
  })
}

test "taking another pen's number swaps the two, as the form says first" with scenarios, test_tabs {
  play(() => {
    other = new_show("Winter Fair")
    _ = added_pen(other, "Hoggs")
    Mart { show, gimmers, .. } = new_mart()
    tab = open_editor(show, gimmers)
    expect tab.value("Pen number") == "3" and hint(tab) == ""
    tab.type("Pen number", "2")
    expect hint(tab) == "Tups will become pen 3."
    tab.type("Pen number", "4")
    expect hint(tab) == ""
    tab.type("Pen number", "1")
    expect hint(tab) == "Ewes will become pen 3." and listed(show) == "1 Ewes, 2 Tups, 3 Gimmers"

    tab.click("Save")
    expect tab.address() == "/contests/{show.id}/pens/{gimmers}"
    expect tab.is_visible("Pen 1 · Sheep") and tab.is_visible("Gimmers")
    tab.click("Open pen 1")
    expect tab.is_visible("Close pen 1")
    tab.click("All pens")
    expect tab.texts(css(".pens h2")) == ["Gimmers", "Tups", "Ewes"]
    expect tab.texts(css(".pen-title small")) == ["Pen 1 · Sheep", "Pen 2 · Sheep", "Pen 3 · Sheep"]

    kill()
    start([])
    expect listed(show) == "1 Gimmers, 2 Tups, 3 Ewes" and listed(other) == "1 Hoggs"
  })
}

test "a number that isn't from 1 to 999 is refused, with the rest of its form"
    with scenarios, test_tabs {
  play(() => {
    Mart { show, tups, .. } = new_mart()
    tab = open_editor(show, tups)
    tab.type("What's in the pen", "Rams")
    for (typed, reason) in [
      ("0", "Enter a whole number from 1 to 999."),
      ("-1", "Enter a whole number from 1 to 999."),
      ("2.5", "Enter a whole number."),
      ("1000", "Enter a whole number from 1 to 999."),
      ("", "This is required."),
    ] {
      tab.type("Pen number", typed)
      tab.click("Save")
      expect tab.texts(css(".field-error")) == [reason]
      expect listed(show) == "1 Ewes, 2 Tups, 3 Gimmers"
    }

    tab.type("Pen number", "2")
    tab.click("Save")
    expect listed(show) == "1 Ewes, 2 Rams, 3 Gimmers"
  })
}

test "neither the judge nor a contestant can change a number" with scenarios, test_tabs {
  play(() => {
    Mart { show, jude, tups, .. } = new_mart()
    for member in [jude, show.contestant("Ann", :junior, "Tyne")] {
      expect not member.open_tab("/contests/{show.id}/pens/{tups}").is_visible("Edit")
      expect member.send(
        Server.pens.update(show.id, tups, none, renumbering(show, tups, 5))
      ) fails e and e.kind is :forbidden
    }

    expect listed(show) == "1 Ewes, 2 Tups, 3 Gimmers"
  })
}

test "a closed pen keeps its number, so no other pen can take it" with scenarios, test_tabs {
  play(() => {
    Mart { show, jude, ewes, gimmers, .. } = new_mart()
    seal_pen(show, jude, ewes)
    show.organizer.send(Server.pens.open(show.id, as_seen(show, ewes)))
    close_pen(show, ewes)
    expect renumber(show, ewes, 5) fails e
      and e.message == "Pen 1 has closed, so it can't be changed."

    tab = open_editor(show, gimmers)
    tab.type("What's in the pen", "Hoggs")
    tab.type("Pen number", "1")
    expect hint(tab) == "Ewes has closed, so it stays pen 1."
    tab.click("Save")
    expect tab.texts(css(".field-error")) == ["Pen 1 has closed, so its number can't be taken."]
    expect listed(show) == "1 Ewes, 2 Tups, 3 Gimmers"
  })
}
