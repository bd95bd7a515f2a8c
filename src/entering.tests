import test_tabs { css }
import server/scenarios
import ./contests
import ./helpers { joined, junior, new_show }
import ./main { play }

test "a member mistypes the code, and then enters with it" with scenarios, test_tabs {
  play(() => {
    show = new_show()
    _ = show.contestant("bo", :senior, "Tynedale YFC")
    tab = joined("ann").open_tab("/")
    tab.type("Entry code", "ABCD-2345")
    tab.click("Find my contest")
    expect tab.is_visible("No contest has that entry code. Check it with the organizer.")

    tab.type("Entry code", show.code.lower_ascii())
    tab.click("Find my contest")
    tab.click("Intermediate (14 to 17)")
    tab.type("Your club or school, if you have one", "tyne")
    tab.click(css("[role=option]", text: "Tynedale YFC"))
    tab.click("Enter the contest")
    expect tab.address() == "/contests/{show.id}"
    expect tab.is_visible("2 contestants") and not tab.screen().contains(show.code)
  })
}

test "a contest is hidden from a member until they enter it" with scenarios {
  play(() => {
    (show, other) = (new_show(), new_show("Winter Fair"))
    ann = other.contestant("ann")
    expect ann.send(Server.contests.one(show.id)) fails e and e.kind is :not_found
    expect ann.send(Server.contests.list()).map(it => it.id) == [other.id]
    _ = ann.send(Server.entering.enter(show.code, junior()))
    expect ann.send(Server.contests.one(show.id)).entry_code is none
  })
}

test "nobody enters twice, and an organizer can't enter at all" with scenarios {
  play(() => {
    show = new_show()
    again = Server.entering.enter(show.code, junior())
    expect show.contestant("ann").send(again) fails e
      and e.message == "You've already entered this contest."
    expect show.organizer.send(again) fails e
      and e.message == "You're an organizer, so you can't compete."
  })
}

test "a code that's pasted from a mail is accepted, and a wrong one still isn't"
    with scenarios, test_tabs {
  play(() => {
    show = new_show()
    (code, tab) = (show.code, joined("ann").open_tab("/"))
    endings = ["\u{a0}", "\u{200b}"].map(ending => code + ending)
    for pasted in endings
        + ["\u{a0}", "\t", "\u{2011}", "\u{2013}"].map(it => code.replace("-", it)) {
      tab.visit("/")
      tab.type("Entry code", "")
      tab.paste("Entry code", pasted)
      tab.click("Find my contest")
      expect tab.is_visible("Your age group")
    }

    tab.click("Junior (under 14)")
    tab.click("Enter the contest")
    expect tab.address() == "/contests/{show.id}"

    bo = joined("bo")
    last = if code.ends_with("E") { "D" } else { "E" }
    for wrong in ["{code[..8]}{last}", " -\u{a0}\u{2013} "] {
      expect bo.send(Server.entering.look_up(wrong)) fails e
        and e.message == "No contest has that entry code. Check it with the organizer."
    }
  })
}
