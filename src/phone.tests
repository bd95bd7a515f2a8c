// What fits on a small phone, whatever people have typed.
import calls { Edit }
import test_tabs { BrowserTab, css, in_row }
import server/scenarios
import server/scenarios { TestClient }
import ./contests
import ./helpers {
  Ring, details, id_of, invited, joined, keeping, new_show, sample_verdict, sealed_ring, sheep,
}
import ./main { play }
import ./pens
import ./people
import ./sealing { Verdict }
import ./setup

const width = 360

// A table that's too wide scrolls by itself, and leaves the page as it was.
fn fits(tab: BrowserTab) -> Bool {
  not tab.overflows_horizontally(css("html"))
    and tab.bounding_boxes(css("main, table")).all(box => box.x + box.width <= F64(width))
}

test "a long name doesn't push the scores off the screen" with scenarios, test_tabs {
  play(() => {
    show = new_show()
    (judge, ann, pen) = (show.appointed_judge(), show.contestant("ann"), show.opened_pen())
    pen.hand_in(show.contestant("Wolfeschlegelsteinhausenbergerdorff"), 1234)
    pen.seal(judge)
    pen.close()
    tab = ann.open_tab("/contests/{show.id}/standings")
    tab.resize(width, 740)
    expect tab.is_visible("Total") and fits(tab)
    tab.visit(pen.address())
    expect tab.is_visible("Score") and fits(tab)
  })
}

// This is as long as a club's name may be, and has nowhere to break.
const word = "WWWWWWWWWWWWWWWWWWWWWWWWWWWWWWWWWWWWWWWWWWWWWWWWWWWWWWWWWWWW"

test "every screen fits, with a long word in everything that people type"
    with scenarios, test_tabs {
  set_time_limit(3m)
  play(() => {
    show = new_show(word)
    (organizer, judge) = (show.organizer, show.appointed_judge("J{word}"))
    (kid, newcomer) = (show.contestant("K{word}", :junior, word), joined("N{word}"))
    long_venue = contests.Details { ..details(word), venue: word }
    _ = organizer.send(Server.setup.update(show.id, Edit.of(details(word), long_venue)))
    (closed, open) = (show.opened_pen(word), show.opened_pen(word))
    long_advice = pens.Details { ..sheep(word), advice: word }
    _ = organizer.send(
      Server.pens.update(show.id, open.id, none, keeping(2, sheep(word), long_advice))
    )
    closed.seal(judge, Verdict { ..sample_verdict(), reasons: word })
    closed.hand_in(kid, 1234)
    closed.close()

    contest: Text = "/contests/{show.id}"
    shared: List<Text> = ["/", contest, closed.address(), open.address(), "{contest}/standings"]
    visits: List<(TestClient, List<Text>)> = [
      (kid, shared),
      (organizer, shared + ["{contest}/contestants", "{contest}/setup", "/people"]),
      (judge, [open.address()]),
      (newcomer, ["/enter?code={show.code}"]),
    ]

    var too_wide = List<Text>()
    for (person, addresses) in visits {
      tab = person.open_tab("/")
      tab.resize(width, 740)
      for address in addresses {
        tab.visit(address)
        expect tab.screen().contains(word)
        if not fits(tab) { too_wide.push(address.replace(show.id, "ID")) }
      }
    }

    expect too_wide == []
  })
}

test "a long title fits in the warning that two pens will swap" with scenarios, test_tabs {
  play(() => {
    show = new_show()
    (_, pen) = (show.opened_pen(word), show.opened_pen())
    tab = show.organizer.open_tab(pen.address())
    tab.resize(width, 740)
    tab.click("Edit")
    tab.type("Pen number", "1")
    expect tab.is_visible("{word} will become pen 2.")
    expect fits(tab) and not tab.overflows_horizontally(css("dialog"))
  })
}

test "namesakes' addresses are shown whole, however long they are" with scenarios, test_tabs {
  play(() => {
    show = new_show()
    pen = show.opened_pen()
    logins: [Text] = ["{word.lower_ascii()}1", "{word.lower_ascii()}2"]
    for login in logins { _ = show.contestant(login, called: "Sam Hall") }

    email: Text = "{logins[1]}@example.com"
    tab = show.organizer.open_tab(pen.address())
    tab.resize(width, 740)
    expect tab.is_visible("Sam Hall ({email})") and fits(tab)
    tab.visit("/contests/{show.id}/contestants")
    expect tab.is_visible(email) and fits(tab)
    expect not tab.overflows_horizontally(css("td", text: email))
    tab.click(in_row(email, "Correct Sam Hall"))
    expect fits(tab) and not tab.overflows_horizontally(css("dialog"))
  })
}

test "a long name fits in the warning about a disabled judge, and in who sealed an order"
    with scenarios, test_tabs {
  play(() => {
    show = new_show()
    (judge, closed, _) = (show.appointed_judge(word), show.opened_pen(), show.opened_pen())
    closed.seal(judge)
    closed.close()
    show.organizer.send(Server.people.set_disabled(id_of(show.organizer, word), true))
    tab = show.organizer.open_tab("/contests/{show.id}")
    tab.resize(width, 740)
    expect tab.screen().contains("{word}'s account is disabled") and fits(tab)
    tab.click("Go to Setup")
    expect tab.screen().contains("{word}'s account is disabled") and fits(tab)

    _ = show.appointed_judge("jo")
    tab.visit(closed.address())
    expect tab.screen().contains("Sealed by {word}, who isn't") and fits(tab)
  })
}

test "marking, its results and the Reasons columns fit, however long the names are"
    with scenarios, test_tabs {
  set_time_limit(3m)
  play(() => {
    Ring { show, pen, .. } = sealed_ring()
    kid = show.contestant(word, :intermediate, word)
    pen.hand_in(kid, 3142)
    pen.hand_in(show.contestant("K{word}"), 1234)
    kit = invited("kit", called: word)
    pen.start_reasons()
    show.appoint(kit)
    pen.mark(kit, kid, 50)
    desk = kit.open_tab(pen.address())
    desk.resize(width, 740)
    expect desk.is_visible("Marked") and fits(desk)
    desk.click("Show my marks")
    expect desk.is_visible("Marked 50") and fits(desk)
    for (person, expected) in [
      (copy show.organizer, "1. K{word}"),
      (copy kid, "Speaking number 2"),
    ] {
      tab = person.open_tab(pen.address())
      tab.resize(width, 740)
      expect tab.is_visible(expected) and fits(tab)
    }

    pen.close()
    tab = kid.open_tab(pen.address())
    tab.resize(width, 740)
    expect tab.screen().contains("Marked by {word}") and fits(tab)

    // On a tablet the results may be in two columns, each as narrow as a phone.
    for wider in [760, 960] {
      tab.resize(wider, 740)
      expect not tab.overflows_horizontally(css(".scores"))
    }

    tab.resize(width, 740)
    tab.visit("/contests/{show.id}/standings")
    expect tab.is_visible(css(".standings th", text: "Reasons"))
    expect tab.is_visible(css(".clubs th", text: "Reasons"))
    expect not tab.is_visible(css("th", text: "Pen 1")) and fits(tab)
  })
}
