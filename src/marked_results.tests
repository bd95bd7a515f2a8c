// What a pen with spoken reasons shows once it has closed.
import calls { Seen }
import tasks
import test_tabs { BrowserTab, css }
import server/scenarios { TestClient, kill, start }
import ./helpers { Ring, ShowPen, id_of, invited, sealed_ring }
import ./main { play }
import ./marking
import ./pens
import ./results

// Each is a name, and then the placing score, the mark and their sum.
fn rows(tab: BrowserTab) -> List<Text> {
  names = tab.texts(css(".scores .who > span:first-child"))
  figures = tab.texts(css(".scores tbody tr > :nth-child(n + 2)"))
  List.filled_by(names.size, i => "{names[i]}: {figures[3 * i..3 * i + 3].join(", ")}")
}

test "the results show the placing score, the mark and their sum for everyone"
    with scenarios, test_tabs {
  play(() => {
    Ring { show, jude, pen } = sealed_ring()
    (ann, bo) = (show.contestant("Ann"), show.contestant("Bo"))
    pen.hand_in(ann, 1234)
    pen.hand_in(bo, 3412)
    pen.hand_in(show.contestant("Cy"), 3142)
    dee = show.contestant("Dee")
    pen.hand_in(dee, 1234)
    _ = show.contestant("Ed")
    pen.start_reasons()
    pen.mark(jude, ann, 30)
    pen.mark(jude, ann, 41)
    pen.mark(jude, bo, 0)
    kill()
    start([])
    pen.close()

    phone = ann.open_tab(pen.address())
    expect phone.texts(css(".my-total p")) == ["34 for placing", "41 for reasons", "75 / 100"]
    expect phone.texts(css(".scores thead th")) == ["Name", "Placing", "Reasons", "Total"]
    expect rows(phone) == [
      "Ann You: 34, 41, 75",
      "Cy: 50, Not heard, 50",
      "Bo: 44, 0, 44",
      "Dee: 34, Not heard, 34",
      "Ed: 0, Not heard, 0",
    ]
    phone.click("Explain Bo's card")
    expect phone.is_visible("50 − 6 = 44")
    phone.click("Done")
    phone.click("All pens")
    expect phone.is_visible("75 / 100") and phone.is_visible("Speaking number 1")
    phone.click("Standings")
    expect phone.screen().contains("with 75 of 100 points.")

    expect dee.open_tab(pen.address()).texts(css(".my-total p"))
      == ["34 for placing", "Not heard", "34 / 100"]
  })
}

test "a mark from any account but the sealer's says who gave it" with scenarios, test_tabs {
  // The sealer's namesake is another account too, and who is judging by the end doesn't matter.
  (name, is_jude_back) = each(("Kit", true), ("Jude", false))
  play(() => {
    Ring { show, jude, pen } = sealed_ring()
    (ann, bo, kit) = (show.contestant("Ann"), show.contestant("Bo"), invited("kit", called: name))
    pen.hand_in(ann, 3142)
    pen.hand_in(bo, 3142)
    pen.start_reasons()
    pen.mark(jude, ann, 45)
    pen.mark(jude, bo, 40)
    show.appoint(kit)
    pen.mark(kit, ann, 20)
    if is_jude_back { show.appoint(jude) }
    pen.close()

    phone = ann.open_tab(pen.address())
    expect rows(phone) == ["Bo: 50, 40, 90", "Ann You: 50, 20, 70"]
    expect phone.count(css(".scores .marker")) == 1
    expect phone.texts(css(".my-total .marker, .scores tr:has(.mine) .marker"))
      == ["Marked by {name}", "Marked by {name}"]
  })
}

fn ShowPen.totals(self, person: TestClient) -> List<(Text, Int)> {
  results = person.send(Server.results.of_pen(@show.id, @id)) else panic("it has closed")
  results.cards.map(card => (card.name, card.total))
}

test "a withdrawn contestant isn't in the results, and their mark counts on reinstatement"
    with scenarios {
  play(() => {
    Ring { show, jude, pen } = sealed_ring()
    pen.hand_in(show.contestant("Ann"), 1234)
    bo = show.contestant("Bo")
    pen.hand_in(bo, 1234)
    pen.start_reasons()
    pen.mark(jude, bo, 35)
    show.set_withdrawn(bo, true)
    pen.close()
    expect pen.totals(jude) == [("Ann", 34)]
    show.set_withdrawn(bo, false)
    expect pen.totals(jude) == [("Ann", 34), ("Bo", 69)]
  })
}

test "a mark that races the closing either counts or is refused" with scenarios {
  set_time_limit(2m)
  play(() => {
    Ring { show, jude, pen } = sealed_ring()
    ann = show.contestant("Ann")
    pen.hand_in(ann, 1234)
    pen.start_reasons()
    giving =
      Server.marking.give(show.id, pen.id, id_of(show.organizer, "Ann"), Seen.of(:not_heard), 41)
    closing = Server.pens.close(show.id, pen.as_seen())
    simulate(only: [], () => {
      (reply, _) = tasks.all(() => jude.post_call(giving), () => show.organizer.post_call(closing))

      results = ann.send(Server.results.of_pen(show.id, pen.id)) else panic("it has closed")
      expect if reply.status() == 200 {
        results.cards[0].mark == 41
      } else {
        results.cards[0].mark is none and reply.contains("this mark is too late to count")
      }
    })
  })
}
