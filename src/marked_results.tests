// What a pen with spoken reasons shows once it has closed.
import calls { Seen }
import tasks
import test_tabs { BrowserTab, css }
import server/scenarios { kill, start }
import ./helpers { Hearing, id_of, invited, new_hearing }
import ./main { play }
import ./marking
import ./pens
import ./results

// Each is a name, and then the placing score, the mark and their sum.
fn rows(tab: BrowserTab) -> List<Text> {
  names = tab.texts(css(".scores .who > span:first-child"))
  figures = tab.texts(css(".scores tbody tr > :nth-child(n + 2)"))
  List.filled_by(names.size, i => "{names[i]}: {figures[3 * i..3 * i + 3].join(", ")}")
}

test "the results show the placing score, the mark and their sum for everyone"
    with scenarios, test_tabs {
  play(() => {
    hearing = new_hearing()
    (ann, bo) = (hearing.show.contestant("Ann"), hearing.show.contestant("Bo"))
    hearing.pen.hand_in(ann, 1234)
    hearing.pen.hand_in(bo, 3412)
    hearing.pen.hand_in(hearing.show.contestant("Cy"), 3142)
    dee = hearing.show.contestant("Dee")
    hearing.pen.hand_in(dee, 1234)
    _ = hearing.show.contestant("Ed")
    hearing.pen.start_reasons()
    hearing.pen.mark(hearing.jude, ann, 30)
    hearing.pen.mark(hearing.jude, ann, 41)
    hearing.pen.mark(hearing.jude, bo, 0)
    kill()
    start([])
    hearing.pen.close()

    phone = ann.open_tab(hearing.pen.address())
    expect phone.texts(css(".my-total p")) == ["34 for placing", "41 for reasons", "75 / 100"]
    expect phone.texts(css(".scores thead th")) == ["Name", "Placing", "Reasons", "Total"]
    expect rows(phone) == [
      "Ann You: 34, 41, 75",
      "Cy: 50, Not heard, 50",
      "Bo: 44, 0, 44",
      "Dee: 34, Not heard, 34",
      "Ed: 0, Not heard, 0",
    ]
    phone.click("Explain Bo's card")
    expect phone.is_visible("50 − 6 = 44")
    phone.click("Done")
    phone.click("All pens")
    expect phone.is_visible("75 / 100") and phone.is_visible("Speaking number 1")
    phone.click("Standings")
    expect phone.screen().contains("with 75 of 100 points.")

    expect dee.open_tab(hearing.pen.address()).texts(css(".my-total p"))
      == ["34 for placing", "Not heard", "34 / 100"]
  })
}

test "a mark from any account but the sealer's says who gave it" with scenarios, test_tabs {
  // The sealer's namesake is another account too, and who is judging by the end doesn't matter.
  (name, is_jude_back) = each(("Kit", true), ("Jude", false))
  play(() => {
    hearing = new_hearing()
    (ann, bo, kit) =
      (hearing.show.contestant("Ann"), hearing.show.contestant("Bo"), invited("kit", called: name))
    hearing.pen.hand_in(ann, 3142)
    hearing.pen.hand_in(bo, 3142)
    hearing.pen.start_reasons()
    hearing.pen.mark(hearing.jude, ann, 45)
    hearing.pen.mark(hearing.jude, bo, 40)
    hearing.show.appoint(kit)
    hearing.pen.mark(kit, ann, 20)
    if is_jude_back { hearing.show.appoint(hearing.jude) }
    hearing.pen.close()

    phone = ann.open_tab(hearing.pen.address())
    expect rows(phone) == ["Bo: 50, 40, 90", "Ann You: 50, 20, 70"]
    expect phone.count(css(".scores .marker")) == 1
    expect phone.texts(css(".my-total .marker, .scores tr:has(.mine) .marker"))
      == ["Marked by {name}", "Marked by {name}"]
  })
}

fn Hearing.totals(self) -> List<(Text, Int)> {
  results = @jude.send(Server.results.of_pen(@show.id, @pen.id)) else panic("it has closed")
  results.cards.map(card => (card.name, card.total))
}

test "a withdrawn contestant isn't in the results, and their mark counts on reinstatement"
    with scenarios {
  play(() => {
    hearing = new_hearing()
    hearing.pen.hand_in(hearing.show.contestant("Ann"), 1234)
    bo = hearing.show.contestant("Bo")
    hearing.pen.hand_in(bo, 1234)
    hearing.pen.start_reasons()
    hearing.pen.mark(hearing.jude, bo, 35)
    hearing.show.set_withdrawn(bo, true)
    hearing.pen.close()
    expect hearing.totals() == [("Ann", 34)]
    hearing.show.set_withdrawn(bo, false)
    expect hearing.totals() == [("Ann", 34), ("Bo", 69)]
  })
}

test "a mark that races the closing either counts or is refused" with scenarios {
  set_time_limit(2m)
  play(() => {
    hearing = new_hearing()
    Hearing { show, jude, pen, .. } = hearing
    ann = hearing.show.contestant("Ann")
    hearing.pen.hand_in(ann, 1234)
    hearing.pen.start_reasons()
    giving =
      Server.marking.give(show.id, pen.id, id_of(show.organizer, "Ann"), Seen.of(:not_heard), 41)
    closing = Server.pens.close(show.id, pen.as_seen())
    simulate(only: [], () => {
      (reply, _) = tasks.all(() => jude.post_call(giving), () => show.organizer.post_call(closing))

      results = ann.send(Server.results.of_pen(show.id, pen.id)) else panic("it has closed")
      expect if reply.status() == 200 {
        results.cards[0].mark == 41
      } else {
        results.cards[0].mark is none and reply.contains("this mark is too late to count")
      }
    })
  })
}
