import json
import test_tabs { BrowserTab, css }
import server/scenarios { TestClient, becomes_true, kill, start, wait }
import ./entering
import ./helpers { Ring, ShowPen, id_of, invited, junior, sealed_ring }
import ./main { play }
import ./pens

fn ShowPen.markings(self, judge: TestClient) -> List<Marking> {
  judge.send(Server.marking.speakers(@show.id, @id)).map(it => it.marking)
}

test "only the judge gives a mark, to someone with a card, while the pen is hearing reasons"
    with scenarios {
  play(() => {
    Ring { show, jude, pen } = sealed_ring()
    (ann, ed) = (show.contestant("Ann"), show.contestant("Ed"))
    pen.hand_in(ann, 1234)
    expect pen.mark(jude, ann, 30) fails e and e.message == "Pen 1 isn't hearing reasons."

    pen.start_reasons()
    expect pen.mark(jude, ed, 30) fails e
      and e.message == "They have no card in pen 1, so they can't be marked."
    first =
      Server.marking.give(show.id, pen.id, id_of(show.organizer, "Ann"), Seen.of(:not_heard), 30)
    for other in [copy show.organizer, copy ann] {
      refusal: Text = "Only the contest's judge can mark reasons."
      expect other.send(first) fails e and e.kind is :forbidden and e.message == refusal
      expect pen.markings(other) fails e and e.kind is :forbidden and e.message == refusal
    }

    jude.send(first)
    pen.mark(jude, ann, 41)
    expect jude.send(first) fails e and e.message.contains("changed since you saw it")
    kill()
    start([])
    pen.close()
    expect pen.mark(jude, ann, 50) fails e
      and e.message == "Pen 1 has closed, so this mark is too late to count."
    expect pen.markings(jude) == [:given(41)]
  })
}

test "a mark is a whole number from 0 to 50, whatever the page sends" with scenarios {
  play(() => {
    Ring { show, jude, pen } = sealed_ring()
    ann = show.contestant("Ann")
    pen.hand_in(ann, 1234)
    pen.start_reasons()
    for index, mark in ["51", "-1", "40.5", "null", `""`, "50"] {
      body = json.fill(
        `{"contest_id": ?, "pen_id": ?, "contestant_id": ?, "replaces": "not_heard", "mark": null}`,
        show.id,
        pen.id,
        id_of(show.organizer, "Ann"),
      )
      caller = jude.with_header("idempotency-key", "k{index}")
      reply = caller.post("/_calls/marking/give", body.replace("null", mark))
      expect reply.status() == if mark == "50" { 200 } else { 400 }
    }
  })
}

test "a new judge may replace a mark but can't read it, and can never enter afterwards"
    with scenarios {
  play(() => {
    Ring { show, jude, pen } = sealed_ring()
    (ann, bo, kit) = (show.contestant("Ann"), show.contestant("Bo"), invited("kit", called: "Kit"))
    pen.hand_in(ann, 3142)
    pen.hand_in(bo, 3142)
    pen.start_reasons()
    pen.mark(jude, ann, 45)
    pen.mark(jude, bo, 40)
    show.appoint(kit)
    expect pen.markings(kit) == [:by_another_judge, :by_another_judge]
    expect pen.seal(kit) fails e and e.message.contains("is hearing reasons")
    bo_id = id_of(show.organizer, "Bo")
    expect jude.send(Server.marking.give(show.id, pen.id, bo_id, Seen.of(:given(40)), 50)) fails e
      and e.kind is :not_found

    pen.mark(kit, ann, 20)
    show.appoint(jude)
    expect pen.markings(jude) == [:by_another_judge, :given(40)]

    // That holds even once the mark has been thrown away with its pen.
    pen.remove()
    expect kit.send(Server.entering.enter(show.code, junior())) fails e
      and e.message == "You've been this contest's judge, so you can't compete in it."
  })
}

test "a withdrawn contestant keeps their number and their mark, but isn't listed or marked"
    with scenarios {
  play(() => {
    Ring { show, jude, pen } = sealed_ring()
    sams = List.filled_by(2, i => show.contestant("sam{i}", :junior, "Tyne", called: "Sam Hall"))
    for sam in sams { pen.hand_in(sam, 1234) }
    bo = show.contestant("Bo")
    pen.hand_in(bo, 1234)
    pen.hand_in(show.contestant("Ann"), 1234)
    show.set_withdrawn(bo, true)
    pen.start_reasons()
    listing = Server.marking.speakers(show.id, pen.id)
    listed = jude.send(listing)
    expect listed.map(it => "{it.number} {it.name}") == ["1 Ann", "3 Sam Hall", "4 Sam Hall"]
    expect not jude.post_call(listing).contains("@")
    for sam in sams {
      number = listed.first_where(it => it.id == id_of(show.organizer, sam.name))?.number
      expect sam.send(Server.pens.one(show.id, pen.id)).my_number == number
    }

    expect pen.mark(jude, bo, 35) fails e
      and e.message == "They've been withdrawn, so they can't be marked."
    show.set_withdrawn(bo, false)
    pen.mark(jude, bo, 35)
    show.set_withdrawn(bo, true)
    expect jude.send(listing) == listed
    show.set_withdrawn(bo, false)
    back = copy jude.send(listing)[1]
    expect back.name == "Bo" and back.number == 2 and back.marking == :given(35)
  })
}

fn type_mark(desk: BrowserTab, whose: Str, typed: Str) {
  desk.type("Mark for number {whose}", typed)
  desk.press_in("Mark for number {whose}", "enter")
}

test "the judge goes down the list, marking and correcting" with scenarios, test_tabs {
  play(() => {
    Ring { show, jude, pen } = sealed_ring()
    pen.hand_in(show.contestant("Bo", :senior), 3142)
    pen.hand_in(show.contestant("Ann", :junior, "Tyne"), 1234)
    _ = show.contestant("Ed")
    desk = jude.open_tab(pen.address())
    expect not desk.is_visible("Marks for reasons")
    pen.start_reasons()
    expect becomes_true(2s, () => desk.texts(css(".speakers td:first-child")) == ["1", "2"])
    expect desk.texts(css(".speakers .who > *"))
      == ["Ann", "Junior · Tyne", "Not marked yet", "Bo", "Senior", "Not marked yet"]

    for typed in ["51", "-1", "40.5", ""] {
      type_mark(desk, "1, Ann", typed)
      expect desk.count(css(".field-error")) == 1
      expect pen.markings(jude) == [:not_heard, :not_heard]
    }

    type_mark(desk, "1, Ann", "30")
    desk.type("Mark for number 2, Bo", "0")
    type_mark(desk, "1, Ann", "41")
    desk.click("Save the mark for number 2, Bo")
    desk.click("Show my marks")
    expect desk.texts(css(".marking")) == ["Marked 41", "Marked 0"]
    expect desk.value("Mark for number 1, Ann") == ""

    desk.type("Find a number or a name", "2")
    expect becomes_true(2s, () => desk.texts(css(".speakers .who > span")) == ["Bo"])
  })
}

fn are_covered(desk: BrowserTab) -> Bool {
  shown = desk.screen().replace(desk.address(), "")  // The ids in an address have digits too.
  desk.texts(css(".marking")) == ["Marked", "Not marked yet"]
    and not ["41", "38"].any(mark => shown.contains(mark))
    and desk.is_visible("Show my marks")
    and not desk.is_visible("Cover them")
}

test "the judge's marks are covered until they ask, and each time that the screen is opened"
    with scenarios, test_tabs {
  play(() => {
    Ring { show, jude, pen } = sealed_ring()
    pen.hand_in(show.contestant("Ann"), 3124)
    pen.hand_in(show.contestant("Bo"), 1234)
    pen.start_reasons()
    desk = jude.open_tab(pen.address())
    type_mark(desk, "1, Ann", "41")
    expect are_covered(desk)

    for way in ["Cover them", "reload", "leave"] {
      desk.click("Show my marks")
      expect desk.texts(css(".marking")) == ["Marked 41", "Not marked yet"]
      expect not desk.is_visible("Show my marks")
      match way {
        "reload" => desk.reload()
        "leave" => {
          desk.click("All pens")
          desk.back()
        }
        else => desk.click(way)
      }

      expect are_covered(desk)
    }

    type_mark(desk, "1, Ann", "38")
    expect are_covered(desk) and pen.markings(jude) == [:given(38), :not_heard]
  })
}

test "a covered mark stays covered when a correction is stopped as out of date"
    with scenarios, test_tabs {
  play(() => {
    Ring { show, jude, pen } = sealed_ring()
    ann = show.contestant("Ann")
    pen.hand_in(ann, 3124)
    pen.hand_in(show.contestant("Bo"), 1234)
    pen.start_reasons()
    pen.mark(jude, ann, 41)
    desk = jude.open_tab(pen.address())
    pen.mark(jude, ann, 38)
    wait(2s)
    type_mark(desk, "1, Ann", "20")
    expect pen.markings(jude) == [:given(38), :not_heard]
    expect are_covered(desk)
  })
}

test "the judge's place in a long list, and what they've typed, outlast other changes"
    with scenarios, test_tabs {
  set_time_limit(2m)
  play(() => {
    Ring { show, jude, pen } = sealed_ring()
    kids = List.filled_by(28, i => show.contestant("Kid{i + 1}"))
    for kid in kids { pen.hand_in(kid, 1234) }
    pen.start_reasons()
    desk = jude.open_tab(pen.address())
    desk.click("Next page")
    type_mark(desk, "27, Kid27", "27")
    desk.type("Mark for number 28, Kid28", "28")
    show.set_withdrawn(kids[0], true)
    expect becomes_true(2s, () => desk.texts(css(".speakers td:first-child")) == ["27", "28"])
    desk.click("Save the mark for number 28, Kid28")
    desk.click("Show my marks")
    expect desk.texts(css(".marking")) == ["Marked 27", "Marked 28"]
  })
}

test "a new judge's screen shows who is marked, and no mark or form for an order"
    with scenarios, test_tabs {
  play(() => {
    Ring { show, jude, pen } = sealed_ring()
    (ann, bo, kit) = (show.contestant("Ann"), show.contestant("Bo"), invited("kit", called: "Kit"))
    pen.hand_in(ann, 3142)
    pen.hand_in(bo, 3142)
    pen.start_reasons()
    pen.mark(jude, ann, 45)
    pen.mark(jude, bo, 40)
    show.appoint(kit)
    desk = kit.open_tab(pen.address())
    expect desk.texts(css(".marking")) == ["Marked by another judge", "Marked by another judge"]
    expect not desk.is_visible("The official order") and not desk.is_visible("Show my order")
    desk.type("Mark for number 1, Ann", "20")
    desk.click("Change the mark for number 1, Ann")
    expect desk.texts(css(".marking")) == ["Marked", "Marked by another judge"]
    desk.click("Show my marks")
    expect desk.texts(css(".marking")) == ["Marked 20", "Marked by another judge"]
  })
}

test "a mark that's held up until after the pen closes is refused, and the judge is told"
    with scenarios, test_tabs {
  play(() => {
    Ring { show, jude, pen } = sealed_ring()
    pen.hand_in(show.contestant("Ann"), 1234)
    pen.start_reasons()
    desk = jude.open_tab(pen.address())
    desk.set_network(each(:offline, :late_request(5s)))
    type_mark(desk, "1, Ann", "41")
    pen.close()
    desk.set_network(:ok)
    expect becomes_true(30s, () => desk.screen().contains("this mark is too late to count."))
    wait(10s)  // for the late request to arrive too
    expect pen.markings(jude) == [:not_heard]
  })
}
