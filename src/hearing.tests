// The stage in which a pen hears spoken reasons.
import calls { Seen }
import tasks
import test_tabs { css }
import server/scenarios { TestClient, becomes_true }
import ../share/scoring { Official, placed }
import ./cards
import ./helpers { Ring, ShowPen, judged_show, keeping, sample_verdict, sealed_ring, sheep }
import ./main { play }
import ./pens
import ./results
import ./sealing { Verdict }

fn ShowPen.speaking_number(self, kid: TestClient) -> Int? {
  kid.send(Server.pens.one(@show.id, @id)).my_number
}

test "reasons start once the order is sealed, and the pen can't close before they do"
    with scenarios, test_tabs {
  play(() => {
    (show, jude) = judged_show()
    pen = show.opened_pen(is_spoken: true)
    ann = show.contestant("Ann")
    pen.hand_in(ann, 1234)
    _ = show.contestant("Ed")
    office = show.organizer.open_tab(pen.address())
    expect office.is_disabled("Start reasons for pen 1") and not office.is_visible("Close pen 1")
    expect pen.start_reasons() fails e
      and e.message == "Pen 1 can't start reasons until the judge has sealed its order."

    pen.seal(jude)
    expect pen.close() fails e
      and e.message == "Pen 1 has spoken reasons, so start those before you close it."
    phone = ann.open_tab(pen.address())
    expect phone.screen().contains("you can change it until reasons start.")

    office.reload()
    office.click("Start reasons for pen 1")
    expect office.screen().contains("1 card is still to come, and will score 0.")
    office.click(css("dialog button", text: "Start reasons"))
    expect office.is_visible("Hearing reasons") and not office.is_visible("Still to hand in:")
    expect becomes_true(2s, () => phone.is_visible("Speaking number 1"))
    expect phone.texts(css(".tag")) == ["1", "2", "3", "4"]
      and not phone.is_visible("Change my card")

    office.click("Close pen 1")
    office.click("Close it")
    expect office.is_visible("The official order")
  })
}

test "once reasons start, the cards and the order are final, and as secret as before"
    with scenarios, test_tabs {
  play(() => {
    Ring { show, jude, pen } = sealed_ring()
    (ann, ed, olive) = (show.contestant("Ann"), show.contestant("Ed"), show.organizer)
    pen.hand_in(ann, 1234)
    pen.start_reasons()
    for contestant in [copy ann, copy ed] {
      expect pen.hand_in(contestant, 3142) fails e
        and e.message == "Pen 1 is hearing reasons, so this card is too late to count."
    }

    first = sample_verdict()
    second = Verdict { ..first, official: Official { ..first.official, placing: placed(1234) } }
    expect jude.send(Server.sealing.seal(show.id, pen.id, Seen.of(first), second)) fails e
      and e.message == "Pen 1 is hearing reasons, so its order can't be changed."
    silence = Server.pens.update(show.id, pen.id, none, keeping(1, sheep(is_spoken: true), sheep()))
    expect olive.send(silence) fails e
      and e.message == "Pen 1 is hearing reasons, so they can't be turned off."
    again: Text = "Pen 1 is already hearing reasons."
    expect pen.open() fails e and e.message == again
    expect pen.start_reasons() fails e and e.message == again

    expect pen.saved_card(ann) == placed(1234)
    expect ann.send(Server.sealing.verdict(show.id, pen.id)) is none
    expect jude.send(Server.results.of_pen(show.id, pen.id)) is none
    expect ed.open_tab(pen.address()).is_visible("You had no card in")
    desk = jude.open_tab(pen.address())
    expect desk.is_visible("Show my order") and not desk.is_visible("Correct it")
    expect desk.count(css(".tag")) == 0

    office = olive.open_tab(pen.address())
    office.click("Edit")
    expect office.is_disabled("Spoken reasons")
    office.type("What's in the pen", "Rams")
    office.click("Save")
    expect office.is_visible("Rams") and office.is_visible("Hearing reasons")
  })
}

test "only an organizer starts reasons, and only in an open pen that has them" with scenarios {
  play(() => {
    Ring { show, jude, pen } = sealed_ring()
    ann = show.contestant("Ann")
    pen.hand_in(ann, 1234)
    for member in [ann, copy jude] {
      expect member.send(Server.pens.start_reasons(show.id, pen.as_seen())) fails e
        and e.kind is :forbidden
    }

    plain = show.opened_pen()
    unopened = show.added_pen(is_spoken: true)
    for id in [copy plain, copy unopened] { id.seal(jude) }
    expect plain.start_reasons() fails e and e.message == "Pen 2 has no spoken reasons."
    expect unopened.start_reasons() fails e and e.message == "Pen 3 hasn't been opened."
  })
}

test "speaking numbers go alphabetically, whatever a name's case or accents" with scenarios {
  play(() => {
    Ring { show, pen, .. } = sealed_ring()
    names: [Str] = ["Zoe", "Émile", " Fay", "bo", "Cy"]
    kids = List.filled_by(names.size, i => show.contestant("kid{i}", called: names[i]))
    for kid in kids { pen.hand_in(kid, 1234) }
    ann = show.contestant("Ann")
    expect kids.all(kid => pen.speaking_number(kid) is none)
    pen.start_reasons()
    expect kids.map(kid => pen.speaking_number(kid) else 0) == [5, 3, 4, 1, 2]
    expect pen.speaking_number(ann) is none
  })
}

test "a contestant's list has open pens, then those that are hearing reasons, and no card"
    with scenarios, test_tabs {
  play(() => {
    Ring { show, jude, pen } = sealed_ring()
    ann = show.contestant("Ann")
    pen.hand_in(ann, 1234)
    pen.start_reasons()
    pen.close()
    (second, _) = (show.opened_pen(is_spoken: true), show.opened_pen())
    second.seal(jude)
    second.hand_in(ann, 1234)
    second.start_reasons()
    phone = ann.open_tab("/contests/{show.id}")
    expect phone.texts(css(".tile .badge")) == ["Open", "Hearing reasons", "Closed"]
    expect phone.has_text(css(".tile:nth-child(2)"), "Speaking number 1")
    expect phone.count(css(".tile:nth-child(2) .tag")) == 0
  })
}

test "the organizer sees who is still to be heard, and each contestant whether they have been"
    with scenarios, test_tabs {
  play(() => {
    Ring { show, jude, pen } = sealed_ring()
    (ann, bo, cy) = (show.contestant("Ann"), show.contestant("Bo"), show.contestant("Cy"))
    pen.hand_in(ann, 3142)
    pen.hand_in(bo, 3412)
    pen.hand_in(cy, 3412)
    dee = show.contestant("Dee")
    pen.hand_in(dee, 1234)
    _ = show.contestant("Ed")
    pen.start_reasons()
    show.set_withdrawn(bo, true)
    (office, phone) = (show.organizer.open_tab(pen.address()), ann.open_tab(pen.address()))
    expect office.texts(css(".stragglers li")) == ["1. Ann", "3. Cy", "4. Dee"]
    expect office.is_visible("0 of 3 heard") and phone.is_visible("You haven't been heard yet")

    show.set_withdrawn(bo, false)
    for kid in [ann, bo, cy] { pen.mark(jude, kid, 0) }
    expect becomes_true(2s, () => phone.is_visible("You've been heard"))
    phone.click("All pens")
    expect phone.is_visible("You've been heard")
    expect office.is_visible("Still to be heard:")
      and office.texts(css(".stragglers li")) == ["4. Dee"]
    office.click("Close pen 1")
    expect office.screen().contains("1 contestant hasn't been heard, and will get no marks.")
    office.click("Cancel")

    pen.mark(jude, dee, 12)
    expect becomes_true(2s, () => not office.is_visible("Still to be heard:"))
    office.click("Close pen 1")
    expect office.screen().contains("Everyone with a card has been heard.")
  })
}

test "a card that races the start of reasons either gets a number or is refused" with scenarios {
  set_time_limit(2m)
  play(() => {
    Ring { show, pen, .. } = sealed_ring()
    ann = show.contestant("Ann")
    starting = Server.pens.start_reasons(show.id, pen.as_seen())
    simulate(only: [], () => {
      (reply, _) = tasks.all(
        () => ann.post_call(Server.cards.hand_in(show.id, pen.id, placed(3142))),
        () => show.organizer.post_call(starting),
      )

      seen = ann.send(Server.pens.one(show.id, pen.id))
      expect if reply.status() == 200 {
        seen.my_card == placed(3142) and seen.my_number == 1
      } else {
        reply.contains("too late to count") and seen.my_card is none and seen.my_number is none
      }
    })
  })
}
