// Closing a pen, and what happens to those who are still busy with it.
import calls { Seen }
import tasks
import test_tabs
import server/scenarios { becomes_true, wait }
import ../share/scoring { Official, placed }
import ./cards
import ./helpers { keeping, new_show, sample_verdict, sheep }
import ./main { play }
import ./pens
import ./sealing { Verdict }

const too_late = "Pen 1 has closed, so this card is too late to count."

test "a pen can't close until it's open and its order is sealed" with scenarios {
  play(() => {
    show = new_show()
    (judge, unsealed, unopened) = (show.appointed_judge(), show.opened_pen(), show.added_pen())
    unopened.seal(judge)
    expect unsealed.close() fails e
      and e.message == "Pen 1 can't close until the judge has sealed its order."
    expect unopened.close() fails e and e.message == "Pen 2 hasn't been opened."

    unsealed.seal(judge)
    for member in [show.contestant("ann"), copy judge] {
      expect member.send(Server.pens.close(show.id, unsealed.as_seen())) fails e
        and e.kind is :forbidden
    }
  })
}

test "the organizer's Close button waits for the judge's seal" with scenarios, test_tabs {
  play(() => {
    show = new_show()
    (judge, pen) = (show.appointed_judge(), show.opened_pen())
    pen.hand_in(show.contestant("ann"), 1234)
    tab = show.organizer.open_tab(pen.address())
    expect tab.is_visible("Not sealed yet") and tab.is_disabled("Close pen 1")

    pen.seal(judge)
    wait(2s)
    expect tab.is_visible("Order sealed")
    tab.click("Close pen 1")
    expect tab.screen().contains("Every card is in.")
    tab.click("Close it")
    expect tab.is_visible("The official order") and not tab.is_visible("Remove")
  })
}

test "once a pen has closed, everyone sees its order, and nothing in it changes" with scenarios {
  play(() => {
    show = new_show()
    (judge, ann, pen) = (show.appointed_judge(), show.contestant("ann"), show.opened_pen())
    pen.seal(judge)
    pen.hand_in(ann, 1234)
    pen.close()
    expect ann.send(Server.sealing.verdict(show.id, pen.id)) == sample_verdict()

    expect pen.hand_in(ann, 3142) fails e and e.message == too_late
    expect pen.hand_in(show.contestant("bo"), 3142) fails e and e.message == too_late
    expect pen.saved_card(ann) == placed(1234)

    final: Text = "Pen 1 has closed, so it can't be changed."
    (organizer, seen) = (show.organizer, pen.as_seen())
    reseal = Server.sealing.seal(show.id, pen.id, Seen.of(sample_verdict()), sample_verdict())
    rename = Server.pens.update(show.id, pen.id, none, keeping(1, sheep(), sheep("Rams")))
    expect judge.send(reseal) fails e and e.message == final
    expect organizer.send(rename) fails e and e.message == final
    expect organizer.send(Server.pens.open(show.id, seen)) fails e and e.message == final
    expect organizer.send(Server.pens.remove(show.id, seen)) fails e and e.message == final
  })
}

test "a card that races the closing either counts or is refused" with scenarios {
  set_time_limit(2m)

  // With one contestant the scene is shorter, so more orders of the calls are tried.
  count = each(1, 3)
  play(() => {
    show = new_show()
    (judge, pen) = (show.appointed_judge(), show.opened_pen())
    contestants = List.filled_by(count, i => show.contestant("kid{i}"))
    pen.seal(judge)
    closing = Server.pens.close(show.id, pen.as_seen())
    simulate(only: [], () => {
      (replies, _) = tasks.all(
        () => tasks.map_index(
          count,
          i => contestants[i].post_call(Server.cards.hand_in(show.id, pen.id, placed(3142))),
        ),
        () => show.organizer.post_call(closing),
      )

      for i, reply in replies {
        is_saved = pen.saved_card(contestants[i]) is not none
        expect if is_saved { reply.status() == 200 } else { reply.contains(too_late) }
      }
    })
  })
}

test "a correction that races the closing either counts or is refused" with scenarios {
  set_time_limit(2m)
  play(() => {
    show = new_show()
    (judge, ann, pen) = (show.appointed_judge(), show.contestant("ann"), show.opened_pen())
    first = sample_verdict()
    pen.seal(judge, first)
    pen.hand_in(ann, 1234)
    second = Verdict { ..first, official: Official { ..first.official, placing: placed(1234) } }
    closing = Server.pens.close(show.id, pen.as_seen())
    simulate(only: [], () => {
      (corrected, _) = tasks.all(
        () => judge.post_call(Server.sealing.seal(show.id, pen.id, Seen.of(first), second)),
        () => show.organizer.post_call(closing),
      )

      score = ann.send(Server.pens.one(show.id, pen.id)).my_score
      expect if corrected.status() == 200 {
        score == 50
      } else {
        score == 34 and corrected.contains("Pen 1 has closed")
      }
    })
  })
}

test "a card that's held up until after the pen closes is refused" with scenarios, test_tabs {
  play(() => {
    show = new_show()
    (judge, ann, pen) = (show.appointed_judge(), show.contestant("ann"), show.opened_pen())
    pen.seal(judge)
    phone = ann.open_tab(pen.address())
    phone.set_network(:offline)
    phone.click("Hand in 1-2-3-4")

    office = show.organizer.open_tab("/contests/{show.id}")
    office.click("Close pen 1")
    expect office.screen().contains("1 card is still to come")
    office.click("Close it")
    expect office.is_visible("Closed")

    phone.set_network(:ok)
    expect becomes_true(30s, () => phone.screen().contains(too_late))
    expect pen.saved_card(ann) is none
  })
}
