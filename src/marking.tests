import json
import server/scenarios { TestClient, kill, start }
import ./entering { Show, junior }
import ./hearing { Hearing, Kid, new_hearing }
import ./main { play }
import ./pens { as_seen }
import ./people { invited }
import ./sealing { seal_pen }
import ./setup { appoint }

// This replaces whatever the judge's list shows.
pub fn give_mark(show: Show, judge: TestClient, pen_id: Str, contestant_id: Str, mark: Mark) {
  listed = judge.send(Server.marking.speakers(show.id, pen_id))
  shown = listed.first_where(it => it.id == contestant_id)?.marking else :not_heard
  judge.send(Server.marking.give(show.id, pen_id, contestant_id, Seen.of(shown), mark))
}

fn Hearing.markings(self, judge: TestClient) -> List<Marking> {
  judge.send(Server.marking.speakers(@show.id, @pen_id)).map(it => it.marking)
}

test "only the judge gives a mark, to someone with a card, while the pen is hearing reasons"
    with scenarios {
  play(() => {
    hearing = new_hearing()
    Hearing { show, jude, pen_id, .. } = hearing
    (ann, ed) = (hearing.kid("Ann", 1234), hearing.kid("Ed", none))
    expect hearing.mark(ann, 30) fails e and e.message == "Pen 1 isn't hearing reasons."

    hearing.start()
    expect hearing.mark(ed, 30) fails e
      and e.message == "They have no card in pen 1, so they can't be marked."
    first = Server.marking.give(show.id, pen_id, ann.id, Seen.of(:not_heard), 30)
    for other in [copy show.organizer, copy ann.client] {
      expect other.send(first) fails e and e.kind is :forbidden
      expect hearing.markings(other) fails e and e.kind is :forbidden
    }

    jude.send(first)
    hearing.mark(ann, 41)
    expect jude.send(first) fails e and e.message.contains("changed since you saw it")
    kill()
    start([])
    hearing.close()
    expect hearing.mark(ann, 50) fails e
      and e.message == "Pen 1 has closed, so this mark is too late to count."
    expect hearing.markings(jude) == [:given(41)]
  })
}

test "a mark is a whole number from 0 to 50, whatever the page sends" with scenarios {
  play(() => {
    hearing = new_hearing()
    ann = hearing.kid("Ann", 1234)
    hearing.start()
    for index, mark in ["51", "-1", "40.5", "null", `""`, "50"] {
      body = json.fill(
        `{"contest_id": ?, "pen_id": ?, "contestant_id": ?, "replaces": "not_heard", "mark": null}`,
        hearing.show.id,
        hearing.pen_id,
        ann.id,
      )
      caller = hearing.jude.with_header("idempotency-key", "k{index}")
      reply = caller.post("/_calls/marking/give", body.replace("null", mark))
      expect reply.status() == if mark == "50" { 200 } else { 400 }
    }
  })
}

test "a new judge may replace a mark but can't read it, and can never enter afterwards"
    with scenarios {
  play(() => {
    hearing = new_hearing()
    Hearing { show, jude, jude_id, pen_id, .. } = hearing
    (ann, bo, (kit, kit_id)) =
      (hearing.kid("Ann", 3142), hearing.kid("Bo", 3142), invited("kit", called: "Kit"))
    hearing.start()
    hearing.mark(ann, 45)
    hearing.mark(bo, 40)
    appoint(show, kit_id)
    expect hearing.markings(kit) == [:by_another_judge, :by_another_judge]
    expect seal_pen(show, kit, pen_id) fails e and e.message.contains("is hearing reasons")
    expect jude.send(Server.marking.give(show.id, pen_id, bo.id, Seen.of(:given(40)), 50)) fails e
      and e.kind is :not_found

    give_mark(show, kit, pen_id, ann.id, 20)
    appoint(show, jude_id)
    expect hearing.markings(jude) == [:by_another_judge, :given(40)]

    // That holds even once the mark has been thrown away with its pen.
    show.organizer.send(Server.pens.remove(show.id, as_seen(show, pen_id)))
    expect kit.send(Server.entering.enter(show.code, junior())) fails e
      and e.message == "You've been this contest's judge, so you can't compete in it."
  })
}

test "a withdrawn contestant keeps their number and their mark, but isn't listed or marked"
    with scenarios {
  play(() => {
    hearing = new_hearing()
    Hearing { show, jude, pen_id, .. } = hearing
    sams = List.filled_by(2, i => hearing.kid("Sam Hall", 1234, :junior, "Tyne", login: "sam{i}"))
    (bo, _) = (hearing.kid("Bo", 1234), hearing.kid("Ann", 1234))
    hearing.set_withdrawn(bo, true)
    hearing.start()
    listing = Server.marking.speakers(show.id, pen_id)
    listed = jude.send(listing)
    expect listed.map(it => "{it.number} {it.name}") == ["1 Ann", "3 Sam Hall", "4 Sam Hall"]
    expect not jude.post_call(listing).contains("@")
    for sam in sams {
      number = listed.first_where(it => it.id == sam.id)?.number
      expect sam.client.send(Server.pens.one(show.id, pen_id)).my_number == number
    }

    expect hearing.mark(bo, 35) fails e
      and e.message == "They've been withdrawn, so they can't be marked."
    hearing.set_withdrawn(bo, false)
    hearing.mark(bo, 35)
    hearing.set_withdrawn(bo, true)
    expect jude.send(listing) == listed
    hearing.set_withdrawn(bo, false)
    back = copy jude.send(listing)[1]
    expect back.name == "Bo" and back.number == 2 and back.marking == :given(35)
  })
}
