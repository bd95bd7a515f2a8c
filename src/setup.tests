import tasks
import test_tabs { css }
import server/scenarios
import ./entering
import ./helpers { id_of, joined, junior, new_show }
import ./main { play }
import ./people

test "the organizer appoints a judge, who then sees the contest" with scenarios, test_tabs {
  play(() => {
    (show, jude) = (new_show(), joined("jude"))
    tab = show.organizer.open_tab("/contests/{show.id}/setup")
    tab.type("Choose a judge", "jud")
    tab.click(css("[role=option]", text: "jude (jude@example.com)"))
    tab.click("Appoint")
    expect tab.is_visible("jude is judging this contest.")

    seen = jude.send(Server.contests.one(show.id))
    expect seen.parts.is_judge and seen.entry_code is none
    expect jude.send(Server.setup.replace_code(show.id)) fails e and e.kind is :forbidden

    _ = show.appointed_judge("jo")
    expect jude.send(Server.contests.one(show.id)) fails e and e.kind is :not_found
  })
}

test "a contest asks for a judge again once their invitation is withdrawn"
    with scenarios, test_tabs {
  play(() => {
    show = new_show()
    show.organizer.send(Server.people.invite("jude", "mistyped@example.com", :member))
    id = id_of(show.organizer, "mistyped")
    show.organizer.send(Server.setup.appoint_judge(show.id, id))
    tab = show.organizer.open_tab("/contests/{show.id}")
    expect tab.is_visible("Judged by jude")

    show.organizer.send(Server.people.withdraw(id))
    tab.reload()
    expect tab.screen().contains("There's no judge yet.") and not tab.screen().contains("Judged by")
    _ = show.appointed_judge()
    tab.click("Setup")
    expect tab.is_visible("jude is judging this contest.")
  })
}

test "the judge can't enter, and a contestant can't be the judge" with scenarios {
  play(() => {
    show = new_show()
    expect show.appointed_judge().send(Server.entering.enter(show.code, junior())) fails e
      and e.message == "You've been this contest's judge, so you can't compete in it."

    _ = show.contestant("ann")
    expect show.organizer.send(
      Server.setup.appoint_judge(show.id, id_of(show.organizer, "ann"))
    ) fails e and e.message == "They've entered this contest, so they can't judge it."
    expect show.organizer.send(Server.setup.appoint_judge(show.id, "nobody")) fails e
      and e.message == "They don't have an account that works."
  })
}

test "someone who enters just as they're appointed becomes a contestant or the judge"
    with scenarios {
  set_time_limit(2m)
  play(() => {
    (show, jude) = (new_show(), joined("jude"))
    appointing = Server.setup.appoint_judge(show.id, id_of(show.organizer, "jude"))
    simulate(only: [], () => {
      (entered, appointed) = tasks.all(
        () => jude.post_call(Server.entering.enter(show.code, junior())),
        () => show.organizer.post_call(appointing),
      )

      seen = jude.send(Server.contests.one(show.id))
      expect if seen.parts.is_contestant {
        entered.status() == 200 and appointed.contains("can't judge it") and seen.judge is none
      } else {
        appointed.status() == 200 and entered.contains("can't compete") and seen.judge == "jude"
      }
    })
  })
}

test "the organizer renames a contest and replaces its code" with scenarios, test_tabs {
  play(() => {
    show = new_show()
    ann = show.contestant("ann")
    tab = show.organizer.open_tab("/contests/{show.id}/setup")
    tab.type("Title", "Easter Show")
    tab.click("Save details")
    tab.click("Replace the code")
    tab.click("Replace it")
    expect ann.send(Server.contests.one(show.id)).details.title == "Easter Show"

    bo = joined("bo")
    expect bo.send(Server.entering.enter(show.code, junior())) fails e and e.kind is :invalid
    new_code = copy tab.texts(css(".entry-code strong"))[0]
    expect bo.send(Server.entering.enter(new_code, junior())) == show.id
  })
}

test "a contest can only be deleted while it has no pens" with scenarios, test_tabs {
  play(() => {
    (show, other) = (new_show(), new_show("Winter Fair"))
    (ann, _, pen) = (show.contestant("ann"), other.contestant("bo"), show.added_pen())
    delete_it = Server.setup.delete(Seen.of(show.organizer.send(Server.contests.one(show.id))))
    expect show.organizer.send(delete_it) fails e
      and e.message == "A contest that has pens can't be deleted."

    pen.remove()
    expect ann.send(delete_it) fails e and e.kind is :forbidden
    tab = show.organizer.open_tab("/contests/{show.id}/setup")
    tab.click("Delete the contest")
    tab.click("Delete it")
    expect tab.texts(css(".contests h2")) == ["Winter Fair"]
    expect scenarios.stored_rows("entries").size == 1
  })
}
