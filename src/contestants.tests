import test_tabs
import server/scenarios
import ./contests
import ./entering
import ./helpers { column, id_of, junior, new_show }
import ./main { play }
import ./people

test "the organizer sees who has entered, and corrects an entry" with scenarios, test_tabs {
  play(() => {
    show = new_show()
    _ = (show.contestant("bo", :senior, "Tynedale"), show.contestant("ann", :junior, "Alnwik"))
    _ = new_show("Winter Fair").contestant("cy")
    tab = show.organizer.open_tab("/contests/{show.id}")
    tab.click("Contestants")
    expect column(tab, "table", 1) == ["ann", "bo"]

    tab.click("Correct ann")
    tab.type("Their age group", "intermediate")
    tab.type("Their club", "Alnwick")
    tab.click("Save")
    expect column(tab, "table", 2) == ["Intermediate", "Senior"]
    expect column(tab, "table", 3) == ["Alnwick", "Tynedale"]
  })
}

test "a withdrawn contestant is shut out until they're reinstated" with scenarios, test_tabs {
  play(() => {
    show = new_show()
    ann = show.contestant("ann")
    tab = show.organizer.open_tab("/contests/{show.id}/contestants")
    tab.click("Withdraw ann")
    expect tab.is_visible("0 contestants")
    expect ann.send(Server.contests.list()).is_empty()
    expect ann.send(Server.contests.one(show.id)) fails e and e.message.contains("withdrawn")
    expect ann.send(Server.entering.enter(show.code, junior())) fails e
      and e.message.contains("withdrawn")

    tab.click("Reinstate ann")
    expect ann.send(Server.contests.one(show.id)).contestant_count == 1
  })
}

test "a contestant who is made an organizer can't run their own contest" with scenarios {
  play(() => {
    show = new_show()
    (ann, _) = (show.contestant("ann"), show.contestant("bo"))
    withdraw_bo = Server.contestants.set_withdrawn(show.id, id_of(show.organizer, "bo"), true)
    expect ann.send(withdraw_bo) fails e and e.kind is :forbidden

    show.organizer.send(Server.people.set_role(id_of(show.organizer, "ann"), :organizer))
    expect not ann.send(Server.contests.one(show.id)).parts.is_organizer
    expect ann.send(withdraw_bo) fails e
      and e.message == "You've entered this contest, so you can't help to run it."
  })
}
