// What organizers are told while the judge can't sign in.
import test_tabs { css }
import server/scenarios { TestClient }
import ./closing { close_pen }
import ./entering { Show }
import ./main { play }
import ./pens { opened_pen }
import ./people
import ./results { sealed_by }
import ./sealing { seal_pen }
import ./setup { JudgedShow, judged_show }
import ./contests

const warning =
  "Jude's account is disabled, so they can't seal an order. Enable it, or appoint another judge."

const judging = "Jude is judging this contest."

fn set_disabled(show: Show, user_id: Str, is_disabled: Bool) {
  show.organizer.send(Server.people.set_disabled(user_id, is_disabled))
}

test "an organizer is warned while the judge is disabled, and the judge's seals stand"
    with scenarios, test_tabs {
  play(() => {
    JudgedShow { show, jude, jude_id, .. } = judged_show()
    (ann, first, _) = (show.contestant("ann"), opened_pen(show), opened_pen(show))
    seal_pen(show, jude, first)
    phone = ann.open_tab("/contests/{show.id}")
    seen_before = phone.screen()
    set_disabled(show, jude_id, true)
    phone.reload()
    expect phone.screen() == seen_before
    expect ann.send(Server.contests.one(show.id)).judge == "Jude"

    office = show.organizer.open_tab("/contests/{show.id}")
    expect office.is_visible(warning)
    office.click("Go to Setup")
    expect office.address() == "/contests/{show.id}/setup"
    expect office.is_visible(warning) and not office.is_visible(judging)

    close_pen(show, first)
    expect sealed_by(show, ann, first) == ["Sealed by Jude"]

    set_disabled(show, jude_id, false)
    office.reload()
    expect office.is_visible(judging) and not office.is_visible(warning)
    office.click("Pens")
    expect office.is_visible("Add a pen") and not office.is_visible(warning)
  })
}

test "once every pen has closed, only Setup says that the judge is disabled"
    with scenarios, test_tabs {
  play(() => {
    JudgedShow { show, jude, jude_id, .. } = judged_show()
    pen_id = opened_pen(show)
    seal_pen(show, jude, pen_id)
    close_pen(show, pen_id)
    set_disabled(show, jude_id, true)
    office = show.organizer.open_tab("/contests/{show.id}")
    expect office.is_visible("Closed") and not office.is_visible(warning)
    office.click("Setup")
    expect office.is_visible(warning)
  })
}
