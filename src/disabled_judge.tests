// What organizers are told while the judge can't sign in.
import test_tabs { css }
import server/scenarios { TestClient }
import ./contests
import ./helpers { Ring, Show, ShowPen, id_of, invited, judged_show, sealed_ring, signed_in }
import ./main { play }
import ./people
import ./setup

const warning =
  "Jude's account is disabled, so they can't seal an order. Enable it, or appoint another judge."

const judging = "Jude is judging this contest."

fn set_disabled(show: Show, person: TestClient, is_disabled: Bool) {
  show.organizer.send(Server.people.set_disabled(id_of(show.organizer, person.name), is_disabled))
}

test "an organizer is warned while the judge is disabled, and the judge's seals stand"
    with scenarios, test_tabs {
  play(() => {
    (show, jude) = judged_show()
    (ann, first, _) = (show.contestant("ann"), show.opened_pen(), show.opened_pen())
    first.seal(jude)
    phone = ann.open_tab("/contests/{show.id}")
    seen_before = phone.screen()
    set_disabled(show, jude, true)
    phone.reload()
    expect phone.screen() == seen_before
    expect ann.send(Server.contests.one(show.id)).judge == "Jude"
    expect ann.send(Server.setup.disabled_judge(show.id)) fails e and e.kind is :forbidden

    office = show.organizer.open_tab("/contests/{show.id}")
    expect office.is_visible(warning)
    office.click("Go to Setup")
    expect office.address() == "/contests/{show.id}/setup"
    expect office.is_visible(warning) and not office.is_visible(judging)

    first.close()
    expect first.sealed_by(ann) == ["Sealed by Jude"]

    set_disabled(show, jude, false)
    office.reload()
    expect office.is_visible(judging) and not office.is_visible(warning)
    office.click("Pens")
    expect office.is_visible("Add a pen") and not office.is_visible(warning)
  })
}

test "once every pen has closed, only Setup says that the judge is disabled"
    with scenarios, test_tabs {
  play(() => {
    (show, jude) = judged_show()
    pen = show.opened_pen()
    pen.seal(jude)
    pen.close()
    set_disabled(show, jude, true)
    office = show.organizer.open_tab("/contests/{show.id}")
    expect office.is_visible("Closed") and not office.is_visible(warning)
    office.click("Setup")
    expect office.is_visible(warning)
  })
}

test "while a pen is hearing reasons, the list of pens says that the judge can't mark them"
    with scenarios, test_tabs {
  play(() => {
    Ring { show, jude, pen } = sealed_ring()
    set_disabled(show, jude, true)
    office = show.organizer.open_tab("/contests/{show.id}")
    expect office.count(css(".judge-warning")) == 0

    pen.start_reasons()
    office.reload()
    expect office.is_visible(warning.replace("seal an order", "mark reasons"))
    set_disabled(show, jude, false)
    office.reload()
    expect office.count(css(".judge-warning")) == 0

    set_disabled(show, jude, true)
    _ = show.added_pen()
    office.reload()
    expect office.is_visible(warning.replace("seal an order", "seal an order or mark reasons"))
    pen.close()
    office.reload()
    expect office.is_visible(warning)
  })
}

// Both are called Jude, so that only their accounts tell them apart.
type Judge = Int where 0 <= it <= 1
type Step = appoint(Judge) | disable(Judge) | enable(Judge) | add_pen | seal_a_pen
type Steps = List<Step> where it.size <= 10

test "whatever happens to judges and pens, an organizer is warned just when they should be" (
  steps: Steps,
) with scenarios, test_tabs {
  set_time_limit(3m)
  play(() => {
    (show, jude) = judged_show()
    judges = [jude, invited("jude2", called: "Jude")]
    office = show.organizer.open_tab("/contests/{show.id}/setup")
    var judge: Judge = 0, is_disabled = [false, false], unsealed = List<ShowPen>()

    // With this ending, even a few steps lead to a warning.
    ending: [Step] = [:disable(0), :disable(1), :add_pen, :enable(1), :appoint(1)]
    for step in steps + ending {
      match step {
        :appoint(who) => if not is_disabled[who] {
          show.appoint(judges[who])
          judge = who
        }
        :disable(who) | :enable(who) => {
          is_disabled[who] = step is :disable(_)
          set_disabled(show, judges[who], is_disabled[who])
        }
        :add_pen => unsealed.push(show.added_pen())
        :seal_a_pen => if not is_disabled[judge] and unsealed.pop() is some(pen) {
          pen.seal(signed_in(judges[judge].name))
        }
      }

      office.click("Pens")
      expect office.is_visible(warning) == (is_disabled[judge] and not unsealed.is_empty())
      office.click("Setup")
      expect office.is_visible(warning) == is_disabled[judge]
      expect office.is_visible(judging) == not is_disabled[judge]
    }
  })
}
