// Email addresses tell an organizer which contestant is which, and nobody else gets them.
import test_tabs { css, in_row }
import server/scenarios { wait }
import ./contests
import ./helpers { Ring, judged_show, new_show, signed_in }
import ./main { play }

// Only the first Sam has handed in a card.
fn two_sams() -> Ring {
  (show, jude) = judged_show()
  _ = show.contestant("ann", club: "Tyne", called: "Ann")
  sam1 = show.contestant("sam1", club: "Tyne", called: "Sam Hall")
  _ = show.contestant("sam2", club: "Tyne", called: "Sam Hall")
  pen = show.opened_pen()
  pen.hand_in(sam1, 1234)
  Ring { show, jude, pen }
}

const addresses_in_list = "tbody tr > :nth-child(4)"

test "an organizer finds one of two namesakes by their address, and withdraws them"
    with scenarios, test_tabs {
  play(() => {
    Ring { show, .. } = two_sams()
    tab = show.organizer.open_tab("/contests/{show.id}/contestants")
    expect tab.texts(css(addresses_in_list)).sorted()
      == ["ann@example.com", "sam1@example.com", "sam2@example.com"]

    tab.click(in_row("sam1@example.com", "Correct Sam Hall"))
    expect tab.texts(css("dialog hgroup > *")) == ["Sam Hall", "sam1@example.com"]
    tab.click("Cancel")

    tab.type(css("input[type=search]"), each("sam2", "sam2@example.com"))
    expect tab.texts(css(addresses_in_list)) == ["sam2@example.com"]
    tab.click("Withdraw Sam Hall")
    expect tab.is_visible("Withdrawn") and tab.is_visible("sam2@example.com")
    expect signed_in("sam1").send(Server.contests.one(show.id)).contestant_count == 2

    // A screen reader says whose button it is.
    description = tab.attribute("Reinstate Sam Hall", "aria-describedby") else ""
    expect tab.texts(css("[id='{description}']")) == ["sam2@example.com"]
  })
}

test "the roll call gives an address only to someone who has a namesake" with scenarios, test_tabs {
  play(() => {
    Ring { show, pen, .. } = two_sams()
    tab = show.organizer.open_tab(pen.address())
    expect tab.texts(css(".stragglers li")) == ["Ann", "Sam Hall (sam2@example.com)"]
  })
}

test "a namesake who enters later is told apart on screens that are already open"
    with scenarios, test_tabs {
  play(() => {
    Ring { show, pen, .. } = two_sams()
    list = show.organizer.open_tab("/contests/{show.id}/contestants")
    roll_call = show.organizer.open_tab(pen.address())
    _ = show.contestant("ann2", club: "Tyne", called: "Ann")
    wait(3s)
    expect list.is_visible("ann2@example.com")
    expect roll_call.texts(css(".stragglers li")).sorted()
      == ["Ann (ann2@example.com)", "Ann (ann@example.com)", "Sam Hall (sam2@example.com)"]
  })
}

test "no address goes to a contestant or the judge, or into the results" with scenarios, test_tabs {
  play(() => {
    Ring { show, jude, pen } = two_sams()
    contest: Text = "/contests/{show.id}"
    standings: Text = "{contest}/standings"
    tabs = [signed_in("ann").open_tab(pen.address()), jude.open_tab(pen.address())]
    pen.seal(jude)
    pen.close()
    for tab in tabs {
      for address in [
        copy contest,
        pen.address(),
        copy standings,
        "{contest}/contestants",
        "{contest}/setup",
      ] {
        tab.visit(address)
      }

      received = tab.received_text()
      expect received.contains("Sam Hall")
      expect not received.contains("sam1@") and not received.contains("sam2@")
    }

    office = show.organizer.open_tab(pen.address())
    shown = office.screen()
    office.visit(standings)
    for text in [shown, office.screen(), show.organizer.get("{standings}.csv").body] {
      expect text.contains("Sam Hall") and not text.contains("@")
    }
  })
}

// ## Any list of entrants

table Name | typed: Str {
  sam      | "Sam Hall"
  shouted  | "SAM HALL"
  ann      | "Ann"
}

type Part = awaited | handed_in | withdrawn | in_another_contest
data Person { name: Name, part: Part }
type People = List<Person> where it.size <= 6

fn expect_told_apart(people: [Person]) {
  (show, other) = (new_show(), new_show("Winter Fair"))
  pen = show.opened_pen()
  var rows = List<(Text, Text)>(), roll_call = List<Text>()
  for index, Person { name, part } in people {
    contest = if part is :in_another_contest { other } else { show }
    member = contest.contestant("kid{index}", club: "Tyne", called: name.typed)
    email: Text = "kid{index}@example.com"
    match part {
      :awaited => {
        is_shared = people.count(it => it.name == name and it.part is not :in_another_contest) > 1
        roll_call.push(if is_shared { "{name.typed} ({email})" } else { name.typed })
      }
      :handed_in => pen.hand_in(member, 1234)
      :withdrawn => show.set_withdrawn(member, true)
      :in_another_contest => continue
    }

    rows.push((if part is :withdrawn { "{name.typed} Withdrawn" } else { name.typed }, email))
  }

  tab = show.organizer.open_tab(pen.address())
  expect tab.texts(css(".stragglers li")).sorted() == roll_call.sorted()
  tab.visit("/contests/{show.id}/contestants")
  expect tab.count(css(addresses_in_list)) == rows.size
  for (name, email) in rows {
    expect tab.texts(in_row(email, css("tr > :first-child"))) == [name]
  }
}

test "whoever has entered, the organizer can tell each from the rest" (people: People)
    with scenarios, test_tabs {
  set_time_limit(3m)
  play(() => expect_told_apart(people))
}

test "a namesake counts whatever they've done, but only in the same contest and spelling"
    with scenarios, test_tabs {
  other = Person { name: each(Name.sam, :shouted), part: each(Part.all) }
  play(() => expect_told_apart([Person { name: :sam, part: :awaited }, other]))
}
