import test_tabs { css }
import server/scenarios { becomes_true }
import ./helpers { Ring, ShowPen, keeping, new_show, ring_with_a_card, sheep }
import ./main { play }

test "the organizer adds a pen and opens it, while a contestant watches" with scenarios, test_tabs {
  play(() => {
    show = new_show()
    ann = show.contestant("ann").open_tab("/contests/{show.id}")
    expect ann.is_visible("No pens yet") and not ann.is_visible("Add a pen")

    tab = show.organizer.open_tab("/contests/{show.id}")
    tab.click("Add a pen")
    tab.type("What's in the pen", "Limousin heifers")
    tab.type("Kind of stock", "beef")
    tab.click("Add pen")
    expect becomes_true(2s, () => ann.is_visible("Not open yet"))
    expect ann.is_visible("Pen 1 · Beef cattle") and not ann.is_visible("Open pen 1")

    tab.click("Open pen 1")
    expect becomes_true(2s, () => ann.is_visible("Open"))
  })
}

test "spoken reasons are off by default, and can change while a pen is waiting or open"
    with scenarios, test_tabs {
  play(() => {
    show = new_show()
    (ann, first) = (show.contestant("ann"), show.opened_pen())
    tab = show.organizer.open_tab("/contests/{show.id}")
    tab.click("Add a pen")
    expect not tab.is_checked("Spoken reasons")
    tab.type("What's in the pen", "Rams")
    tab.type("Kind of stock", "sheep")
    tab.click("Spoken reasons")
    tab.click("Add pen")
    phone = ann.open_tab("/contests/{show.id}")
    expect phone.texts(css(".pen-title small"))
      == ["Pen 1 · Sheep", "Pen 2 · Sheep · Spoken reasons"]

    second = ShowPen { show, id: ann.send(Server.pens.list(show.id))[1].heading.id }
    for pen in [first, second] {
      tab.visit(pen.address())
      for button in ["Edit", "Spoken reasons", "Save"] { tab.click(button) }
    }

    phone.reload()
    expect phone.texts(css(".pen-title small"))
      == ["Pen 1 · Sheep · Spoken reasons", "Pen 2 · Sheep"]
  })
}

test "pens keep their numbers when one is edited or removed" with scenarios, test_tabs {
  play(() => {
    show = new_show()
    (first, second) = (show.added_pen("Ewes"), show.added_pen("Rams"))
    tab = show.organizer.open_tab(second.address())
    tab.click("Edit")
    tab.type("What's in the pen", "Shearling rams")
    tab.click("Save")
    tab.visit(first.address())
    tab.click("Remove")
    tab.click("Remove it")
    expect tab.address() == "/contests/{show.id}"

    _ = show.added_pen("Lambs")
    tab.reload()
    expect tab.texts(css(".pens h2")) == ["Shearling rams", "Lambs"]
    expect tab.texts(css(".pens .pen-title small")) == ["Pen 2 · Sheep", "Pen 3 · Sheep"]
  })
}

test "Remove says what will be thrown away, which includes marks once reasons start"
    with scenarios, test_tabs {
  play(() => {
    (Ring { show, pen, .. }, _) = ring_with_a_card()
    office = show.organizer.open_tab(pen.address())
    office.click("Remove")
    expect office.is_visible("Its cards and its sealed order will be thrown away.")
    office.click("Cancel")

    pen.start_reasons()
    expect becomes_true(2s, () => office.is_visible("Hearing reasons"))
    office.click("Remove")
    expect office.is_visible("Its cards, its sealed order and its marks will be thrown away.")
  })
}

test "a pen's screen says what it's waiting for, and follows its opening"
    with scenarios, test_tabs {
  play(() => {
    (Ring { show, .. }, ann) = ring_with_a_card()
    second = show.added_pen(is_spoken: true)
    (phone, office) = (ann.open_tab(second.address()), show.organizer.open_tab(second.address()))
    expect phone.is_visible("This pen isn't open yet")
    expect office.is_visible("Contestants can hand in their cards once you open the pen.")

    office.click("Open pen 2")
    expect becomes_true(2s, () => phone.is_visible("Hand in 1-2-3-4"))
    expect phone.texts(css(".ranked .tag")) == ["1", "2", "3", "4"]
    expect office.is_visible("You can start reasons once the judge has sealed its order.")
    expect office.is_disabled("Start reasons for pen 2")
  })
}

test "a pen isn't removed from a screen that doesn't show that it has opened" with scenarios {
  play(() => {
    show = new_show()
    seen = show.added_pen().as_seen()
    show.organizer.send(Server.pens.open(show.id, seen))
    expect show.organizer.send(Server.pens.open(show.id, seen)) fails e
      and e.message == "Pen 1 is already open."
    expect show.organizer.send(Server.pens.remove(show.id, seen)) fails e
      and e.message.contains("changed since you saw it")
  })
}

test "neither a contestant nor the judge can change the pens" with scenarios {
  play(() => {
    show = new_show()
    seen = show.added_pen().as_seen()
    for member in [show.contestant("ann"), show.appointed_judge()] {
      rename = Server.pens.update(show.id, seen.value.id, none, keeping(1, sheep(), sheep("Rams")))
      expect member.send(rename) fails e and e.kind is :forbidden
      expect member.send(Server.pens.add(show.id, sheep())) fails e and e.kind is :forbidden
      expect member.send(Server.pens.open(show.id, seen)) fails e and e.kind is :forbidden
      expect member.send(Server.pens.remove(show.id, seen)) fails e and e.kind is :forbidden
    }
  })
}
