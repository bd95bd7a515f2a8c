// Speakers stand beside the judge, so the judge's screen has to keep what they've typed to itself.
import test_tabs { BrowserTab, css }
import server/scenarios { becomes_true, wait }
import ./helpers {
  Ring, cut_field, id_of, invited, reasons_field, ring_with_a_card, sealed_ring, sentence,
  signed_in,
}
import ./main { play }
import ./marking
import ./people
import ./sealing

const anns_field = "Mark for number 1, Ann"
const search_field = "Find a number or a name"
const correction_lost = "Your correction wasn't saved, and the sealed order stands."

// All that's on the screen, after the line for its address, whose ids have digits too.
fn shown(desk: BrowserTab) -> Text { desk.screen().lines()[1..].join("\n") }

fn search(desk: BrowserTab, name: Str) {
  desk.type(search_field, name)
  wait(1s)
}

fn Ring.desk_with_ann_and_bo(self) -> BrowserTab {
  @pen.hand_in(@show.contestant("Ann"), 3124)
  @pen.hand_in(@show.contestant("Bo"), 1234)
  @pen.start_reasons()
  @jude.open_tab(@pen.address())
}

fn Ring.desk_with_a_correction(self) -> BrowserTab {
  desk = @jude.open_tab(@pen.address())
  desk.click("Correct it")
  desk.type(cut_field(1), "4")
  desk.type(reasons_field, sentence)
  desk
}

test "a correction that reasons cut short is reported, and isn't quoted" with scenarios, test_tabs {
  play(() => {
    ring = sealed_ring()
    desk = ring.desk_with_a_correction()
    ring.pen.start_reasons()
    expect becomes_true(2s, () => desk.is_visible("Marks for reasons"))
    expect not shown(desk).contains("4") and not shown(desk).contains(sentence)
    expect desk.is_visible(correction_lost)

    desk.click("Show my order")
    expect desk.texts(css(".cuts .animal")) == ["3", "1", "4", "2"]
    expect desk.texts(css(".cuts .cut")) == ["2", "6", "3"]
  })
}

test "a correction that's canceled is forgotten, and isn't reported as lost"
    with scenarios, test_tabs {
  play(() => {
    (Ring { jude, pen, .. }, _) = ring_with_a_card()
    desk = jude.open_tab(pen.address())
    desk.click("Correct it")
    desk.type(cut_field(1), "4")
    desk.click("Move 2 up")
    desk.click("Cancel")
    expect desk.is_visible("Show my order") and desk.count(css(".cuts, .tag, input")) == 0

    desk.click("Correct it")
    expect desk.texts(css(".ranked .tag")) == ["3", "1", "4", "2"]
    expect [1, 2, 3].map(number => desk.value(cut_field(number))) == ["2", "6", "3"]
    desk.click("Cancel")
    pen.start_reasons()
    expect becomes_true(2s, () => desk.is_visible("Marks for reasons"))
    expect not becomes_true(5s, () => shown(desk).contains("wasn't saved"))
  })
}

test "a judge who is replaced is told of a lost correction only if they can still see the contest"
    with scenarios, test_tabs {
  is_organizer = each(true, false)
  play(() => {
    (ring, _) = ring_with_a_card()
    admin = signed_in("admin")
    if is_organizer {
      admin.send(Server.people.set_role(id_of(admin, "jude"), :organizer))
    }

    desk = ring.desk_with_a_correction()
    ring.show.appoint(invited("kit", called: "Kit"))
    wait(10s)
    expect desk.address() == ring.pen.address() and desk.count(cut_field(1)) == 0
    expect desk.is_visible("Texel ewes") == is_organizer
    expect desk.is_visible(correction_lost) == is_organizer
    expect desk.is_visible("That contest doesn't exist, or you aren't taking part in it.")
      == not is_organizer
  })
}

test "a correction that races the end of sealing is reported as lost just when it is"
    with scenarios, test_tabs {
  (is_saved, closes) = (each(true, false), each(true, false))
  play(() => {
    ring = sealed_ring()
    desk = ring.desk_with_a_correction()
    desk.set_network(if is_saved { :lost_reply(1) } else { :late_request(5s) })
    desk.click("Seal 3-1-4-2")
    ring.pen.start_reasons()
    if closes { ring.pen.close() }
    expect becomes_true(30s, () => desk.is_visible(correction_lost)) == not is_saved
    wait(10s)  // for the late request to arrive too
    sealed = ring.jude.send(Server.sealing.verdict(ring.show.id, ring.pen.id))
    expect sealed?.official.cuts.top == if is_saved { 4 } else { 2 }
  })
}

test "a mark that's typed and then searched away from isn't quoted" with scenarios, test_tabs {
  play(() => {
    desk = sealed_ring().desk_with_ann_and_bo()
    desk.type(anns_field, "41")
    search(desk, "Bo")
    expect not shown(desk).contains("41")

    search(desk, "Ann")
    expect desk.texts(css(".marking")) == ["Not marked yet"]
    desk.type(anns_field, "41")
    desk.click("Save the mark for number 1, Ann")
    expect desk.texts(css(".marking")) == ["Marked"] and not shown(desk).contains("41")
    desk.click("Show my marks")
    expect desk.texts(css(".marking")) == ["Marked 41"]
  })
}

test "the list names each speaker whose mark wasn't saved, until it's saved or rubbed out"
    with scenarios, test_tabs {
  play(() => {
    desk = sealed_ring().desk_with_ann_and_bo()
    desk.type(anns_field, "41")
    search(desk, "Bo")
    desk.type("Mark for number 2, Bo", "38")
    expect desk.texts(css(".not-saved")) == ["Not saved: 1. Ann, 2. Bo"]
    desk.press("enter")
    expect desk.texts(css(".not-saved")) == ["Not saved: 1. Ann"]

    desk.type("Mark for number 2, Bo", "3")
    expect desk.is_visible("Change not saved")
    desk.type("Mark for number 2, Bo", "")
    expect desk.texts(css(".not-saved")) == ["Not saved: 1. Ann"]
    expect not desk.is_visible("Change not saved")
  })
}

test "a mark that wasn't saved is named in its own pen, and in no other" with scenarios, test_tabs {
  play(() => {
    (Ring { show, jude, pen }, ann) = ring_with_a_card()
    rams = show.opened_pen("Rams", is_spoken: true)
    rams.seal(jude)
    rams.hand_in(ann, 1234)
    for hearing in [copy pen, rams] { hearing.start_reasons() }
    desk = jude.open_tab(pen.address())
    desk.type(anns_field, "41")
    for link in ["All pens", "Rams"] { desk.click(link) }
    expect desk.is_visible("Not marked yet") and not shown(desk).contains("Not saved")

    for link in ["All pens", "Texel ewes"] { desk.click(link) }
    expect desk.value(anns_field) == "" and desk.texts(css(".marking")) == ["Not marked yet"]
    expect desk.texts(css(".not-saved")) == ["Not saved: 1. Ann"]
  })
}

test "a change that wasn't saved is pointed out after Back, but not after a reload"
    with scenarios, test_tabs {
  play(() => {
    (Ring { jude, pen, .. }, ann) = ring_with_a_card()
    pen.start_reasons()
    pen.mark(jude, ann, 38)
    desk = jude.open_tab(pen.address())
    desk.type(anns_field, "41")
    desk.click("All pens")
    desk.back()
    expect desk.is_visible("Marked") and desk.is_visible("Change not saved")

    desk.reload()
    expect desk.is_visible("Marked") and not desk.is_visible("Change not saved")
    desk.click("Show my marks")
    expect desk.texts(css(".marking")) == ["Marked 38"]
  })
}

test "keys that type nothing don't make a saved mark look unsaved" with scenarios, test_tabs {
  play(() => {
    desk = sealed_ring().desk_with_ann_and_bo()
    desk.type(anns_field, "41")
    desk.set_network(:late_request(1.5s))
    for _ in 0..2 { desk.press("enter") }
    wait(3s)
    desk.press_in(anns_field, "backspace")
    expect desk.texts(css(".marking, .who .warning, .not-saved")) == ["Marked", "Not marked yet"]
  })
}

test "a mark that can't be sent isn't quoted, and doesn't look saved" with scenarios, test_tabs {
  play(() => {
    desk = sealed_ring().desk_with_ann_and_bo()
    desk.type(anns_field, "41")
    desk.set_network(:offline)
    desk.click("Save the mark for number 1, Ann")
    search(desk, "Bo")
    expect not becomes_true(45s, () => shown(desk).contains("41"))
    expect shown(desk).contains("The server can't be reached.")

    desk.set_network(:ok)
    search(desk, "Ann")
    expect desk.texts(css(".marking")) == ["Not marked yet"]
  })
}

// ## Whatever happens to a form

// None of these is on the screen for any other reason. 77 is too large for a cut or a mark.
const secrets: [Str] = ["13", "77", "41", "38", sentence]

fn expect_secrets_only_in_fields(desk: BrowserTab) {
  // `screen` writes a field as `<Label: "what it holds">`.
  outside_fields = shown(desk).lines().flat_map(line => line.split('<').list().map(part => {
    (_, after) = part.cut('>')
    Text(after else part)
  }))

  expect secrets.filter(secret => outside_fields.any(text => text.contains(secret))) == []
}

type Form = first_order | correction | mark
type Sending = not_sent | not_valid | held_up | no_signal
type Ending = next_stage | removal | another_judge | a_click_elsewhere | all_pens_and_back

test "whatever becomes of the judge's form, what they typed is only ever in its fields"
    with scenarios, test_tabs {
  set_time_limit(2m)
  (form, sending, ending) = (each(Form.all), each(Sending.all), each(Ending.all))
  play(() => {
    ring = sealed_ring()
    show = ring.show
    pen = if form is :first_order { show.opened_pen(is_spoken: true) } else { copy ring.pen }
    desk = match form {
      :first_order => ring.jude.open_tab(pen.address())
      :correction => ring.desk_with_a_correction()
      :mark => ring.desk_with_ann_and_bo()
    }

    if form is not :mark {
      desk.type(reasons_field, sentence)
      for number in 2..=3 { desk.type(cut_field(number), "1") }
    }

    field = if form is :mark { Text(anns_field) } else { cut_field(1) }
    desk.type(field, if sending is :not_valid { "77" } else { "13" })
    if sending is :held_up | :no_signal {
      desk.set_network(if sending is :held_up { :late_request(5s) } else { :offline })
      for key in ["enter", "3", "8"] { desk.press(key) }
      if sending is :no_signal { wait(40s) }
      desk.set_network(:ok)
    }

    match ending {
      :next_stage => match form {
        :first_order => {
          pen.seal(ring.jude)
          pen.start_reasons()
        }
        :correction => ring.pen.start_reasons()
        :mark => ring.pen.close()
      }
      :removal => pen.remove()
      :another_judge => show.appoint(invited("kit"))
      :a_click_elsewhere => desk.click(if form is :mark { "Show my order" } else { "Move 1 down" })
      :all_pens_and_back => {
        desk.click("All pens")
        wait(10s)
        desk.back()
      }
    }

    for _ in 0..4 {
      wait(5s)
      expect_secrets_only_in_fields(desk)
    }
  })
}

// A test can't see what the page stores of someone's typing, so this goes by the attributes.
test "each of the judge's fields tells the page and the browser not to keep its text"
    with scenarios, test_tabs {
  is_mark = each(true, false)
  play(() => {
    ring = sealed_ring()
    desk = if is_mark { ring.desk_with_ann_and_bo() } else { ring.desk_with_a_correction() }
    fields = "main form :is(input, textarea)"
    unstored = ":is([data-never-store], [data-never-store] *)"
    unkept = "[autocomplete=one-time-code]:not([name], [id])"
    expected = if is_mark { 2 } else { 4 }
    expect desk.count(css(fields)) == expected
    expect desk.count(css("{fields}{unstored}{unkept}")) == expected
  })
}

// ## Marks that weren't saved

type MarkStep =
  | type_38
  | type_41
  | save
  | save_with_no_signal
  | save_and_type_on
  | save_and_save_another
  | save_and_search
  | search_and_return
  | leave_and_return

type MarkSteps = List<MarkStep> where it.size <= 8

test "Ann's row looks saved just when the mark that was last typed for her is the saved one" (
  steps: MarkSteps,
) with scenarios, test_tabs {
  set_time_limit(2m)
  play(() => {
    ring = sealed_ring()
    desk = ring.desk_with_ann_and_bo()
    var saved: Int? = none, in_field: Int? = none, is_all_saved = true

    // With this ending, even a few steps lead to a change that's lost.
    ending: [MarkStep] = [:type_41, :save, :type_38, :search_and_return]
    for step in steps + ending {
      match step {
        :type_38 | :type_41 => {
          mark = if step is :type_38 { 38 } else { 41 }
          desk.type(anns_field, "{mark}")
          in_field = mark
          is_all_saved = false
        }
        :save | :save_and_type_on | :save_and_save_another | :save_and_search => if in_field
            is not none {
          desk.set_network(:late_request(1.5s))
          desk.press_in(anns_field, "enter")
          types_on = step is :save_and_type_on | :save_and_save_another
          if types_on { desk.press("7") }
          if step is :save_and_save_another { desk.press("enter") }
          if step is :save_and_search { search(desk, "Bo") }
          wait(3s)
          search(desk, "")
          saved = in_field
          is_all_saved = not types_on

          // A busy form holds a key for later, but drops a whole entry.
          in_field = if step is :save_and_type_on { 7 } else { none }
        }
        :save_with_no_signal => if in_field is not none {
          desk.set_network(:offline)
          desk.press_in(anns_field, "enter")
          search(desk, "Bo")
          wait(40s)
          desk.set_network(:ok)
          search(desk, "")
          wait(10s)
          in_field = none
        }
        :search_and_return => {
          for name in ["Bo", ""] { search(desk, name) }
          in_field = none
        }
        :leave_and_return => {
          desk.click("All pens")
          desk.back()
          in_field = none
        }
      }

      row = desk.texts(css(".speakers tbody tr:first-child .who")).join("")
      looks_saved = not row.contains("Not marked yet") and not row.contains("not saved")
      expect looks_saved == (saved is not none and is_all_saved)
      expect desk.value(anns_field) == (in_field.map(mark => "{mark}") else "")
      expect_secrets_only_in_fields(desk)
    }

    listed = ring.jude.send(Server.marking.speakers(ring.show.id, ring.pen.id))
    expect listed[0].marking == :given(41)
  })
}
