// What the judge finds after leaving a form that they haven't sealed.
import test_tabs { BrowserTab, css }
import server/scenarios
import ./helpers { cut_field, new_show, reasons_field, sentence }
import ./main { play }

fn expect_a_fresh_form(desk: BrowserTab) {
  expect desk.texts(css(".ranked .tag")) == ["1", "2", "3", "4"] and desk.is_visible("Seal 1-2-3-4")
  expect [1, 2, 3].all(number => desk.value(cut_field(number)) == "")
  expect desk.value(reasons_field) == "" and desk.texts(css("#notices")).join("") == ""
}

test "a half-filled form starts afresh after All pens" with scenarios, test_tabs {
  (drags, goes_back) = (each(true, false), each(true, false))
  play(() => {
    show = new_show()
    desk = show.appointed_judge().open_tab(show.opened_pen().address())
    if not drags {
      for _ in 0..2 { desk.click("Move 3 up") }
    }

    for index, cut in ["2", "6", "3"] { desk.type(cut_field(index + 1), cut) }
    if drags {
      desk.drag(css(".ranked .tag", text: "3"), css(".ranked .tag", text: "1"))
    }

    desk.type(reasons_field, sentence)
    expect desk.is_visible("Seal 3-1-2-4")

    desk.click("All pens")
    if goes_back { desk.back() } else { desk.click("Texel ewes") }
    expect_a_fresh_form(desk)
  })
}

type Way =
  | link_and_back
  | link_and_link
  | tab_and_back
  | back_and_forward
  | by_the_home_screen
  | reload
  | address_again
  | another_page_and_back

fn leave_and_return(desk: BrowserTab, way: Way) {
  address = desk.address()
  match way {
    :link_and_back | :link_and_link => desk.click("All pens")
    :tab_and_back => desk.click("Standings")
    :back_and_forward => desk.back()
    :by_the_home_screen => desk.click("Contests")
    :another_page_and_back => desk.visit("/practice")
    :reload | :address_again => {}
  }

  match way {
    :link_and_back | :tab_and_back | :another_page_and_back => desk.back()
    :link_and_link => desk.click("Texel ewes")
    :back_and_forward => desk.forward()
    :by_the_home_screen | :address_again => desk.visit(address)
    :reload => desk.reload()
  }

  expect desk.address() == address
}

// Whether the page puts text back or quotes it depends on whether a button has been pressed too.
type Start = typing | moving_and_typing | correcting

fn expect_nothing_left(way: Way, start: Start) {
  show = new_show()
  (jude, pen) = (show.appointed_judge(), show.opened_pen())
  if start is :correcting { pen.seal(jude) }
  desk = jude.open_tab("/contests/{show.id}")
  desk.click("Texel ewes")
  untouched = desk.screen()

  if start is :correcting { desk.click("Correct it") }
  if start is not :typing { desk.click("Move 2 up") }
  for number in 1..=3 { desk.type(cut_field(number), "4") }
  desk.type(reasons_field, sentence)
  leave_and_return(desk, way)
  expect desk.screen() == untouched
}

test "however the judge leaves and returns, the pen is as they first found it"
    with scenarios, test_tabs {
  (way, start) = (each(Way.all), each(Start.all))
  play(() => expect_nothing_left(way, start))
}
