// What the judge finds after leaving a form that they haven't sealed.
import test_tabs { BrowserTab, css }
import server/scenarios
import ./entering { new_show }
import ./main { play }
import ./pens { opened_pen }
import ./setup { appointed_judge }

pub const reasons_field = "Your reasons, shown when the pen closes (optional)"
pub const sentence = "3 wins easily over 1."

pub fn cut_field(number: Int) -> Text { css(".cut-fields > :nth-child({number}) input") }

fn expect_a_fresh_form(desk: BrowserTab) {
  expect desk.texts(css(".ranked .tag")) == ["1", "2", "3", "4"] and desk.is_visible("Seal 1-2-3-4")
  expect [1, 2, 3].all(number => desk.value(cut_field(number)) == "")
  expect desk.value(reasons_field) == "" and desk.texts(css("#notices")).join("") == ""
}

test "a half-filled form starts afresh after All pens" with scenarios, test_tabs {
  (drags, goes_back) = (each(true, false), each(true, false))
  play(() => {
    show = new_show()
    desk = appointed_judge(show).open_tab("/contests/{show.id}/pens/{opened_pen(show)}")
    if not drags {
      for _ in 0..2 { desk.click("Move 3 up") }
    }

    for index, cut in ["2", "6", "3"] { desk.type(cut_field(index + 1), cut) }
    if drags {
      desk.drag(css(".ranked .tag", text: "3"), css(".ranked .tag", text: "1"))
    }

    desk.type(reasons_field, sentence)
    expect desk.is_visible("Seal 3-1-2-4")

    desk.click("All pens")
    if goes_back { desk.back() } else { desk.click("Texel ewes") }
    expect_a_fresh_form(desk)
  })
}
