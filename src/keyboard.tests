// Putting the animals in order with the arrow buttons and a keyboard.
import test_tabs { BrowserTab, css }
import server/scenarios
import ./entering { new_show }
import ./main { play }
import ./pens { opened_pen }

fn fresh_card() -> BrowserTab {
  show = new_show()
  show.contestant("ann").open_tab("/contests/{show.id}/pens/{opened_pen(show)}")
}

fn order_shown(tab: BrowserTab) -> Text { tab.texts(css(".ranked .tag")).join("-") }

// The animal whose control has the focus, or "" if there's none.
fn focused_animal(tab: BrowserTab) -> Text {
  tab.texts(css(".ranker li:has(button:focus) .tag")).join("")
}

test "an animal that's moved to the bottom keeps the focus, and stays there"
    with scenarios, test_tabs {
  play(() => {
    tab = fresh_card()
    tab.press_in("Move 3 down", "enter")
    expect order_shown(tab) == "1-2-4-3" and focused_animal(tab) == "3"
    tab.press("enter")
    expect order_shown(tab) == "1-2-4-3" and focused_animal(tab) == "3"
    expect tab.is_visible("Hand in 1-2-4-3")
  })
}

test "an animal that's moved to the top keeps the focus, and stays there"
    with scenarios, test_tabs {
  play(() => {
    tab = fresh_card()
    tab.press_in("Move 3 up", "enter")
    for _ in 0..2 { tab.press("enter") }
    expect order_shown(tab) == "3-1-2-4" and focused_animal(tab) == "3"
  })
}
