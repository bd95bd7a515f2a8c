import test_tabs { css, open_tab }
import server/scenarios
import ./main { play }

test "a visitor scores a practice card, and then tries another" with scenarios, test_tabs {
  play(() => {
    tab = open_tab("/")
    tab.click("Try a practice pen")
    expect tab.count(css(".cuts")) == 0
    tab.click("Score 1-2-3-4")
    expect tab.is_visible("50 − 2 − 11 − 3 = 34")
    for button in ["Move 3 up", "Move 2 down"] { tab.click(button) }
    expect tab.is_visible("50 − 2 = 48")
  })
}

test "an animal can be dragged to a new position" with scenarios, test_tabs {
  play(() => {
    tab = open_tab("/practice")
    tab.drag(css(".ranked .tag", text: "3"), css(".ranked .tag", text: "1"))
    expect tab.texts(css(".ranked .tag")) == ["3", "1", "2", "4"]
    expect tab.is_visible("Score 3-1-2-4")
  })
}
