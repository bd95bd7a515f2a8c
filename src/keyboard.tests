// Putting the animals in order with the arrow buttons and a keyboard.
import test_tabs { BrowserTab, css }
import server/scenarios
import ./helpers { Desk, open_desk }
import ./main { play }

fn order_shown(tab: BrowserTab) -> Text { tab.texts(css(".ranked .tag")).join("-") }

// The animal whose control has the focus, or "" if there's none.
fn focused_animal(tab: BrowserTab) -> Text {
  tab.texts(css(".ranker li:has(button:focus) .tag")).join("")
}

test "an animal that's moved to the bottom keeps the focus, and stays there"
    with scenarios, test_tabs {
  play(() => {
    tab = open_desk(:card)
    tab.press_in("Move 3 down", "enter")
    expect order_shown(tab) == "1-2-4-3" and focused_animal(tab) == "3"
    tab.press("enter")
    expect order_shown(tab) == "1-2-4-3" and focused_animal(tab) == "3"
    expect tab.is_visible("Hand in 1-2-4-3")
  })
}

test "an animal that's moved to the top keeps the focus, and stays there"
    with scenarios, test_tabs {
  play(() => {
    tab = open_desk(:card)
    tab.press_in("Move 3 up", "enter")
    for _ in 0..2 { tab.press("enter") }
    expect order_shown(tab) == "3-1-2-4" and focused_animal(tab) == "3"
  })
}

// Four presses take an animal to the end from anywhere, and then at least one past it.
test "on every screen, each press moves the same animal the same way, until it can go no further"
    with scenarios, test_tabs {
  set_time_limit(2m)
  (desk, key) = (each(Desk.all), each("enter", "space"))
  play(() => {
    tab = open_desk(desk)
    var order: List<Text> = ["1", "2", "3", "4"]
    for animal in ["3", "1", "4", "2"] {
      for (direction, step) in [("down", 1), ("up", -1), ("down", 1)] {
        tab.focus("Move {animal} {direction}")
        for _ in 0..4 {
          tab.press(key)
          from = order.find(animal) else panic("it's in the pen")
          if 0 <= from + step < 4 { order.swap(from, from + step) }
          expect order_shown(tab) == order.join("-") and focused_animal(tab) == animal
        }

        expect tab.is_disabled("Move {animal} {direction}")
      }
    }
  })
}
