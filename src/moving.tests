// Saving an order while an animal has been picked up and not yet put down.
import test_tabs { BrowserTab, css, open_tab }
import server/scenarios
import ../share/placing { Animal }
import ../share/scoring { placed }
import ./helpers { Desk, new_show, open_desk, ring_with_a_card }
import ./main { play }
import ./results

const main_button = "button.primary"

// A row that's being moved is drawn out of the document's order, so this goes by the layout.
fn order_drawn(tab: BrowserTab) -> Text {
  tags = tab.texts(css(".ranked .tag"))
  boxes = tab.bounding_boxes(css(".ranked .tag"))
  List
    .filled_by(tags.size, i => (boxes.count(other => other.y < boxes[i].y), tags[i]))
    .sorted()
    .map(it => it.1)
    .join("-")
}

fn hold_3_at_the_top(tab: BrowserTab) {
  tab.click("Move Animal 3")
  for _ in 0..2 { tab.press("up") }
  expect order_drawn(tab) == "3-1-2-4"
}

fn type_cuts(tab: BrowserTab) {
  for (pair, cut) in [("1 over 2", "2"), ("2 over 3", "6"), ("3 over 4", "3")] {
    tab.type(pair, cut)
  }
}

test "Seal saves the order in the list, though animal 3 hasn't been put down"
    with scenarios, test_tabs {
  play(() => {
    show = new_show()
    (jude, pen) = (show.appointed_judge(), show.opened_pen())
    for (name, order) in [("ann", 3124), ("bo", 1234)] { pen.hand_in(show.contestant(name), order) }

    desk = jude.open_tab(pen.address())
    type_cuts(desk)
    hold_3_at_the_top(desk)
    desk.click(css(main_button))
    pen.close()
    cards = jude.send(Server.results.of_pen(show.id, pen.id))?.cards else []
    expect cards.map(it => "{it.name} {it.score}") == ["ann 50", "bo 40"]
  })
}

test "Hand in saves the order in the list, which Escape puts back" with scenarios, test_tabs {
  escapes = each(false, true)
  play(() => {
    show = new_show()
    (ann, pen) = (show.contestant("ann"), show.opened_pen())
    tab = ann.open_tab(pen.address())
    hold_3_at_the_top(tab)
    if escapes {
      tab.press("escape")
      expect order_drawn(tab) == "1-2-3-4"
    }

    tab.click(css(main_button))
    expect pen.saved_card(ann) == placed(if escapes { 1234 } else { 3124 })
  })
}

test "a move that's unfinished at Cancel is gone from the next change of card"
    with scenarios, test_tabs {
  play(() => {
    (ring, ann) = ring_with_a_card()
    tab = ann.open_tab(ring.pen.address())
    for button in ["Change my card", "Move Animal 4"] { tab.click(button) }
    tab.press("up")
    expect order_drawn(tab) == "3-1-4-2"
    for button in ["Cancel", "Change my card"] { tab.click(button) }
    expect order_drawn(tab) == "3-1-2-4" and tab.is_visible("Hand in 3-1-2-4")
  })
}

test "the practice pen scores the order in the list" with scenarios, test_tabs {
  play(() => {
    tab = open_tab("/practice")
    hold_3_at_the_top(tab)
    tab.click(css(main_button))
    expect order_drawn(tab) == "3-1-2-4" and tab.is_visible("50 − 3 = 47")
  })
}

type Key = up | down | enter | escape | tab

type Gesture =
  | pick_up(Animal)
  | key(Key)
  | arrow_up(Animal)
  | click_elsewhere
  | drag_and_hold(Animal, over: Animal)

type Gestures = List<Gesture> where it.size <= 4

// A screen reader or voice control can click a button with no pointer, and leave the focus alone.
type Press = mouse | finger | keyboard | assistant

fn tag(animal: Animal) -> Text { css(".ranked .tag", text: "{animal}") }

// Presses the main button, and returns the order that was drawn just before.
fn press_after(tab: BrowserTab, gestures: [Gesture], press: Press) -> Text {
  var is_dragging = false
  for gesture in gestures {
    if is_dragging and gesture is not :key(_) {
      tab.pointer_up()
      is_dragging = false
    }

    match gesture {
      :pick_up(animal) => tab.click("Move Animal {animal}")
      :key(key) => if tab.count(css(".ranker :focus")) > 0 { tab.press(key.name) }
      :arrow_up(animal) => if tab.is_enabled("Move {animal} up") { tab.click("Move {animal} up") }
      :click_elsewhere => tab.click(css("h1"))
      :drag_and_hold(animal, over) => {
        target = tab.bounding_box(tag(over))
        list = tab.bounding_box(css(".ranker"))
        tab.hover(tag(animal))
        tab.pointer_down()
        tab.point_at(css(".ranker"), target.x - list.x + 20.0, target.y - list.y + 20.0)
        is_dragging = true
      }
    }
  }

  drags_on = is_dragging and press is :keyboard | :assistant
  if is_dragging and not drags_on { tab.pointer_up() }
  if press is :keyboard { tab.focus(css(main_button)) }
  drawn = order_drawn(tab)
  match press {
    :mouse => tab.click(css(main_button))
    :finger => tab.tap(css(main_button))
    :keyboard => tab.press("enter")
    :assistant => {
      tab.fire_event(css(main_button), "click")  // This has no default action.
      if tab.count(css("form")) == 1 { tab.fire_event(css("form"), "submit") }
    }
  }

  if drags_on { tab.pointer_up() }
  drawn
}

test "whatever has been done to the list, the button takes the order that's drawn" (
  desk: Desk,
  before: Gestures,
  held: Animal,
  after: Gestures,
  press: Press,
) with scenarios, test_tabs {
  set_time_limit(2m)
  play(() => {
    tab = open_desk(desk)
    tab.set_reduced_motion(true)
    if desk is :official_order { type_cuts(tab) }

    // With this in the middle, even a few gestures leave a move unfinished.
    middle: [Gesture] = [:pick_up(held), :key(if held <= 2 { :down } else { :up })]
    drawn = press_after(tab, before + middle + after, press)
    if desk is :official_order { tab.click("Show my order") }
    taken = if desk is :official_order { ".cuts .animal" } else { ".tags .tag" }
    expect tab.texts(css(taken)).join("-") == drawn
  })
}
