// Saving an order while an animal has been picked up and not yet put down.
import test_tabs { BrowserTab, css, open_tab }
import server/scenarios
import ../share/scoring { placed }
import ./cards { give_card, saved_card }
import ./closing { close_pen }
import ./entering { new_show }
import ./main { play }
import ./pens { opened_pen }
import ./results
import ./setup { appointed_judge }

const main_button = "button.primary"

// A row that's being moved is drawn out of the document's order, so this goes by the layout.
fn order_drawn(tab: BrowserTab) -> Text {
  tags = tab.texts(css(".ranked .tag"))
  boxes = tab.bounding_boxes(css(".ranked .tag"))
  List
    .filled_by(tags.size, i => (boxes.count(other => other.y < boxes[i].y), tags[i]))
    .sorted()
    .map(it => it.1)
    .join("-")
}

fn hold_3_at_the_top(tab: BrowserTab) {
  tab.click("Move Animal 3")
  for _ in 0..2 { tab.press("up") }
  expect order_drawn(tab) == "3-1-2-4"
}

fn type_cuts(tab: BrowserTab) {
  for (pair, cut) in [("1 over 2", "2"), ("2 over 3", "6"), ("3 over 4", "3")] {
    tab.type(pair, cut)
  }
}

test "Seal saves the order in the list, though animal 3 hasn't been put down"
    with scenarios, test_tabs {
  play(() => {
    show = new_show()
    (jude, pen_id) = (appointed_judge(show), opened_pen(show))
    for (name, order) in [("ann", 3124), ("bo", 1234)] {
      give_card(show, show.contestant(name), pen_id, order)
    }

    desk = jude.open_tab("/contests/{show.id}/pens/{pen_id}")
    type_cuts(desk)
    hold_3_at_the_top(desk)
    desk.click(css(main_button))
    close_pen(show, pen_id)
    cards = jude.send(Server.results.of_pen(show.id, pen_id))?.cards else []
    expect cards.map(it => "{it.name} {it.score}") == ["ann 50", "bo 40"]
  })
}

test "Hand in saves the order in the list, which Escape puts back" with scenarios, test_tabs {
  escapes = each(false, true)
  play(() => {
    show = new_show()
    (ann, pen_id) = (show.contestant("ann"), opened_pen(show))
    tab = ann.open_tab("/contests/{show.id}/pens/{pen_id}")
    hold_3_at_the_top(tab)
    if escapes {
      tab.press("escape")
      expect order_drawn(tab) == "1-2-3-4"
    }

    tab.click(css(main_button))
    expect saved_card(show, ann, pen_id) == placed(if escapes { 1234 } else { 3124 })
  })
}

test "the practice pen scores the order in the list" with scenarios, test_tabs {
  play(() => {
    tab = open_tab("/practice")
    hold_3_at_the_top(tab)
    tab.click(css(main_button))
    expect order_drawn(tab) == "3-1-2-4" and tab.is_visible("50 − 3 = 47")
  })
}
