// What fits on a small phone, whatever people have typed.
import test_tabs { BrowserTab, css }
import server/scenarios
import ./cards { give_card }
import ./closing { close_pen }
import ./entering { new_show }
import ./main { play }
import ./pens { opened_pen }
import ./sealing { seal_pen }
import ./setup { appointed_judge }

const width = 360

// A table that's too wide scrolls by itself, and leaves the page as it was.
fn fits(tab: BrowserTab) -> Bool {
  not tab.overflows_horizontally(css("html"))
    and tab.bounding_boxes(css("table")).all(box => box.x + box.width <= F64(width))
}

test "a long name doesn't push the scores off the screen" with scenarios, test_tabs {
  play(() => {
    show = new_show()
    (judge, ann, pen_id) = (appointed_judge(show), show.contestant("ann"), opened_pen(show))
    give_card(show, show.contestant("Wolfeschlegelsteinhausenbergerdorff"), pen_id, 1234)
    seal_pen(show, judge, pen_id)
    close_pen(show, pen_id)
    tab = ann.open_tab("/contests/{show.id}/standings")
    tab.resize(width, 740)
    expect tab.is_visible("Total") and fits(tab)
    tab.visit("/contests/{show.id}/pens/{pen_id}")
    expect tab.is_visible("Score") and fits(tab)
  })
}
