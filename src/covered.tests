// Speakers stand beside the judge, so the judge's screen has to keep what they've typed to itself.
import test_tabs { BrowserTab, css }
import server/scenarios { becomes_true, wait }
import ./hearing { Hearing, new_hearing }
import ./judge_form { cut_field, reasons_field, sentence }
import ./main { play }

const anns_field = "Mark for number 1, Ann"
const search_field = "Find a number or a name"
const correction_lost = "Your correction wasn't saved, and the sealed order stands."

// All that's on the screen, after the line for its address, whose ids have digits too.
fn shown(desk: BrowserTab) -> Text { desk.screen().lines()[1..].join("\n") }

fn search(desk: BrowserTab, name: Str) {
  desk.type(search_field, name)
  wait(1s)
}

fn Hearing.desk_with_ann_and_bo(self) -> BrowserTab {
  _ = (@kid("Ann", 3124), @kid("Bo", 1234))
  @start()
  @jude.open_tab(@address)
}

fn Hearing.desk_with_a_correction(self) -> BrowserTab {
  desk = @jude.open_tab(@address)
  desk.click("Correct it")
  desk.type(cut_field(1), "4")
  desk.type(reasons_field, sentence)
  desk
}

test "a correction that reasons cut short is reported, and isn't quoted" with scenarios, test_tabs {
  play(() => {
    hearing = new_hearing()
    desk = hearing.desk_with_a_correction()
    hearing.start()
    expect becomes_true(2s, () => desk.is_visible("Marks for reasons"))
    expect not shown(desk).contains("4") and not shown(desk).contains(sentence)
    expect desk.is_visible(correction_lost)

    desk.click("Show my order")
    expect desk.texts(css(".cuts .animal")) == ["3", "1", "4", "2"]
    expect desk.texts(css(".cuts .cut")) == ["2", "6", "3"]
  })
}

test "a mark that's typed and then searched away from isn't quoted" with scenarios, test_tabs {
  play(() => {
    desk = new_hearing().desk_with_ann_and_bo()
    desk.type(anns_field, "41")
    search(desk, "Bo")
    expect not shown(desk).contains("41")

    search(desk, "Ann")
    expect desk.texts(css(".marking")) == ["Not marked yet"]
    desk.type(anns_field, "41")
    desk.click("Save the mark for number 1, Ann")
    expect desk.texts(css(".marking")) == ["Marked"] and not shown(desk).contains("41")
    desk.click("Show my marks")
    expect desk.texts(css(".marking")) == ["Marked 41"]
  })
}

test "a mark that can't be sent isn't quoted, and doesn't look saved" with scenarios, test_tabs {
  play(() => {
    desk = new_hearing().desk_with_ann_and_bo()
    desk.type(anns_field, "41")
    desk.set_network(:offline)
    desk.click("Save the mark for number 1, Ann")
    search(desk, "Bo")
    expect not becomes_true(45s, () => shown(desk).contains("41"))
    expect shown(desk).contains("The server can't be reached.")

    desk.set_network(:ok)
    search(desk, "Ann")
    expect desk.texts(css(".marking")) == ["Not marked yet"]
  })
}
