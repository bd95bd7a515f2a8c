// The example in README.md, step by step. If this has to change, so does that.
import test_tabs { css, open_tab }
import server/scenarios { becomes_true }
import ./helpers { cut_field, join_by_form, sign_in_by_form }
import ./main { play }

test "the README's example ends with Ann's deductions" with scenarios, test_tabs {
  play(() => {
    office = open_tab("/")
    sign_in_by_form(office, "admin", "a-password")
    office.click("New contest")
    office.type("Title", "Spring Show")
    office.type("Market or showground", "Hexham Mart")
    office.type("Date", "2027-03-06")
    office.click("Create contest")
    code = copy office.texts(css(".entry-code strong"))[0]

    office.click("Setup")
    office.type("Choose a judge", "Admin")
    office.click(css("[role=option]", text: "Admin (admin@example.com)"))
    for button in ["Appoint", "Pens", "Add a pen"] { office.click(button) }
    office.type("What's in the pen", "Texel ewes")
    office.type("Kind of stock", "sheep")
    for button in ["Add pen", "Open pen 1", "Texel ewes"] { office.click(button) }
    for button in ["Move 3 up", "Move 3 up", "Move 4 up"] { office.click(button) }
    for index, cut in ["2", "6", "3"] { office.type(cut_field(index + 1), cut) }
    office.click("Seal 3-1-4-2")

    phone = open_tab("/", browser: "private")
    join_by_form(phone, "Ann")
    phone.type("Entry code", code)
    for button in ["Find my contest", "Junior (under 14)", "Enter the contest"] {
      phone.click(button)
    }

    for button in ["Texel ewes", "Hand in 1-2-3-4"] { phone.click(button) }
    for button in ["Close pen 1", "Close it"] { office.click(button) }
    expect becomes_true(2s, () => phone.is_visible("34 / 50"))
    expect phone.texts(css(".deductions :is(span, small, strong), .sum")) == [
      "You put 1 over 3",
      "A close call: the judge had 3 ahead by a cut of 2.",
      "−2",
      "You put 2 over 3",
      "An obvious difference: the judge had 3 ahead by cuts of 2 + 6 + 3.",
      "−11",
      "You put 2 over 4",
      "A close call: the judge had 4 ahead by a cut of 3.",
      "−3",
      "50 − 2 − 11 − 3 = 34",
    ]
  })
}
