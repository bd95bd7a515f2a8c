// What keeps the judge's cuts, reasons and marks from turning up again, on a phone that others see.
import page { Window }

// Stet puts a field's unsaved text back after Back or a link, or quotes it in a notice, even with
// `data-never-store`. It leaves alone only passwords and one-time codes (`stet doc WEB.typing`).
const never_kept = "one-time-code"

// Every field that takes a secret is one of these two. Neither can be given a name or an id, since
// the browser might then offer what was typed in it as a suggestion.
pub view SecretInput(...input) {
  <input autocomplete={never_kept} data-never-store="" name={none} id={none} .../>
}

pub view SecretTextarea(...textarea) {
  <textarea autocomplete={never_kept} data-never-store="" name={none} id={none} ...></textarea>
}

// A browser may keep the whole page when it's left for another, and show it again after Back. So
// the views inside this start afresh as it's left, with their fields empty and their secrets
// covered.
pub view ForgetOnLeaving(children: view()) {
  var visit = 0

  task count_visits {
    loop {
      await Window.wait_for(["pagehide"])
      @visit += 1
    }
  }

  <Visit key={@visit}>children()</Visit>
}

view Visit(children: view()) { children() }
