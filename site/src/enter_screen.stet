// Entering a contest: first its code, and then an age group and a club.
import locale
import router
import text_search
import widgets/combobox
import ../../share/age_group { AgeGroup }
import ../../src/entering
import ./layout { Field, Shell }

pub view CodeForm() {
  // The code is looked up here, so that a slip is shown beside what was typed.
  action find_contest(code: Text) {
    skip if running

    _ = await Server.entering.look_up(code)
    router.push("/enter?code={code}")
  }

  <form class="card code-form" on.submit={find_contest(form)}>
    <h2>"Enter a contest"</h2>
    <Field
      label="Entry code"
      name="code"
      placeholder="ABCD-2345"
      autocomplete="off"
      autocapitalize="characters"
      spellcheck="false"
      required
    />
    <button class="primary">"Find my contest"</button>
  </form>
}

view EnterScreen(code: Text = "") at "/enter" in Shell {
  live invitation = await Server.entering.look_up(code)
  live details = @invitation.details

  <title>"Enter {@details.title}"</title>
  <hgroup>
    <h1>{@details.title}</h1>
    <p>"{@details.venue}, {locale.date(@details.date)}"</p>
  </hgroup>
  if @invitation.has_entered {
    <p>"You've entered this contest."</p>
    <p><a class="button primary" href="/contests/{@invitation.contest_id}">"Go to the pens"</a></p>
  } else {
    <EntryForm code={code} clubs={@invitation.clubs}/>
  }
}

view EntryForm(code: Str, clubs: List<Text>) {
  var club = ""

  // allow(unchecked-edit): This adds an entry, and the clubs are only suggestions.
  <form
    class="card short-form"
    on.submit={
      id = await Server.entering.enter(code, form)
      router.push("/contests/{id}")
    }
  >
    <fieldset>
      <legend>"Your age group"</legend>
      for group in AgeGroup.all {
        <label>
          <input type="radio" name="age_group" value={group.name} required/>
          "{group.label} ({group.ages})"
        </label>
      }
    </fieldset>
    <div class="labeled">
      <label for="club">"Your club or school, if you have one"</label>
      <combobox.Combobox
        id="club"
        name="club"
        text={@club}
        options={clubs.filter(it => text_search.contains(it, @club))}
        on.input={@club = value}
        on.pick={@club = value}
      >
        view row(name) { {name} }
      </combobox.Combobox>
    </div>
    <p class="muted">
      "The others in this contest will see your name, age group and club, and each of your cards once its pen has closed."
    </p>
    <button class="primary">"Enter the contest"</button>
  </form>
}
