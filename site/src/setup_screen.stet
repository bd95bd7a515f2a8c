// Where an organizer appoints the judge, and changes a contest's details or its entry code.
import calls
import editing { Draft }
import router
import text_search
import widgets/combobox
import widgets/dialog
import widgets/toasts
import ../../src/contests { Summary }
import ../../src/pens
import ../../src/people
import ../../src/setup
import ./contest_forms { ContestFields, DisabledJudge }
import ./contest_layout { ContestLayout }

view SetupScreen(contest_id: Text) at "/contests/{contest_id}/setup" in ContestLayout {
  live contest = await Server.contests.one(contest_id)
  live everyone = await Server.people.list()
  live disabled_judge = await Server.setup.disabled_judge(contest_id)
  live listed = await Server.pens.list(contest_id)

  <div class="columns setup">
    <div class="stack">
      <DetailsForm key={@contest.id} contest={@contest}/>
      if @listed.is_empty() { <DeleteCard contest={@contest}/> }
    </div>
    <div class="stack">
      <JudgeForm
        key={@contest.id}
        contest={@contest}
        everyone={@everyone}
        disabled_judge={@disabled_judge}
      />
      <CodeCard contest={@contest}/>
    </div>
  </div>
}

view DetailsForm(contest: Summary) {
  var draft = Draft.of(contest.details)

  <form
    class="card"
    edits={edit @draft}
    key={contest.id}
    on.submit={
      await Server.setup.update(contest.id, form)
      toasts.show("The details have been saved.", kind: :success)
    }
  >
    <h2>"Details"</h2>
    <ContestFields details={edit @draft}/>
    <footer><button>"Save details"</button></footer>
  </form>
}

view JudgeForm(contest: Summary, everyone: List<people.Person>, disabled_judge: Text?) {
  var search = ""
  live options = everyone
    .filter(person => not person.is_disabled)
    .map(person => combobox.Option { value: person.id, label: "{person.name} ({person.email})" })
    .filter(option => text_search.contains(option.label, @search))

  // allow(unchecked-edit): The field starts blank, so it only sends a person who was just picked.
  <form
    class="card"
    on.submit={
      await Server.setup.appoint_judge(contest.id, form)
      form.reset()
    }
  >
    <h2>"Official judge"</h2>
    <p>
      if disabled_judge is some(name) {
        <DisabledJudge name={name}/>
      } else if contest.judge is some(name) {
        "{name} is judging this contest."
      } else {
        "Nobody has been appointed. No pen can close until a judge has sealed its order."
      }
    </p>
    <div class="labeled">
      <label for="judge">"Choose a judge"</label>
      <combobox.SearchableSelect
        id="judge"
        name="judge_id"
        placeholder="Type a name or an email address"
        options={@options}
        on.search={@search = value}
        required
      />
    </div>
    <p class="muted">
      "If they have no account yet, " <a href="/people">"invite them"</a> " first."
    </p>
    <footer><button class.primary={contest.judge is none}>"Appoint"</button></footer>
  </form>
}

view CodeCard(contest: Summary) {
  <div class="card stack">
    <h2>"Entry code"</h2>
    <p>"Anyone who has the code can enter. Replace it if it has reached the wrong people."</p>
    <div class="row">
      <button
        on.click={
          detail = "The old one will stop working. Those who have entered stay in."
          if await dialog.confirm("Replace the entry code?", detail: detail, accept: "Replace it") {
            await Server.setup.replace_code(contest.id)
          }
        }
      >
        "Replace the code"
      </button>
    </div>
  </div>
}

view DeleteCard(contest: Summary) {
  live decision = calls.deciding_on(contest)

  <div class="card stack">
    <h2>"Made by mistake?"</h2>
    <p>"A contest can be deleted while it has no pens."</p>
    <div class="row">
      <button
        on.click={
          detail = "Its {contest.contestant_count.with_noun("entry", "entries")} will go too."
          if await dialog.confirm(
            "Delete {contest.details.title}?",
            detail: detail,
            accept: "Delete it",
            is_destructive: true,
          ) {
            await Server.setup.delete(@decision.seen)
            router.replace("/")
          }
        }
      >
        "Delete the contest"
      </button>
    </div>
  </div>
}
