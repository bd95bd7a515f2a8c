// The forms that set up a contest.
import editing { Draft }
import icons { Icon }
import locale
import router
import widgets/dialog
import ../../src/contests { Details, Summary }
import ./layout { Field, FormButtons }

pub view NewContestDialog(on.close) {
  var draft = Draft<Details>.blank()

  <dialog.Dialog aria-label="New contest" on.close={on.close()}>
    <form
      edits={edit @draft}
      key={1}
      on.submit={
        id = await Server.contests.create(form)
        router.push("/contests/{id}")
      }
    >
      <h2>"New contest"</h2>
      <ContestFields details={edit @draft}/>
      <FormButtons submit="Create contest" on.cancel={on.close()}/>
    </form>
  </dialog.Dialog>
}

pub view ContestFields(edit details: Draft<Details>) {
  <Field label="Title" value={edit @details.title} placeholder="Spring Stock Judging" required/>
  <Field label="Market or showground" value={edit @details.venue} required/>
  <Field label="Date" type="date" value={edit @details.date} required/>
}

pub view WhereAndWhen(contest: Summary) {
  <p class="facts">
    <span><Icon name={icons.map_pin}/>{contest.details.venue}</span>
    <span><Icon name={icons.calendar}/>{locale.date(contest.details.date)}</span>
    <span>
      <Icon name={icons.users}/>{contest.contestant_count.with_noun("contestant", "contestants")}
    </span>
    if contest.judge is some(name) { <span><Icon name={icons.stamp}/>"Judged by {name}"</span> }
  </p>
}

pub view DisabledJudge(name: Str, work: Str = "seal an order") {
  <span class="warning">
    "{name}'s account is disabled, so they can't {work}. Enable it, or appoint another judge."
  </span>
}
