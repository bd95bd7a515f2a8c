// The forms that set up a contest.
import editing { Draft }
import icons { Icon }
import locale
import widgets/dialog
import ../../src/contests { Details }
import ./layout { Field, FormButtons }

pub view NewContestDialog(on.close) {
  var draft = Draft<Details>.blank()

  <dialog.Dialog aria-label="New contest" on.close={on.close()}>
    <form
      edits={edit @draft}
      key={1}
      on.submit={
        _ = await Server.contests.create(form)
        on.close()
      }
    >
      <h2>"New contest"</h2>
      <ContestFields details={edit @draft}/>
      <FormButtons submit="Create contest" on.cancel={on.close()}/>
    </form>
  </dialog.Dialog>
}

view ContestFields(edit details: Draft<Details>) {
  <Field label="Title" value={edit @details.title} placeholder="Spring Stock Judging" required/>
  <Field label="Market or showground" value={edit @details.venue} required/>
  <Field label="Date" type="date" value={edit @details.date} required/>
}

pub view WhereAndWhen(details: Details) {
  <p class="facts">
    <span><Icon name={icons.map_pin}/>{details.venue}</span>
    <span><Icon name={icons.calendar}/>{locale.date(details.date)}</span>
  </p>
}
