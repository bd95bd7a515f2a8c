// The dialogs in which an organizer adds and edits a pen.
import editing { Draft }
import widgets/dialog
import ../../share/species { Species }
import ../../src/pens { Details, Heading, NumberedDetails }
import ./layout { Field, FormButtons }

pub view NewPenDialog(contest_id: Str, on.close) {
  var draft = Draft<Details>.blank()

  <dialog.Dialog aria-label="Add a pen" on.close={on.close()}>
    <form
      edits={edit @draft}
      key={contest_id}
      on.submit={
        _ = await Server.pens.add(contest_id, form)
        on.close()
      }
    >
      <h2>"Add a pen"</h2>
      <PenFields details={edit @draft}/>
      <FormButtons submit="Add pen" on.cancel={on.close()}/>
    </form>
  </dialog.Dialog>
}

pub view EditPenDialog(contest_id: Str, pen: Heading, on.close) {
  var draft = Draft.of(NumberedDetails { number: pen.number, details: pen.details })
  live listed = Server.pens.list(contest_id)

  // The other pen that has the number that's typed, if there is one.
  live holder = (@listed else [])
    .map(it => it.heading)
    .first_where(other => other.id != pen.id and other.number == @draft.number.value())

  <dialog.Dialog aria-label="Edit the pen" on.close={on.close()}>
    <form
      edits={edit @draft}
      key={pen.id}
      on.submit={
        await Server.pens.update(contest_id, pen.id, @holder?.id, form)
        on.close()
      }
    >
      <h2>"Edit pen {pen.number}"</h2>
      <div>
        <Field
          label="Pen number"
          inputmode="numeric"
          aria-describedby="swap-hint"
          value={edit @draft.number}
          required
        />
        <p id="swap-hint" class="swap-hint warning" role="status">
          if @holder is some(other) {
            if other.status is :closed {
              "{other.details.title} has closed, so it stays pen {other.number}."
            } else {
              "{other.details.title} will become pen {pen.number}."
            }
          }
        </p>
      </div>
      <PenFields details={edit @draft.details} is_hearing={pen.status is :hearing}/>
      <FormButtons submit="Save" on.cancel={on.close()}/>
    </form>
  </dialog.Dialog>
}

view PenFields(edit details: Draft<Details>, is_hearing: Bool = false) {
  // If the box was cleared just before reasons started, it has to be possible to tick it again.
  live is_locked = is_hearing and @details.has_spoken_reasons.value() == true

  <Field
    label="What's in the pen"
    value={edit @details.title}
    placeholder="Texel shearling ewes"
    required
  />
  <div>
    <label>
      "Kind of stock"
      <select value={edit @details.species} required>
        <option value="">"Choose…"</option>
        for species in Species.all { <option value={species.name}>{species.label}</option> }
      </select>
    </label>
  </div>
  <div>
    <label>
      "What to look for (optional)"
      <textarea value={edit @details.advice} placeholder="Judge them as breeding ewes."></textarea>
    </label>
  </div>
  <div>
    <label>
      <input
        type="checkbox"
        aria-describedby="spoken-hint"
        checked={edit @details.has_spoken_reasons}
        disabled={@is_locked}
      />
      "Spoken reasons"
    </label>
    <small id="spoken-hint" class="muted">
      "Contestants also explain their placing aloud to the judge, for marks."
    </small>
  </div>
}
