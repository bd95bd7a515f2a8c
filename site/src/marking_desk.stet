// Where the judge marks each contestant's spoken reasons.
import calls
import editing { Draft }
import fields
import extra/data_table
import ../../share/alphabetical { single_spaced }
import ../../share/scoring { Mark }
import ../../src/marking { Speaker }
import ./secrets { SecretInput }
import ./unsaved_marks { MarkField }

// The marks start out covered, since whoever is speaking stands beside the judge.
pub view MarkingDesk(contest_id: Str, pen_id: Str) {
  // Only the judge may ask, so the screen can't await this.
  live speakers = Server.marking.speakers(contest_id, pen_id)
  var shows_marks = false

  <div class="stack desk">
    <hgroup>
      <h3>"Marks for reasons"</h3>
      <p>"Give each from 0 to 50. Nobody else sees them until the pen closes."</p>
    </hgroup>
    if @speakers is some(listed) {
      <div class="row">
        <button on.click={@shows_marks = not @shows_marks}>
          if @shows_marks { "Cover them" } else { "Show my marks" }
        </button>
      </div>
      <SpeakersTable
        contest_id={contest_id}
        pen_id={pen_id}
        speakers={listed}
        shows_marks={@shows_marks}
      />
    }
  </div>
}

data Row { number: Int, name: Text, id: Text }
Row is fields.Fields

view SpeakersTable(contest_id: Str, pen_id: Str, speakers: List<Speaker>, shows_marks: Bool) {
  live by_id = Map.of(speakers, it => (it.id, it))
  live not_saved = speakers.filter(it => is_unsaved(it))
  live rows = speakers.map(it => Row { number: it.number, name: single_spaced(it.name), id: it.id })
  live columns = [
    data_table.column("number", "No.", width: 48),
    data_table.column("name", "Name", cell_class: "wrap"),
    data_table.column("mark", "Mark", has_data: false),
  ]
  live table = data_table.table(@rows, row => row.id, @columns, default_sort: "number")

  fn is_unsaved(speaker: Speaker) -> Bool {
    unsaved_marks.has(MarkField { pen_id, speaker_id: speaker.id })
  }

  <data_table.Search table={@table} label="Find a number or a name"/>
  <data_table.Table
    table={@table}
    label="Speakers"
    cards={false}
    empty="Nobody has a card in."
    class="scores speakers"
  >
    view cell(row, field) {
      speaker = @by_id.get(row.id) else return
      match field {
        "number" => <strong>"{speaker.number}"</strong>
        "name" => <WhoCell
          speaker={speaker}
          shows_mark={shows_marks}
          is_unsaved={is_unsaved(speaker)}
        />
        else => <MarkForm
          key={speaker.id}
          contest_id={contest_id}
          pen_id={pen_id}
          speaker={speaker}
        />
      }
    }
  </data_table.Table>
  if not @not_saved.is_empty() {
    <p class="warning not-saved">
      "Not saved: {@not_saved.map(it => "{it.number}. {it.name}").join(", ")}"
    </p>
  }
  if @table.page_count > 1 { <data_table.Footer table={@table}/> }
}

// The mark that's shown is always the server's, and never what's being typed.
view WhoCell(speaker: Speaker, shows_mark: Bool, is_unsaved: Bool) {
  <div class="who">
    <span>{speaker.name}</span>
    <small class="muted">
      {speaker.age_group.label} if not speaker.club.is_empty() { " · {speaker.club}" }
    </small>
    match speaker.marking {
      :not_heard => <small class="marking warning">"Not marked yet"</small>
      :by_another_judge => <small class="marking">"Marked by another judge"</small>
      :given(mark) if shows_mark => <strong class="marking success">"Marked {mark}"</strong>
      :given(_) => <small class="marking success">"Marked"</small>
    }
    if is_unsaved and speaker.marking is not :not_heard {
      <small class="warning">"Change not saved"</small>
    }
  </div>
}

view MarkForm(contest_id: Str, pen_id: Str, speaker: Speaker) {
  var draft = Draft<Mark>.blank()
  live field = MarkField { pen_id, speaker_id: speaker.id }
  live decision = calls.deciding_on(speaker.marking)
  live verb = if speaker.marking is :not_heard { "Save" } else { "Change" }
  live whose = "number {speaker.number}, {speaker.name}"

  <form
    class="mark-form"
    edits={edit @draft}
    key={speaker.id}
    on.submit={
      sent = unsaved_marks.latest_keystroke(@field)
      await Server.marking.give(contest_id, pen_id, speaker.id, @decision.seen, form)
      unsaved_marks.note_save(@field, sent)
      form.reset()
    }
  >
    <SecretInput
      value={edit @draft}
      aria-label="Mark for {@whose}"
      inputmode="numeric"
      required
      on.keydown={unsaved_marks.note_key(@field, event.key)}
      on.input={unsaved_marks.note_input(@field, @draft.text())}
    />
    <button aria-label="{@verb} the mark for {@whose}">{@verb}</button>
  </form>
}
