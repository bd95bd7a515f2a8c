// The organizer's list of who has entered.
import editing { Draft }
import fields
import extra/data_table
import widgets/dialog
import ../../share/age_group { AgeGroup }
import ../../src/contestants { Contestant }
import ./contest_layout { ContestLayout }
import ./layout { Field, FormButtons }

data Row { name: Text, age_group: Text, club: Text, email: Text, id: Text, is_withdrawn: Bool }
Row is fields.Fields

fn row_of(contestant: Contestant, email: Str) -> Row {
  Contestant { id, name, details, is_withdrawn } = contestant
  Row { name, age_group: details.age_group.label, club: details.club, email, id, is_withdrawn }
}

view ContestantsScreen(contest_id: Text) at "/contests/{contest_id}/contestants" in ContestLayout {
  live everyone = await Server.contestants.list(contest_id)
  live addresses = await Server.contestants.addresses(contest_id)
  var editing_id: Text? = none

  // The address of someone who has only just entered may be a moment behind their row.
  fn email_of(id: Str) -> Text { @addresses.get(id)?.email else "" }

  live rows = @everyone.map(it => row_of(it, email_of(it.id)))
  live columns = [
    data_table.column("name", "Name"),
    data_table.column("age_group", "Age group", filter: true),
    data_table.column("club", "Club", filter: true),
    data_table.column("email", "Email", cell_class: "wrap"),
    data_table.actions_column("Actions", width: 210),
  ]
  live table = data_table.table(@rows, row => row.id, @columns, default_sort: "name")

  <data_table.DataTable
    table={@table}
    label="Contestants"
    empty="Nobody has entered yet. Give them the entry code."
  >
    view cell(row, field) {
      match field {
        "name" => {
          {row.name}
          if row.is_withdrawn { " " <span class="badge warning">"Withdrawn"</span> }
        }
        "email" => <span class="email" id="email-{row.id}">{row.email}</span>
        "actions" => <RowButtons
          contest_id={contest_id}
          row={row}
          on.correct={@editing_id = row.id}
        />
        else => "{@table.cell_text(row, field)}"
      }
    }
  </data_table.DataTable>
  if @everyone.first_where(it => it.id == @editing_id) is some(contestant) {
    <EntryDialog
      key={contestant.id}
      contest_id={contest_id}
      contestant={contestant}
      email={email_of(contestant.id)}
      on.close={@editing_id = none}
    />
  }
}

view RowButtons(contest_id: Str, row: Row, on.correct) {
  live verb = if row.is_withdrawn { "Reinstate" } else { "Withdraw" }

  <button
    class="small ghost"
    aria-label="Correct {row.name}"
    aria-describedby="email-{row.id}"
    on.click={on.correct()}
  >
    "Correct"
  </button>
  <button
    class="small ghost"
    aria-label="{@verb} {row.name}"
    aria-describedby="email-{row.id}"
    on.click={await Server.contestants.set_withdrawn(contest_id, row.id, not row.is_withdrawn)}
  >
    {@verb}
  </button>
}

view EntryDialog(contest_id: Str, contestant: Contestant, email: Str, on.close) {
  var draft = Draft.of(contestant.details)

  <dialog.Dialog aria-label="Correct an entry" on.close={on.close()}>
    <form
      edits={edit @draft}
      key={contestant.id}
      on.submit={
        await Server.contestants.correct(contest_id, contestant.id, form)
        on.close()
      }
    >
      <hgroup><h2>{contestant.name}</h2><p>{email}</p></hgroup>
      <label>
        "Their age group"
        <select value={edit @draft.age_group}>
          for group in AgeGroup.all { <option value={group.name}>{group.label}</option> }
        </select>
      </label>
      <Field label="Their club" value={edit @draft.club}/>
      <FormButtons submit="Save" on.cancel={on.close()}/>
    </form>
  </dialog.Dialog>
}
