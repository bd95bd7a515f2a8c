// The standings, overall or in one age group, and then by club.
import fields
import icons { Icon }
import extra/data_table
import ../../share/age_group { AgeGroup }
import ../../share/alphabetical { single_spaced }
import ../../share/scoring { full_marks, top_mark }
import ../../src/contests
import ../../src/standings { ClubLine, Line, Standings }
import ./contest_layout { ContestLayout }
import ./layout { Empty }
import ./pen_results { Name }
import ./rosettes { Placed, Rosettes, ordinal }

view StandingsScreen(
  contest_id: Text,
  edit group: AgeGroup? = none,
) at "/contests/{contest_id}/standings" in ContestLayout {
  live contest = await Server.contests.one(contest_id)
  live so_far = await Server.standings.of_contest(contest_id)
  live closed_count = @so_far.closed_pen_numbers.size
  live most = @closed_count * full_marks + @so_far.marked_pen_numbers.size * top_mark
  live has_marks = not @so_far.marked_pen_numbers.is_empty()
  live rows = rows_in(@so_far, @group)

  if @closed_count == 0 {
    <Empty icon={icons.trophy} title="No standings yet">
      "They'll appear here when the first pen closes."
    </Empty>
    return
  }

  <div class="row">
    <hgroup>
      <h2>"After {@closed_count} of {@so_far.pen_count.with_noun("pen", "pens")}"</h2>
      <p>
        if @so_far.contestants.first_where(line => line.is_mine) is some(mine) {
          "You're {ordinal(mine.place)} overall and {ordinal(mine.place_in_age_group)} among the {mine.age_group.name}s, with {mine.total} of {@most} points."
        } else {
          "The most that anyone could have is {@most} points."
        }
      </p>
      if @has_marks { <p>"Equal totals are split by the marks for reasons."</p> }
    </hgroup>
    <div class="segmented end" role="group" aria-label="Age group">
      <button aria-pressed={@group is none} on.click={@group = none}>"All"</button>
      for choice in AgeGroup.all {
        <button aria-pressed={@group == choice} on.click={@group = choice}>{choice.label}</button>
      }
    </div>
  </div>
  <Rosettes
    placed={@rows.map(row => Placed { place: row.place, name: row.name, total: row.total })}
  />
  <ContestantsTable rows={@rows} standings={@so_far} has_marks={@has_marks}/>
  if @group is none and not @so_far.clubs.is_empty() {
    <ClubsTable clubs={@so_far.clubs} has_marks={@has_marks}/>
  }
  if @contest.parts.is_organizer {
    <div class="row">
      <a class="button" href="/contests/{contest_id}/standings.csv" download>
        <Icon name={icons.download}/>"Download as a spreadsheet"
      </a>
    </div>
  }
}

data Row { place: Int, name: Text, club: Text, total: Int, reasons: Int, id: Text }
Row is fields.Fields

fn rows_in(standings: Standings, group: AgeGroup?) -> List<Row> {
  standings.contestants.filter(line => group is none or group == line.age_group).map(line => Row {
    place: if group is none { line.place } else { line.place_in_age_group },
    name: single_spaced(line.name),
    club: line.club,
    total: line.total,
    reasons: line.marks_in_all,
    id: line.id,
  })
}

// A pen's column goes by its position among the closed pens, which is its index in `Line.scores`.
fn columns_for(pen_numbers: [Int], has_marks: Bool) -> List<data_table.Column> {
  var columns: List<data_table.Column> = [
    data_table.column("place", "Place", width: 64),
    data_table.column("name", "Name", cell_class: "wrap", also_shows: ["club"]),
    data_table.column("total", "Total"),
  ]

  if has_marks { columns.push(data_table.column("reasons", "Reasons")) }
  for index, number in pen_numbers {
    columns.push(data_table.column("{index}", "Pen {number}", numeric: true, has_data: false))
  }

  columns
}

view ContestantsTable(rows: List<Row>, standings: Standings, has_marks: Bool) {
  live by_id = Map.of(standings.contestants, line => (line.id, line))
  live columns = columns_for(standings.closed_pen_numbers, has_marks)
  live table = data_table.table(rows, row => row.id, @columns, default_sort: "place")

  <data_table.Table
    table={@table}
    label="Standings"
    cards={false}
    empty="Nobody has entered in this age group."
    class="scores standings"
    class.with-reasons={has_marks}
  >
    view cell(row, field) {
      line = @by_id.get(row.id) else return
      match field {
        "place" => "{ordinal(row.place)}"
        "name" => <WhoCell line={line}/>
        "total" => <strong>"{row.total}"</strong>
        "reasons" => <MarksCell line={line}/>
        else => if field.to_int() is some(index) and line.scores.get(index) is some(score) {
          <PenScore score={score}/>
        }
      }
    }
  </data_table.Table>
  if @table.page_count > 1 { <data_table.Footer table={@table}/> }
}

view WhoCell(line: Line) {
  <div class="who">
    <Name name={line.name} is_mine={line.is_mine}/>
    <small class="muted">
      {line.age_group.label} if not line.club.is_empty() { " · {line.club}" }
    </small>
  </div>
}

view MarksCell(line: Line) {
  "{line.marks_in_all}"
  if line.marks.all(mark => mark is none) { " " <small class="muted not-heard">"Not heard"</small> }
}

view PenScore(score: Int?) {
  if score is some(points) { "{points}" } else { <span class="muted">"No card"</span> }
}

data ClubRow { place: Int, name: Text, team: Text, total: Int, reasons: Int }
ClubRow is fields.Fields

view ClubsTable(clubs: List<ClubLine>, has_marks: Bool) {
  live rows = clubs.map(it => ClubRow {
    place: it.place,
    name: single_spaced(it.name),
    team: it.team.join(", "),
    total: it.total,
    reasons: it.marks_in_all,
  })

  live columns = [
    data_table.column("place", "Place", width: 64),
    data_table.column("name", "Club", cell_class: "wrap"),
    data_table.column("total", "Total"),
    data_table.column("reasons", "Reasons", hidden: not has_marks),
  ]
  live table = data_table.table(@rows, row => row.name, @columns, default_sort: "place")

  <hgroup><h2>"Clubs"</h2><p>"Each club's best three totals count."</p></hgroup>
  <data_table.Table
    table={@table}
    label="Clubs"
    cards={false}
    class="clubs"
    class.with-reasons={has_marks}
  >
    view cell(row, field) {
      match field {
        "place" => "{ordinal(row.place)}"
        "name" => <div class="who">
          <span>{row.name}</span><small class="muted">{row.team}</small>
        </div>
        "reasons" => "{row.reasons}"
        else => <strong>"{row.total}"</strong>
      }
    }
  </data_table.Table>
  if @table.page_count > 1 { <data_table.Footer table={@table} label="Pages of clubs"/> }
}
