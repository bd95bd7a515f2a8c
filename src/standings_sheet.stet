// The standings as a spreadsheet, for certificates and the club's records.
import csv
import error
import server/backend { User }
import server/http
import server/sheets
import ./access
import ./contest_spec { may_see, organizes }
import ./standings
import ./standings { Line, Standings }
import ./standings_spec { are_right }
import ./state { database, State }

pub fn download(user: User, id: Str, request: http.Request) -> http.Response {
  database.read(request, db => {
    // This is an ordinary link and not a call from the page, so a refusal has to become a status.
    so_far = for_organizer(db, user, id) catch refusal {
      if refusal.kind is :not_found { fail error.not_found() }
      fail error.forbidden("only the contest's organizers can download its standings")
    }

    sheets.download("standings.csv", sheet_of(so_far))
  })
}

fn for_organizer(db: State, user: User, contest_id: Str) -> Standings {
  claim succeeds == (may_see(db, contest_id, user) and organizes(db, contest_id, user))
  claim if succeeds { are_right(result, db, contest_id, user.id) }

  viewer = access.viewer(db, user, contest_id)
  viewer.check_is_organizer()
  standings.work_out(db, viewer)
}

fn sheet_of(so_far: Standings) -> csv.Writer {
  var sheet = csv.Writer.for_people(',', [:general, :words, :words, :general, :words])
  var headings: List<Text> = ["Place", "Name", "Age group", "Place in age group", "Club", "Total"]
  if not so_far.marked_pen_numbers.is_empty() { headings.push("Reasons") }
  for number in so_far.closed_pen_numbers {
    headings.push("Pen {number}")
    if so_far.marked_pen_numbers.has(number) { headings.push("Pen {number} reasons") }
  }

  sheet.write_row(headings)
  for line in so_far.contestants { sheet.write_row(cells_of(so_far, line)) }
  sheet
}

fn cells_of(so_far: Standings, line: Line) -> List<Text> {
  var cells: List<Text> = [
    "{line.place}",
    line.name,
    line.age_group.label,
    "{line.place_in_age_group}",
    line.club,
    "{line.total}",
  ]
  if not so_far.marked_pen_numbers.is_empty() { cells.push("{line.marks_in_all}") }
  for index, number in so_far.closed_pen_numbers {
    cells.push(cell_for(line.scores[index]))
    if so_far.marked_pen_numbers.find(number) is some(at) { cells.push(cell_for(line.marks[at])) }
  }

  cells
}

// A missing card or mark is left blank, so that it can be told from a 0.
fn cell_for(score: Int?) -> Text {
  if score is some(points) { "{points}" } else { "" }
}
