// What the standings have to say, for the claims in standings.stet. None of this runs, and it calls
// none of the code that it judges.
import unicode
import ./contest_spec { competes, score_of, scored_pens }
import ./standings { Line, Standings }
import ./state { State }

pub spec fn are_right(sent: Standings, db: State, contest_id: Str, user_id: Str) -> Bool {
  sent.pen_count == db.pens_in(contest_id).size
    and sent.closed_pen_numbers == scored_pens(db, contest_id).map(((_, pen)) => pen.number)
    and list_each_contestant_once(sent.contestants, db, contest_id)
    and sent.contestants.all(line => is_true_to_the_cards(line, db, contest_id, user_id))
    and sent.contestants.all(line => is_placed_among(line, sent.contestants))
    and are_best_first(sent.contestants)
}

pub spec fn list_each_contestant_once(lines: [Line], db: State, contest_id: Str) -> Bool {
  every id: Text {
    lines.count(line => line.id == id) == if competes(db, contest_id, id) { 1 } else { 0 }
  }
}

pub spec fn is_true_to_the_cards(line: Line, db: State, contest_id: Str, user_id: Str) -> Bool {
  line.scores
      == scored_pens(db, contest_id).map(((pen_id, _)) => score_of(db, contest_id, pen_id, line.id))
    and line.total == line.scores.sum(score => score else 0)
    and 0 <= line.total <= 50 * line.scores.size
    and line.is_mine == (line.id == user_id)
    and line.name == (db.names.row(line.id) else "")
    and db.entries.row((contest_id, line.id)) is some(entry)
    and line.age_group == entry.age_group
    and line.club == unicode.trim(entry.club)
}

// A place is one more than the number of people who are ahead.
pub spec fn is_placed_among(line: Line, everyone: [Line]) -> Bool {
  line.place == 1 + everyone.count(other => other.total > line.total)
    and line.place_in_age_group
      == 1 + everyone.count(other => other.age_group == line.age_group and other.total > line.total)
}

pub spec fn are_best_first(lines: [Line]) -> Bool {
  every i in 0..lines.size, j in 0..i { lines[j].total >= lines[i].total }
}
