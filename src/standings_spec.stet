// What the standings have to say, for the claims in standings.stet. None of this runs, and it calls
// none of the code that it judges, but for `club_name.key`, which is only tested.
import unicode
import ./club_name
import ./contest_spec { competes, marked_pens, saved_mark, score_of, scored_pens, speaks_first }
import ./standings { ClubLine, Line, Standings }
import ./state { State }

pub spec fn are_right(sent: Standings, db: State, contest_id: Str, user_id: Str) -> Bool {
  sent.pen_count == db.pens_in(contest_id).size
    and sent.closed_pen_numbers == scored_pens(db, contest_id).map(((_, pen)) => pen.number)
    and sent.marked_pen_numbers == marked_pens(db, contest_id).map(((_, pen)) => pen.number)
    and list_each_contestant_once(sent.contestants, db, contest_id)
    and sent.contestants.all(line => is_true_to_the_cards(line, db, contest_id, user_id))
    and sent.contestants.all(line => is_placed_among(line, sent.contestants))
    and are_best_first(sent.contestants)
    and list_ties_in_speaking_order(sent.contestants, db)
    and list_each_club_once(sent.clubs, sent.contestants)
    and sent.clubs.all(club => adds_up_its_best_three(club, sent.contestants))
    and are_placed_best_first(sent.clubs)
}

pub spec fn list_each_contestant_once(lines: [Line], db: State, contest_id: Str) -> Bool {
  every id: Text {
    lines.count(line => line.id == id) == if competes(db, contest_id, id) { 1 } else { 0 }
  }
}

pub spec fn is_true_to_the_cards(line: Line, db: State, contest_id: Str, user_id: Str) -> Bool {
  line.scores
      == scored_pens(db, contest_id).map(((pen_id, _)) => score_of(db, contest_id, pen_id, line.id))
    and line.marks == marked_pens(db, contest_id)
      .map(((pen_id, _)) => saved_mark(db, contest_id, pen_id, line.id))
    and line.marks_in_all == line.marks.sum(mark => mark else 0)
    and line.total == line.scores.sum(score => score else 0) + line.marks_in_all
    and 0 <= line.total <= 50 * (line.scores.size + line.marks.size)
    and line.is_mine == (line.id == user_id)
    and line.name == (db.names.row(line.id) else "")
    and db.entries.row((contest_id, line.id)) is some(entry)
    and line.age_group == entry.age_group
    and line.club == unicode.trim(entry.club)
}

pub spec fn is_ahead(a: Line, b: Line) -> Bool {
  if a.total == b.total { a.marks_in_all > b.marks_in_all } else { a.total > b.total }
}

// A place is one more than the number of people who are ahead.
pub spec fn is_placed_among(line: Line, everyone: [Line]) -> Bool {
  line.place == 1 + everyone.count(other => is_ahead(other, line))
    and line.place_in_age_group
      == 1 + everyone.count(other => other.age_group == line.age_group and is_ahead(other, line))
}

pub spec fn are_best_first(lines: [Line]) -> Bool {
  every i in 0..lines.size, j in 0..i { not is_ahead(lines[i], lines[j]) }
}

pub spec fn list_ties_in_speaking_order(lines: [Line], db: State) -> Bool {
  every i in 0..lines.size, j in 0..i {
    if lines[j].place == lines[i].place { speaks_first(db, lines[j].id, lines[i].id) }
  }
}

// ## Clubs

pub spec fn members_of(club: Str, lines: [Line]) -> [Line] {
  lines
    .filter(line => club_name.key(line.club) != "")
    .filter(line => club_name.key(line.club) == club_name.key(club))
}

// `best_first` is everyone in the contest, so a club's first three are its best three.
pub spec fn adds_up_its_best_three(club: ClubLine, best_first: [Line]) -> Bool {
  members = members_of(club.name, best_first)
  team = members[..min(3, members.size)]
  members.size > 0
    and club.team == team.map(line => line.name)
    and club.total == team.sum(line => line.total)
    and club.marks_in_all == team.sum(line => line.marks_in_all)
}

pub spec fn list_each_club_once(clubs: [ClubLine], lines: [Line]) -> Bool {
  clubs.all_distinct(club => club_name.key(club.name)) and every line in lines {
    club_name.key(line.club) == ""
      or clubs.any(club => club_name.key(club.name) == club_name.key(line.club))
  }
}

pub spec fn is_club_ahead(a: ClubLine, b: ClubLine) -> Bool {
  if a.total == b.total { a.marks_in_all > b.marks_in_all } else { a.total > b.total }
}

pub spec fn are_placed_best_first(clubs: [ClubLine]) -> Bool {
  clubs.all(club => club.place == 1 + clubs.count(other => is_club_ahead(other, club)))
    and every i in 0..clubs.size, j in 0..i { not is_club_ahead(clubs[i], clubs[j]) }
}
