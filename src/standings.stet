// The totals and places so far. They're worked out from the closed pens each time that they're
// read.
part secrecy/standings

import unicode
import server/backend { User }
import ../share/age_group { AgeGroup }
import ../share/alphabetical
import ../share/scoring { Mark, Official }
import ./access
import ./access { Viewer }
import ./account
import ./club_name
import ./contest_spec { is_scored, marked_pens, may_see, saved_mark, saved_seal, score_of }
import ./ranking
import ./ranking { Points }
import ./results
import ./standings_spec {
  adds_up_its_best_three, are_best_first, are_placed_best_first, are_right, list_each_club_once,
  members_of, is_ahead, is_club_ahead, is_placed_among, is_true_to_the_cards,
  list_each_contestant_once,
}
import ./state { Entry, Pen, State }

// Only a club's best few count, so that a large one can't win by numbers alone.
const team_size = 3

// `scores` has one for each closed pen, which is none if they had no card in. `marks` has one for
// each of those that has spoken reasons, which is none if they weren't heard.
pub data Line {
  key id: Text,
  name: Text,
  is_mine: Bool,
  age_group: AgeGroup,
  club: Text,
  scores: List<Int?>,
  marks: List<Mark?> = [],
  marks_in_all: Int = 0,
  total: Int,
  place: Int = 0,
  place_in_age_group: Int = 0,
}

// `team` has the names of those whose totals count.
pub data ClubLine {
  key name: Text,
  team: List<Text>,
  total: Int,
  marks_in_all: Int = 0,
  place: Int = 0,
}

// The lines are in order of place.
pub data Standings {
  closed_pen_numbers: List<Int>,
  marked_pen_numbers: List<Int>,  // those of them that have spoken reasons
  pen_count: Int,
  contestants: List<Line>,
  clubs: List<ClubLine>,
}

data ClosedPen { id: Text, number: Int, official: Official }

export query of_contest(user: User, db: State, contest_id: Text) -> Standings {
  claim succeeds == may_see(db, contest_id, user)
  claim if succeeds { are_right(result, db, contest_id, user.id) }

  // Until a pen with spoken reasons has closed, the cards alone decide every total and place.
  claim if succeeds and marked_pens(db, contest_id).is_empty() {
    every line in result.contestants {
      line.total == line.scores.sum(score => score else 0)
        and line.place == 1 + result.contestants.count(other => other.total > line.total)
    }
  }

  work_out(db, access.viewer(db, user, contest_id))
}

pub fn work_out(db: State, viewer: Viewer) -> Standings {
  claim succeeds and are_right(result, db, viewer.contest_id, viewer.user_id)

  pens = db.pens_in(viewer.contest_id)
  closed = closed_among(db, viewer, pens)
  marked = pens.filter(((_, pen)) => pen.status is :closed and pen.has_spoken_reasons)
  lines = db.contestants(viewer.contest_id)
    .map(((id, entry)) => line_for(db, viewer, closed, marked, id, entry))
  prove list_each_contestant_once(lines, db, viewer.contest_id)

  placed = with_places(lines)
  prove every line in placed {
    is_true_to_the_cards(line, db, viewer.contest_id, viewer.user_id)
  }

  contestants = in_order_of_place(placed)
  clubs = clubs_in_order_of_place(club_lines(contestants))
  Standings {
    closed_pen_numbers: closed.map(pen => pen.number),
    marked_pen_numbers: marked.map(((_, pen)) => pen.number),
    pen_count: pens.size,
    clubs,
    contestants,
  }
}

// The pen counts, and this is the order that was sealed for it.
spec fn ClosedPen.is_saved(self, db: State, contest_id: Str) -> Bool {
  is_scored(db, contest_id, @id) and saved_seal(db, contest_id, @id)?.official == @official
}

fn closed_among(db: State, viewer: Viewer, pens: [(Text, Pen)]) -> List<ClosedPen> {
  spec contest_id = viewer.contest_id
  spec scored = pens.filter(((id, _)) => is_scored(db, contest_id, id))
  claim if every (id, _) in pens { db.pens.row((contest_id, id)) is not none } { succeeds }
  claim if succeeds {
    result.size == scored.size
      and every i, pen in result { pen.id == scored[i].0 and pen.number == scored[i].1.number }
  }

  claim if succeeds {
    every pen in result { pen.is_saved(db, contest_id) }
  }

  pens.filter_map(((id, pen)) => {
    verdict = try results.revealed_verdict(db, viewer, id)
    some(ClosedPen { id, number: pen.number, official: verdict.official })
  })
}

fn line_for(
  db: State,
  viewer: Viewer,
  closed: [ClosedPen],
  marked: [(Text, Pen)],
  id: Str,
  entry: Entry,
) -> Line {
  claim if every pen in closed { pen.is_saved(db, viewer.contest_id) } {
    result.scores == closed.map(pen => score_of(db, viewer.contest_id, pen.id, id))
  }

  claim if every (pen_id, _) in marked {
    db.pens.row((viewer.contest_id, pen_id))?.status == :closed
  } {
    result.marks == marked.map(((pen_id, _)) => saved_mark(db, viewer.contest_id, pen_id, id))
  }

  claim 0 <= result.total <= 50 * (closed.size + marked.size)

  scores =
    closed.map(pen => access.card(db, viewer, pen.id, id).map(card => pen.official.score(card)))
  marks = marked.map(((pen_id, _)) => access.mark(db, viewer, pen_id, id))
  marks_in_all = marks.sum(mark => Int(mark else 0))
  Line {
    id,
    name: account.name_of(db, id),
    is_mine: id == viewer.user_id,
    age_group: entry.age_group,
    club: unicode.trim(entry.club),
    total: scores.sum(score => score else 0) + marks_in_all,
    scores,
    marks,
    marks_in_all,
  }
}

fn Line.points(self) -> Points { Points { total: @total, marks: @marks_in_all } }
fn ClubLine.points(self) -> Points { Points { total: @total, marks: @marks_in_all } }

fn with_places(lines: [Line]) -> List<Line> {
  claim result.size == lines.size
  claim every i, line in result {
    line == Line { ..lines[i], place: line.place, place_in_age_group: line.place_in_age_group }
  }

  claim every line in result { is_placed_among(line, result) }

  totals = lines.map(line => line.points())
  totals_by_group = Map.of(AgeGroup.all, group => {
    (group, lines.filter(line => line.age_group == group).map(line => line.points()))
  })

  prove every group, found in totals_by_group {
    found == lines.filter(line => line.age_group == group).map(line => line.points())
  }

  placed = lines.map(line => Line {
    ..line,
    place: ranking.place_among(totals, line.points()),
    place_in_age_group: ranking.place_among(
      totals_by_group.get(line.age_group) else panic("every group is listed"),
      line.points(),
    ),
  })

  prove every line in placed {
    line.place == 1 + lines.count(other => is_ahead(other, line))
  }

  prove every line in placed { is_placed_among(line, lines) }
  placed
}

fn in_order_of_place(lines: [Line]) -> List<Line> {
  proved require every line in lines { is_placed_among(line, lines) }
  claim is_permutation(result, lines)
  claim every line in result { is_placed_among(line, result) }
  claim are_best_first(result)
  claim every i in 0..result.size, j in 0..i {
    (first, second) = (result[j], result[i])
    if first.place == second.place {
      alphabetical.person_key(first.name, first.id)
        <= alphabetical.person_key(second.name, second.id)
    }
  }

  lines.sorted_by(line => (line.place, alphabetical.person_key(line.name, line.id)))
}

// `best_first` is in order of place, so each club's first few members are its team.
fn club_lines(best_first: [Line]) -> List<ClubLine> {
  claim list_each_club_once(result, best_first)
  claim every club in result { adds_up_its_best_three(club, best_first) }

  members = best_first
    .filter(line => club_name.key(line.club) != "")
    .group_by(line => club_name.key(line.club))
  prove every key, lines in members { lines.size > 0 and club_name.key(lines[0].club) == key }
  prove every _, lines in members { lines == members_of(lines[0].club, best_first) }
  members.values().map(lines => {
    team = lines[..min(team_size, lines.size)]
    ClubLine {
      name: lines[0].club,
      team: team.map(it => it.name),
      total: team.sum(it => it.total),
      marks_in_all: team.sum(it => it.marks_in_all),
    }
  })
}

fn clubs_in_order_of_place(clubs: [ClubLine]) -> List<ClubLine> {
  claim every club in result {
    clubs.any(it => club == ClubLine { ..it, place: club.place })
  }

  claim every club in clubs { result.any(it => it.name == club.name) }
  claim if clubs.all_distinct(club => club_name.key(club.name)) {
    result.all_distinct(club => club_name.key(club.name))
  }

  claim are_placed_best_first(result)

  totals = clubs.map(club => club.points())
  placed = clubs.map(club => ClubLine { ..club, place: ranking.place_among(totals, club.points()) })
  prove every club in placed {
    club.place == 1 + clubs.count(other => is_club_ahead(other, club))
  }

  prove every club in placed {
    club.place == 1 + placed.count(other => is_club_ahead(other, club))
  }

  prove every a in placed, b in placed {
    if is_club_ahead(a, b) { a.place < b.place }
  }

  placed.sorted_by(club => (club.place, club_name.sort_key(club.name)))
}
