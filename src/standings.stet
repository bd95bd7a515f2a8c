// The totals and places so far. They're worked out from the closed pens each time that they're
// read.
import unicode
import server/backend { User }
import ../share/age_group { AgeGroup }
import ../share/scoring { Official }
import ./access
import ./access { Viewer }
import ./account
import ./contest_spec { may_see }
import ./ranking
import ./results
import ./state { Entry, State }

// Only a club's best few count, so that a large one can't win by numbers alone.
const team_size = 3

// `scores` has one for each closed pen, which is none if they had no card in.
pub data Line {
  key id: Text,
  name: Text,
  is_mine: Bool,
  age_group: AgeGroup,
  club: Text,
  scores: List<Int?>,
  total: Int,
  place: Int = 0,
  place_in_age_group: Int = 0,
}

// `team` has the names of those whose totals count.
pub data ClubLine { key name: Text, team: List<Text>, total: Int, place: Int = 0 }

// The lines are in order of place.
pub data Standings {
  closed_pen_numbers: List<Int>,
  pen_count: Int,
  contestants: List<Line>,
  clubs: List<ClubLine>,
}

data ClosedPen { id: Text, number: Int, official: Official }

export query of_contest(user: User, db: State, contest_id: Text) -> Standings {
  claim if succeeds { may_see(db, contest_id, user) }

  work_out(db, access.viewer(db, user, contest_id))
}

pub fn work_out(db: State, viewer: Viewer) -> Standings {
  pens = db.pens_in(viewer.contest_id)
  closed = pens.filter_map(((id, pen)) => {
    verdict = try results.revealed_verdict(db, viewer, id)
    some(ClosedPen { id, number: pen.number, official: verdict.official })
  })

  lines =
    db.contestants(viewer.contest_id).map(((id, entry)) => line_for(db, viewer, closed, id, entry))
  contestants = in_order_of_place(lines)
  Standings {
    closed_pen_numbers: closed.map(pen => pen.number),
    pen_count: pens.size,
    clubs: club_lines(contestants),
    contestants,
  }
}

fn line_for(db: State, viewer: Viewer, closed: [ClosedPen], id: Str, entry: Entry) -> Line {
  scores =
    closed.map(pen => access.card(db, viewer, pen.id, id).map(card => pen.official.score(card)))
  Line {
    id,
    name: account.name_of(db, id),
    is_mine: id == viewer.user_id,
    age_group: entry.age_group,
    club: unicode.trim(entry.club),
    total: scores.sum(score => score else 0),
    scores,
  }
}

fn in_order_of_place(lines: [Line]) -> List<Line> {
  totals = lines.map(line => line.total)
  totals_by_group = Map.of(AgeGroup.all, group => {
    (group, lines.filter(line => line.age_group == group).map(line => line.total))
  })

  lines
    .map(line => Line {
      ..line,
      place: ranking.place_among(totals, line.total),
      place_in_age_group: ranking.place_among(
        totals_by_group.get(line.age_group) else panic("every group is listed"),
        line.total,
      ),
    })
    .sorted_by(line => (line.place, unicode.name_key(line.name)))
}

// `best_first` is in order of place, so each club's first few members are its team.
fn club_lines(best_first: [Line]) -> List<ClubLine> {
  var members = Map<Text, List<Line>>()
  for line in best_first {
    if not line.club.is_empty() {
      members.get_or_insert(unicode.name_key(line.club), []).push(line)
    }
  }

  clubs = members.values().map(lines => {
    team = lines[..min(team_size, lines.size)]
    ClubLine { name: lines[0].club, team: team.map(it => it.name), total: team.sum(it => it.total) }
  })

  totals = clubs.map(club => club.total)
  clubs
    .map(club => ClubLine { ..club, place: ranking.place_among(totals, club.total) })
    .sorted_by(club => (club.place, unicode.name_key(club.name)))
}
