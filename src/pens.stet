// A contest's pens, as everyone in it sees them. What an organizer does to them is in parts of this
// module, so that every call about a pen has its address under /_calls/pens.
part pen_editing, pen_stages, secrecy/pens

import calls { Seen }
import server/backend { Staff, Tx, User }
import ../share/placing { Placing }
import ../share/species { Species }
import ./access
import ./contest_spec {
  competes, is_scored, is_still_to_be_heard, mark_of, may_see, runs, saved_placing, score_of,
  speaking_number, status_of,
}
import ./results
import ./speaking_order
import ./state { Advice, Pen, PenStatus, State, Title }

pub data Details {
  title: Title,
  species: Species,
  advice: Advice,
  has_spoken_reasons: Bool = false,
}

// A saved pen has its details as fields of its own. Only these two functions copy them.
fn details_of(pen: Pen) -> Details {
  Pen { title, species, advice, has_spoken_reasons, .. } = pen
  Details { title, species, advice, has_spoken_reasons }
}

fn pen_with(details: Details, number: Int, status: PenStatus) -> Pen {
  Details { title, species, advice, has_spoken_reasons } = details
  Pen { number, title, species, advice, status, has_spoken_reasons }
}

// A pen as an organizer saw it when they chose to move it on or remove it. Their screen may be out
// of date, so the page passes this back in place of an id.
pub data Heading { key id: Text, number: Int, details: Details, status: PenStatus }

// `still_to_hear` is 0 unless the pen is hearing reasons.
pub data Turnout { cards_in: Int, cards_due: Int, still_to_hear: Int }

// A pen, with the rest of what's shown for it. These parts can change without stopping a decision.
pub data Overview {
  heading: Heading,
  is_sealed: Bool,
  turnout: Turnout?,
  my_card: Placing?,
  my_number: Int?,  // for speaking, once reasons have started
  am_heard: Bool,
  my_score: Int?,
}

spec fn Heading.is_current(self, db: State, contest_id: Str) -> Bool {
  db.pens.row((contest_id, @id)) is some(pen)
    and @number == pen.number
    and @status == pen.status
    and @details == Details {
      title: pen.title,
      species: pen.species,
      advice: pen.advice,
      has_spoken_reasons: pen.has_spoken_reasons,
    }
}

// It has the saved pen, this user's own card, and what that and their reasons scored if they
// compete and the pen has closed.
pub spec fn Overview.is_right_for(self, db: State, contest_id: Str, user_id: Str) -> Bool {
  pen_id = @heading.id
  is_contestant = competes(db, contest_id, user_id)
  may_see_card = db.cards.row((contest_id, pen_id, user_id))?.owner == user_id
    or status_of(db, contest_id, pen_id) == :closed
  @heading.is_current(db, contest_id)
    and @is_sealed == (db.seals.row((contest_id, pen_id)) is not none)
    and (if may_see_card {
      @my_card == saved_placing(db, contest_id, pen_id, user_id)
    } else {
      @my_card is none
    })
    and @my_number == speaking_number(db, contest_id, pen_id, user_id)
    and @am_heard == (db.marks.row((contest_id, pen_id, user_id)) is not none)
    and (if is_contestant and is_scored(db, contest_id, pen_id) {
      @my_score
        == (score_of(db, contest_id, pen_id, user_id) else 0)
          + (mark_of(db, contest_id, pen_id, user_id) else 0)
    } else {
      @my_score is none
    })
    and (if is_contestant {
      @turnout is none
    } else {
      @turnout is some(turnout)
        and turnout.cards_due == db.contestants(contest_id).size
        and turnout.cards_in == db.contestants(contest_id)
          .count(((id, _)) => db.cards.row((contest_id, pen_id, id)) is not none)
        and turnout.still_to_hear
          == (if @heading.status is :hearing {
            db.contestants(contest_id)
              .count(((id, _)) => is_still_to_be_heard(db, contest_id, pen_id, id))
          } else {
            0
          })
    })
}

fn heading_of(id: Str, pen: Pen) -> Heading {
  Heading { id, number: pen.number, details: details_of(pen), status: pen.status }
}

// A contestant isn't sent the turnout, or every card would send an update to every phone.
fn overview(db: State, viewer: access.Viewer, id: Str, pen: Pen) -> Overview {
  is_contestant = viewer.parts.is_contestant
  my_card = access.card(db, viewer, id, viewer.user_id)
  verdict = if is_contestant { results.revealed_verdict(db, viewer, id) } else { none }
  my_mark = results.revealed_mark(db, viewer, id, pen, viewer.user_id)
  Overview {
    heading: heading_of(id, pen),
    is_sealed: db.seals.has((viewer.contest_id, id)),
    turnout: if is_contestant { none } else { turnout_in(db, viewer.contest_id, id, pen) },
    my_card,
    my_number: speaking_order.my_number(db, viewer, id),
    am_heard: db.marks.has((viewer.contest_id, id, viewer.user_id)),
    my_score: verdict.map(it => results.points_for(it.official, my_card) + (my_mark else 0)),
  }
}

fn turnout_in(db: State, contest_id: Str, pen_id: Str, pen: Pen) -> Turnout {
  contestants = db.contestants(contest_id)
  cards_in = contestants.count(((user_id, _)) => db.cards.has((contest_id, pen_id, user_id)))
  still_to_hear = if pen.status is not :hearing {
    0
  } else {
    contestants.count(((user_id, _)) => {
      db.cards.has((contest_id, pen_id, user_id))
        and not db.marks.has((contest_id, pen_id, user_id))
    })
  }

  Turnout { cards_in, cards_due: contestants.size, still_to_hear }
}

export query list(user: User, db: State, contest_id: Text) -> List<Overview> {
  claim succeeds == may_see(db, contest_id, user)
  claim if succeeds {
    result.map(it => it.heading.id) == db.pens_in(contest_id).map(((id, _)) => id)
  }

  claim if succeeds {
    every it in result { it.is_right_for(db, contest_id, user.id) }
  }

  viewer = access.viewer(db, user, contest_id)
  db.pens_in(viewer.contest_id).map(((id, pen)) => overview(db, viewer, id, pen))
}

export query one(user: User, db: State, contest_id: Text, pen_id: Text) -> Overview {
  claim succeeds
    == (may_see(db, contest_id, user) and db.pens.row((contest_id, pen_id)) is not none)
  claim if succeeds {
    result.heading.id == pen_id and result.is_right_for(db, contest_id, user.id)
  }

  viewer = access.viewer(db, user, contest_id)
  overview(db, viewer, pen_id, access.pen(db, viewer, pen_id))
}
