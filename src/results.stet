// Everyone's cards and scores in a pen that has closed.
part secrecy/results

import server/backend { User }
import ../share/alphabetical
import ../share/placing { Placing }
import ../share/scoring { Mark, Official }
import ./access
import ./access { Viewer }
import ./account
import ./contest_spec {
  competes, is_scored, mark_of, may_see, saved_placing, score_of, speaks_first,
}
import ./sealing
import ./sealing { Verdict, verdict_for }
import ./state { Pen, State }

pub data ScoredCard {
  key id: Text,
  name: Text,
  is_mine: Bool,
  placing: Placing?,  // none if they didn't hand in a card
  score: Int,         // for the placing alone
  mark: Mark?,        // none if they weren't heard
  marked_by: Text?,   // only if that isn't who sealed the order
  total: Int,
}

// Whoever sealed the order that was scored. Another judge may have been appointed since.
pub data Sealer { name: Text, is_current_judge: Bool }

pub data PenResults {
  verdict: Verdict,
  sealer: Sealer,
  has_spoken_reasons: Bool,
  cards: List<ScoredCard>,
}

pub fn points_for(official: Official, card: Placing?) -> Int {
  if card is some(placing) { official.score(placing) } else { 0 }
}

// Returns none until the pen has closed, even to the judge.
pub fn revealed_mark(
  db: State,
  viewer: Viewer,
  pen_id: Str,
  pen: Pen,
  contestant_id: Str,
) -> Mark? {
  if pen.status is not :closed or not pen.has_spoken_reasons { return none }
  access.mark(db, viewer, pen_id, contestant_id)
}

// Returns none until the pen has closed, even to the judge.
pub fn revealed_verdict(db: State, viewer: Viewer, pen_id: Str) -> Verdict? {
  if access.pen(db, viewer, pen_id).status is not :closed { return none }
  sealing.visible_verdict(db, viewer, pen_id)
}

fn other_marker(db: State, viewer: Viewer, pen_id: Str, contestant_id: Str) -> Text? {
  mark = try db.marks.get((viewer.contest_id, pen_id, contestant_id))
  if db.seals.get((viewer.contest_id, pen_id))?.owner == mark.owner { return none }
  account.name_of(db, mark.owner)
}

fn sealer_of(db: State, viewer: Viewer, pen_id: Str) -> Sealer {
  seal = db.seals.get((viewer.contest_id, pen_id)) else panic("a pen with results is sealed")
  Sealer {
    name: account.name_of(db, seal.owner),
    is_current_judge: viewer.contest.judge_id == seal.owner,
  }
}

fn scored_cards(
  db: State,
  viewer: Viewer,
  pen_id: Str,
  pen: Pen,
  official: Official,
) -> List<ScoredCard> {
  db.contestants(viewer.contest_id).map(((id, _)) => {
    placing = access.card(db, viewer, pen_id, id)
    score = points_for(official, placing)
    mark = revealed_mark(db, viewer, pen_id, pen, id)
    ScoredCard {
      id,
      name: account.name_of(db, id),
      is_mine: id == viewer.user_id,
      placing,
      score,
      mark,
      marked_by: if mark is none { none } else { other_marker(db, viewer, pen_id, id) },
      total: score + (mark else 0),
    }
  })
}

export query of_pen(user: User, db: State, contest_id: Text, pen_id: Text) -> PenResults? {
  claim succeeds
    == (may_see(db, contest_id, user) and db.pens.row((contest_id, pen_id)) is not none)
  claim if succeeds { (result is not none) == is_scored(db, contest_id, pen_id) }
  claim if succeeds and result is some(results) {
    results.verdict == verdict_for(db, contest_id, pen_id, user.id)
      and results.has_spoken_reasons == db.pens.row((contest_id, pen_id))?.has_spoken_reasons
      and every card in results.cards {
        card.placing == saved_placing(db, contest_id, pen_id, card.id)
          and card.score == (score_of(db, contest_id, pen_id, card.id) else 0)
          and card.mark == mark_of(db, contest_id, pen_id, card.id)
          and card.total == card.score + (card.mark else 0)
          and card.is_mine == (card.id == user.id)
          and card.name == (db.names.row(card.id) else "")
      }
  }

  // It names the owner of the saved order, who by the rules is the one who sealed it.
  claim if succeeds and result is some(results) {
    db.seals.row((contest_id, pen_id)) is some(seal)
      and results.sealer.name == (db.names.row(seal.owner) else "")
      and results.sealer.is_current_judge == (db.contests.row(contest_id)?.judge_id == seal.owner)
  }

  // A mark names whoever gave it, just when that's another account than the sealer's.
  claim if succeeds and result is some(results) {
    every card in results.cards {
      if card.mark is not none
          and db.marks.row((contest_id, pen_id, card.id)) is some(mark)
          and db.seals.row((contest_id, pen_id))?.owner != mark.owner {
        card.marked_by == (db.names.row(mark.owner) else "")
      } else {
        card.marked_by is none
      }
    }
  }

  // Each contestant is listed once, and nobody else is.
  claim if succeeds and result is some(results) {
    every id: Text {
      results.cards.count(card => card.id == id) == if competes(db, contest_id, id) { 1 } else { 0 }
    }
  }

  // They're in speaking order, which the page keeps among those who tie.
  claim if succeeds and result is some(results) {
    cards = results.cards
    every i in 0..cards.size, j in 0..i { speaks_first(db, cards[j].id, cards[i].id) }
  }

  viewer = access.viewer(db, user, contest_id)
  verdict = try revealed_verdict(db, viewer, pen_id)
  pen = access.pen(db, viewer, pen_id)
  cards = scored_cards(db, viewer, pen_id, pen, verdict.official)
  prove every id: Text {
    cards.count(card => card.id == id) == if competes(db, contest_id, id) { 1 } else { 0 }
  }

  PenResults {
    verdict,
    sealer: sealer_of(db, viewer, pen_id),
    has_spoken_reasons: pen.has_spoken_reasons,
    cards: cards.sorted_by(card => alphabetical.person_key(card.name, card.id)),
  }
}
