// Proves that no query gives away an order, a card or a mark before its pen closes, even by a
// count, an order or a refusal. Nothing calls this code. secrecy.tests tests the same on the whole
// server.
import calls { Seen }
import server/backend { Tx, User }
import server/members { Members }
import ../share/placing { Placing }
import ../share/scoring { Mark }
import ./access
import ./cards
import ./contest_spec { differ_only_in_secrets }
import ./contestants
import ./contests
import ./entering
import ./marking
import ./marking { Marking }
import ./pens
import ./pens { Overview }
import ./results
import ./sealing
import ./sealing { Verdict }
import ./setup
import ./standings
import ./state { State }

// ## What's sent makes a difference only to a secret
// Each of these sends one thing to the server `a`, and another to `b`.

pub fn an_order_is_a_secret(
  edit a: State,
  edit b: State,
  edit tx: Tx,
  judge: User,
  contest_id: Text,
  pen_id: Text,
  replaces: Seen<Verdict?>,
  orders: (Verdict, Verdict),
  outsider_id: Text,
) -> ProofOnly<Bool> {
  proved require differ_only_in_secrets(a, b, outsider_id) and outsider_id != judge.id
  claim if succeeds { result }

  sealing.seal(judge, edit a, edit tx, contest_id, pen_id, replaces, orders.0)
  sealing.seal(judge, edit b, edit tx, contest_id, pen_id, replaces, orders.1)
  proof_only(differ_only_in_secrets(a, b, outsider_id))
}

pub fn a_card_is_a_secret(
  edit a: State,
  edit b: State,
  edit tx: Tx,
  contestant: User,
  contest_id: Text,
  pen_id: Text,
  placings: (Placing, Placing),
  outsider_id: Text,
) -> ProofOnly<Bool> {
  proved require differ_only_in_secrets(a, b, outsider_id) and outsider_id != contestant.id
  claim if succeeds { result }

  cards.hand_in(contestant, edit a, edit tx, contest_id, pen_id, placings.0)
  cards.hand_in(contestant, edit b, edit tx, contest_id, pen_id, placings.1)
  proof_only(differ_only_in_secrets(a, b, outsider_id))
}

pub fn a_mark_is_a_secret(
  edit a: State,
  edit b: State,
  edit tx: Tx,
  judge: User,
  contest_id: Text,
  pen_id: Text,
  contestant_id: Text,
  replaces: Seen<Marking>,
  marks: (Mark, Mark),
  outsider_id: Text,
) -> ProofOnly<Bool> {
  proved require differ_only_in_secrets(a, b, outsider_id) and outsider_id != judge.id
  claim if succeeds { result }

  marking.give(judge, edit a, edit tx, contest_id, pen_id, contestant_id, replaces, marks.0)
  marking.give(judge, edit b, edit tx, contest_id, pen_id, contestant_id, replaces, marks.1)
  proof_only(differ_only_in_secrets(a, b, outsider_id))
}

// ## A secret makes no difference to a reply

// Every query about a contest. Add a case for each new one.
pub type Query =
  | contests
  | contest
  | disabled_judge
  | invitation
  | entries
  | addresses
  | pens
  | pen
  | stragglers
  | speakers
  | unheard
  | verdict
  | results
  | standings

pub fn secrets_change_no_reply(
  a: State,
  b: State,
  accounts: Members,
  user: User,
  query: Query,
  id: Text,
  pen_id: Text,
) -> ProofOnly<Bool> fails nothing {
  proved require differ_only_in_secrets(a, b, user.id)
  claim result

  match query {
    :contests => agree(a, b, db => contests.list(user, db))
    :contest => agree(a, b, db => contests.one(user, db, id))
    :disabled_judge => agree(a, b, db => setup.disabled_judge_in(db, accounts, user, id))
    :invitation => agree(a, b, db => entering.look_up(user, db, id))
    :entries => agree(a, b, db => contestants.list(user, db, id))
    :addresses => agree(a, b, db => contestants.addresses_in(db, accounts, user, id))
    :pens => {
      proof pens_agree(a, b, user, id)
      agree(a, b, db => pens.list(user, db, id))
    }
    :pen => agree(a, b, db => pens.one(user, db, id, pen_id))
    :stragglers => {
      proof stragglers_agree(a, b, user, id, pen_id)
      agree(a, b, db => cards.still_to_come(user, db, id, pen_id))
    }
    :speakers => {
      proof if access.viewer(a, user, id) returns viewer {
        marking.speakers_agree(a, b, viewer, pen_id)
      }

      agree(a, b, db => marking.speakers(user, db, id, pen_id))
    }
    :unheard => {
      proof if access.viewer(a, user, id) returns viewer {
        marking.speakers_agree(a, b, viewer, pen_id)
      }

      agree(a, b, db => marking.still_to_be_heard(user, db, id, pen_id))
    }
    :verdict => agree(a, b, db => sealing.verdict(user, db, id, pen_id))
    :results => {
      proof results_agree(a, b, user, id, pen_id)
      agree(a, b, db => results.of_pen(user, db, id, pen_id))
    }
    :standings => {
      proof if access.viewer(a, user, id) returns viewer { standings.standings_agree(a, b, viewer) }
      agree(a, b, db => standings.of_contest(user, db, id))
    }
  }
}

type Outcome<T, E> = replied(T) | refused(E)

fn outcome<T, E>(db: State, ask: fn(State) -> T fails E) -> Outcome<T, E> {
  :replied(ask(db) catch refusal { return :refused(refusal) })
}

// Whether both give the same reply, or the same refusal.
fn agree<T, E>(a: State, b: State, ask: fn(State) -> T fails E) -> ProofOnly<Bool> {
  (first, second) = (outcome(a, ask), outcome(b, ask))
  proof_only(identical(first, second))
}

// ## Steps for the queries that go through a list

proof fn pens_agree(a: State, b: State, user: User, contest_id: Text) {
  require differ_only_in_secrets(a, b, user.id)

  claim if pens.list(user, a, contest_id) returns first
      and pens.list(user, b, contest_id) returns second {
    identical(first, second)
  }

  if pens.list(user, a, contest_id) returns first
      and pens.list(user, b, contest_id) returns second {
    prove every i in 0..first.size { identical(first[i], second[i]) } by {
      overviews_agree(a, b, contest_id, user.id, first[i], second[i])
    }
  }
}

proof fn overviews_agree(
  a: State,
  b: State,
  contest_id: Str,
  user_id: Str,
  first: Overview,
  second: Overview,
) {
  require differ_only_in_secrets(a, b, user_id)

  claim if first.heading.id == second.heading.id
      and first.is_right_for(a, contest_id, user_id)
      and second.is_right_for(b, contest_id, user_id) {
    identical(first, second)
  }
}

proof fn stragglers_agree(a: State, b: State, user: User, contest_id: Text, pen_id: Text) {
  require differ_only_in_secrets(a, b, user.id)

  claim if cards.still_to_come(user, a, contest_id, pen_id) returns first
      and cards.still_to_come(user, b, contest_id, pen_id) returns second {
    identical(first, second)
  }

  filter_same(
    a.contestants(contest_id),
    ((id, _)) => not a.cards.has((contest_id, pen_id, id)),
    ((id, _)) => not b.cards.has((contest_id, pen_id, id)),
  )
}

proof fn results_agree(a: State, b: State, user: User, contest_id: Text, pen_id: Text) {
  require differ_only_in_secrets(a, b, user.id)

  claim if results.of_pen(user, a, contest_id, pen_id) returns first
      and results.of_pen(user, b, contest_id, pen_id) returns second {
    identical(first, second)
  }

  if access.viewer(a, user, contest_id) returns viewer
      and access.pen(a, viewer, pen_id) returns pen
      and results.revealed_verdict(a, viewer, pen_id) returns some(verdict) {
    results.scored_cards_agree(a, b, viewer, pen_id, pen, verdict.official)
  }
}
