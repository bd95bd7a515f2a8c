// Proves that no query gives away an order, a card or a mark before its pen closes, even by a
// count, an order or a refusal. Nothing calls this code. secrecy.tests tests the same on the whole
// server.
import calls { Seen }
import server/backend { Tx, User }
import server/members { Members }
import ../share/placing { Placing }
import ../share/scoring { Mark }
import ./cards
import ./contest_spec { differ_only_in_secrets }
import ./contestants
import ./contests
import ./entering
import ./marking
import ./marking { Marking }
import ./pens
import ./results
import ./sealing
import ./sealing { Verdict }
import ./setup
import ./standings
import ./state { State }

// ## What's sent makes a difference only to a secret
// Each of these sends one thing to the server `a`, and another to `b`.

pub fn an_order_is_a_secret(
  edit a: State,
  edit b: State,
  edit tx: Tx,
  judge: User,
  contest_id: Text,
  pen_id: Text,
  replaces: Seen<Verdict?>,
  orders: (Verdict, Verdict),
  outsider_id: Text,
) -> ProofOnly<Bool> {
  proved require differ_only_in_secrets(a, b, outsider_id) and outsider_id != judge.id
  claim if succeeds { result }

  sealing.seal(judge, edit a, edit tx, contest_id, pen_id, replaces, orders.0)
  sealing.seal(judge, edit b, edit tx, contest_id, pen_id, replaces, orders.1)
  proof_only(differ_only_in_secrets(a, b, outsider_id))
}

pub fn a_card_is_a_secret(
  edit a: State,
  edit b: State,
  edit tx: Tx,
  contestant: User,
  contest_id: Text,
  pen_id: Text,
  placings: (Placing, Placing),
  outsider_id: Text,
) -> ProofOnly<Bool> {
  proved require differ_only_in_secrets(a, b, outsider_id) and outsider_id != contestant.id
  claim if succeeds { result }

  cards.hand_in(contestant, edit a, edit tx, contest_id, pen_id, placings.0)
  cards.hand_in(contestant, edit b, edit tx, contest_id, pen_id, placings.1)
  proof_only(differ_only_in_secrets(a, b, outsider_id))
}

pub fn a_mark_is_a_secret(
  edit a: State,
  edit b: State,
  edit tx: Tx,
  judge: User,
  contest_id: Text,
  pen_id: Text,
  contestant_id: Text,
  replaces: Seen<Marking>,
  marks: (Mark, Mark),
  outsider_id: Text,
) -> ProofOnly<Bool> {
  proved require differ_only_in_secrets(a, b, outsider_id) and outsider_id != judge.id
  claim if succeeds { result }

  marking.give(judge, edit a, edit tx, contest_id, pen_id, contestant_id, replaces, marks.0)
  marking.give(judge, edit b, edit tx, contest_id, pen_id, contestant_id, replaces, marks.1)
  proof_only(differ_only_in_secrets(a, b, outsider_id))
}

// ## A secret makes no difference to a reply

// Every query about a contest. Give a new one a case here, and an arm below that calls `agree`.
//
// If the prover needs steps for it, as it may for a list, put them in secrecy/MODULE.stet. That's a
// part of the query's module, so it can name its private functions. Its lemma QUERY_agrees claims
// that both replies are identical, and the arm uses that first.
pub type Query =
  | contests
  | contest
  | disabled_judge
  | invitation
  | entries
  | addresses
  | pens
  | pen
  | stragglers
  | speakers
  | unheard
  | verdict
  | results
  | standings

pub fn secrets_change_no_reply(
  a: State,
  b: State,
  accounts: Members,
  user: User,
  query: Query,
  id: Text,
  pen_id: Text,
) -> ProofOnly<Bool> fails nothing {
  proved require differ_only_in_secrets(a, b, user.id)
  claim result

  match query {
    :contests => agree(a, b, db => contests.list(user, db))
    :contest => agree(a, b, db => contests.one(user, db, id))
    :disabled_judge => agree(a, b, db => setup.disabled_judge_in(db, accounts, user, id))
    :invitation => agree(a, b, db => entering.look_up(user, db, id))
    :entries => agree(a, b, db => contestants.list(user, db, id))
    :addresses => agree(a, b, db => contestants.addresses_in(db, accounts, user, id))
    :pens => {
      proof pens.list_agrees(a, b, user, id)
      agree(a, b, db => pens.list(user, db, id))
    }
    :pen => {
      proof pens.one_agrees(a, b, user, id, pen_id)
      agree(a, b, db => pens.one(user, db, id, pen_id))
    }
    :stragglers => {
      proof cards.still_to_come_agrees(a, b, user, id, pen_id)
      agree(a, b, db => cards.still_to_come(user, db, id, pen_id))
    }
    :speakers => {
      proof marking.speakers_agrees(a, b, user, id, pen_id)
      agree(a, b, db => marking.speakers(user, db, id, pen_id))
    }
    :unheard => {
      proof marking.still_to_be_heard_agrees(a, b, user, id, pen_id)
      agree(a, b, db => marking.still_to_be_heard(user, db, id, pen_id))
    }
    :verdict => agree(a, b, db => sealing.verdict(user, db, id, pen_id))
    :results => {
      proof results.of_pen_agrees(a, b, user, id, pen_id)
      agree(a, b, db => results.of_pen(user, db, id, pen_id))
    }
    :standings => {
      proof standings.of_contest_agrees(a, b, user, id)
      agree(a, b, db => standings.of_contest(user, db, id))
    }
  }
}

type Outcome<T, E> = replied(T) | refused(E)

fn outcome<T, E>(db: State, ask: fn(State) -> T fails E) -> Outcome<T, E> {
  :replied(ask(db) catch refusal { return :refused(refusal) })
}

// Whether both give the same reply, or the same refusal.
fn agree<T, E>(a: State, b: State, ask: fn(State) -> T fails E) -> ProofOnly<Bool> {
  (first, second) = (outcome(a, ask), outcome(b, ask))
  proof_only(identical(first, second))
}
