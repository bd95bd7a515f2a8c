// The rules that every change follows, whichever mutation makes it. A change that broke one would
// save nothing, and each `proved require` has the prover show that no mutation tries to.
part of state

pub State is saved_state.Stored {
  keeps_members = true
  keeps_jobs = true
  staff_role = Role.organizer.rank()  // The lowest rank for an export that takes `Staff`.

  fn rules(before: State, after: State, edit tx: Tx) {
    // A new table won't compile until it's listed here, which is the time to give it a rule.
    State {
      names,
      contests: _,
      entries: _,
      pens: _,
      seals: _,
      insiders: _,
      cards: _,
      speaking_orders: _,
      marks: _,
    } = after

    only_own_name = names.all_changes(before.names, (member_id, _, _) => member_id == tx.user_id)
    tx.guard_rule(
      "only an organizer can set someone else's name",
      only_own_name or is_by_organizer(tx),
    )

    kept_running =
      tx.keeps_rule("only an organizer runs a contest", organizers_run(before, after, tx))
    proved require kept_running

    kept_entries = tx.keeps_rule(
      "a contestant makes their own entry, and only an organizer changes it",
      entries_are_fair(before, after, tx),
    )
    proved require kept_entries

    kept_judge_out = tx.keeps_rule("the judge doesn't compete", judge_stays_out(before, after))
    proved require kept_judge_out

    kept_insiders_out = tx.keeps_rule(
      "nobody who has sealed an order or given a mark competes",
      insiders_stay_out(before, after),
    )
    proved require kept_insiders_out

    kept_seals = tx.keeps_rule("only the judge seals an order", judge_seals(before, after, tx))
    proved require kept_seals

    kept_own_cards =
      tx.keeps_rule("a card is its contestant's own", cards_are_own(before, after, tx))
    proved require kept_own_cards

    kept_marks = tx.keeps_rule(
      "only the judge gives a mark, to a contestant with a card, while the pen is hearing reasons",
      judge_marks(before, after, tx),
    )
    proved require kept_marks

    kept_in_time =
      tx.keeps_rule("a card is only taken while its pen is open", cards_are_in_time(before, after))
    proved require kept_in_time

    kept_closing = tx.keeps_rule(
      "a pen only closes from its last stage, with its order sealed",
      pens_close_sealed(before, after),
    )
    proved require kept_closing

    kept_stages = tx.keeps_rule(
      "reasons start from open, with the order sealed, and end by closing",
      reasons_come_in_turn(before, after),
    )
    proved require kept_stages

    kept_placings = tx.keeps_rule(
      "once reasons start, a pen's order and its cards never change",
      hearing_is_final(before, after),
    )
    proved require kept_placings

    kept_speaking_numbers = tx.keeps_rule(
      "speaking numbers are given as reasons start, and never change",
      speaking_numbers_are_final(before, after),
    )
    proved require kept_speaking_numbers

    kept_final = tx.keeps_rule(
      "a closed pen, its order, its cards and its marks never change",
      closed_is_final(before, after),
    )
    proved require kept_final

    kept_whole = tx.keeps_rule("a contest outlasts its pens", contests_outlast_pens(before, after))
    proved require kept_whole

    // `invariants` guards this, and here the prover shows that no mutation tries to break it.
    if not tx.skips_proof {
      proved require if before.has_unique_pen_numbers() { after.has_unique_pen_numbers() }
    }
  }

  // A start checks this of the saved rows too.
  fn invariants(before: State, after: State, edit checks: saved_state.Checks) {
    checks.guard_rule(
      "no two pens in a contest have the same number",
      new_pen_numbers_are_unique(before, after),
    )
  }
}

// ## Who does what

fn is_by_organizer(tx: Tx) -> Bool { tx.role >= Role.organizer.rank() }

// Nobody runs a contest that they've entered.
fn State.is_run_by(self, tx: Tx, contest_id: Str) -> Bool {
  is_by_organizer(tx) and not @entries.has((contest_id, tx.user_id))
}

fn organizers_run(before: State, after: State, tx: Tx) -> Bool {
  sets_up = after.contests.all_changes(before.contests, (id, old_contest, _) => {
    if old_contest is none { is_by_organizer(tx) } else { before.is_run_by(tx, id) }
  })

  sets_up and after.pens.all_changes(before.pens, (key, _, _) => before.is_run_by(tx, key.0))
}

// An entry only goes with its contest, so a contestant can't be turned into a judge.
fn entries_are_fair(before: State, after: State, tx: Tx) -> Bool {
  after.entries.all_changes(before.entries, ((contest_id, user_id), old_entry, new_entry) => {
    if old_entry is none { return user_id == tx.user_id }
    before.is_run_by(tx, contest_id)
      and (new_entry is not none or not after.contests.has(contest_id))
  })
}

fn judge_stays_out(before: State, after: State) -> Bool {
  no_judge_enters = after.entries.all_changes(before.entries, (key, old_entry, _) => {
    old_entry is not none or after.contests.get(key.0)?.judge_id != key.1
  })

  no_contestant_judges = after.contests.all_changes(before.contests, (id, was, now) => {
    judge_id = now?.judge_id else return true
    was?.judge_id == judge_id or not after.entries.has((id, judge_id))
  })

  no_judge_enters and no_contestant_judges
}

fn insiders_stay_out(before: State, after: State) -> Bool {
  no_insider_enters = after.entries.all_changes(before.entries, (key, old_entry, _) => {
    old_entry is not none or not after.insiders.has(key)
  })

  insiders_are_remembered = after.insiders.all_changes(before.insiders, (key, _, judged_at) => {
    if judged_at is none { not after.contests.has(key.0) } else { not after.entries.has(key) }
  })

  no_insider_enters and insiders_are_remembered
}

// A seal only goes with its pen.
fn judge_seals(before: State, after: State, tx: Tx) -> Bool {
  after.seals.all_changes(before.seals, ((contest_id, pen_id), _, new_seal) => {
    seal = new_seal else return not after.pens.has((contest_id, pen_id))
    seal.owner == tx.user_id
      and after.contests.get(contest_id)?.judge_id == tx.user_id
      and after.insiders.has((contest_id, tx.user_id))
  })
}

// A card only goes with its pen.
fn cards_are_own(before: State, after: State, tx: Tx) -> Bool {
  after.cards.all_changes(before.cards, ((contest_id, pen_id, user_id), _, new_card) => {
    card = new_card else return not after.pens.has((contest_id, pen_id))
    user_id == tx.user_id
      and card.owner == user_id
      and after.entries.get((contest_id, user_id))?.is_withdrawn == false
  })
}

// A mark only goes with its pen.
fn judge_marks(before: State, after: State, tx: Tx) -> Bool {
  after.marks.all_changes(before.marks, ((contest_id, pen_id, user_id), _, new_mark) => {
    mark = new_mark else return not after.pens.has((contest_id, pen_id))
    mark.owner == tx.user_id
      and after.contests.get(contest_id)?.judge_id == tx.user_id
      and after.insiders.has((contest_id, tx.user_id))
      and before.pen_status(contest_id, pen_id) == :hearing
      and after.cards.has((contest_id, pen_id, user_id))
      and after.entries.get((contest_id, user_id))?.is_withdrawn == false
  })
}

// ## When it's done

fn State.pen_status(self, contest_id: Str, pen_id: Str) -> PenStatus? {
  @pens.get((contest_id, pen_id))?.status
}

fn cards_are_in_time(before: State, after: State) -> Bool {
  after.cards.all_changes(before.cards, ((contest_id, pen_id, _), _, new_card) => {
    new_card is none or before.pen_status(contest_id, pen_id) == :open
  })
}

fn pens_close_sealed(before: State, after: State) -> Bool {
  after.pens.all_changes(before.pens, (key, old_pen, new_pen) => {
    pen = new_pen else return true
    last_stage: PenStatus = if pen.has_spoken_reasons { :hearing } else { :open }
    pen.status is not :closed
      or (old_pen?.status == last_stage
        and old_pen?.has_spoken_reasons == pen.has_spoken_reasons
        and after.seals.has(key))
  })
}

fn reasons_come_in_turn(before: State, after: State) -> Bool {
  after.pens.all_changes(before.pens, (key, old_pen, new_pen) => {
    pen = new_pen else return true
    if old_pen?.status == :hearing { return pen.status is :hearing | :closed }
    pen.status is not :hearing
      or (old_pen?.status == :open and after.seals.has(key) and after.speaking_orders.has(key))
  })
}

// They can only go with their pen.
fn hearing_is_final(before: State, after: State) -> Bool {
  after.seals.all_changes(before.seals, (key, _, _) => {
    before.pen_status(key.0, key.1) != :hearing or not after.pens.has(key)
  })
    and after.cards.all_changes(before.cards, (key, _, _) => {
      before.pen_status(key.0, key.1) != :hearing or not after.pens.has((key.0, key.1))
    })
}

fn speaking_numbers_are_final(before: State, after: State) -> Bool {
  after.speaking_orders.all_changes(before.speaking_orders, (key, _, new_order) => {
    if new_order is none { return not after.pens.has(key) }
    before.pen_status(key.0, key.1) == :open and after.pen_status(key.0, key.1) == :hearing
  })
}

fn closed_is_final(before: State, after: State) -> Bool {
  after.pens.all_old_rows(before.pens, pen => pen.status is not :closed)
    and after.seals.all_changes(
      before.seals,
      (key, _, _) => before.pen_status(key.0, key.1) != :closed,
    )
    and after.cards.all_changes(
      before.cards,
      (key, _, _) => before.pen_status(key.0, key.1) != :closed,
    )
    and after.marks.all_changes(
      before.marks,
      (key, _, _) => before.pen_status(key.0, key.1) != :closed,
    )
}

fn contests_outlast_pens(before: State, after: State) -> Bool {
  after.contests.all_changes(before.contests, (id, _, contest) => {
    contest is not none or after.pens.count_under(id) == 0
  })
}

// ## Pens' numbers

pub spec fn State.has_unique_pen_numbers(self) -> Bool {
  every a: (Text, Text), b: (Text, Text) {
    if a.0 == b.0 and @pens.row(a) is some(first) and @pens.row(b) is some(second) {
      a == b or first.number != second.number
    }
  }
}

pub proof fn a_new_state_has_unique_pen_numbers() { claim State {}.has_unique_pen_numbers() }

fn new_pen_numbers_are_unique(before: State, after: State) -> Bool {
  after.pens.all_changes(before.pens, ((contest_id, pen_id), old_pen, new_pen) => {
    pen = new_pen else return true
    old_pen?.number == pen.number
      or after.pens_in(contest_id).all(((id, other)) => id == pen_id or other.number != pen.number)
  })
}
