// The rules that every change follows, whichever mutation makes it. A change that broke one would
// save nothing, and each `proved require` has the prover show that no mutation tries to.
part of state

pub State is saved_state.Stored {
  keeps_members = true
  keeps_jobs = true
  staff_role = Role.organizer.rank()  // The lowest rank for an export that takes `Staff`.

  fn rules(before: State, after: State, edit tx: saved_state.Tx) {
    // A new table won't compile until it's listed here.
    State { names, contests, entries, pens, seals, sealers, cards } = after
    is_organizer = tx.role >= Role.organizer.rank()

    only_own_name = names.all_changes(before.names, (member_id, _, _) => member_id == tx.user_id)
    tx.guard_rule("only an organizer can set someone else's name", only_own_name or is_organizer)

    set_up_by_organizer = contests.all_changes(before.contests, (id, old_contest, _) => {
      if old_contest is none { is_organizer } else { before.is_run_by(tx, id) }
    })

    kept_set_up = tx.keeps_rule("only an organizer sets up a contest", set_up_by_organizer)
    proved require kept_set_up

    entries_are_fair = entries.all_changes(
      before.entries,
      ((contest_id, user_id), old_entry, _) => {
        if old_entry is none { user_id == tx.user_id } else { before.is_run_by(tx, contest_id) }
      },
    )
    kept_entries = tx.keeps_rule(
      "a contestant makes their own entry, and only an organizer changes it",
      entries_are_fair,
    )
    proved require kept_entries

    judge_stays_out = entries.all_changes(before.entries, ((contest_id, user_id), old_entry, _) => {
      old_entry is not none or contests.get(contest_id)?.judge_id != user_id
    })

    judge_has_not_entered = contests.all_changes(
      before.contests,
      (id, old_contest, new_contest) => {
        judge_id = new_contest?.judge_id else return true
        old_contest?.judge_id == judge_id or not entries.has((id, judge_id))
      },
    )
    kept_apart = tx.keeps_rule(
      "a contest's judge doesn't compete in it",
      judge_stays_out and judge_has_not_entered,
    )
    proved require kept_apart

    pens_run_by_organizer =
      pens.all_changes(before.pens, ((contest_id, _), _, _) => before.is_run_by(tx, contest_id))
    kept_pens =
      tx.keeps_rule("only an organizer adds, opens, closes or removes a pen", pens_run_by_organizer)
    proved require kept_pens

    sealed_by_judge = seals.all_changes(before.seals, ((contest_id, pen_id), _, new_seal) => {
      seal = new_seal else return not pens.has((contest_id, pen_id))
      seal.owner == tx.user_id
        and contests.get(contest_id)?.judge_id == tx.user_id
        and sealers.has((contest_id, tx.user_id))
    })

    kept_seals = tx.keeps_rule(
      "only the judge seals an order, and it stays as long as its pen",
      sealed_by_judge,
    )
    proved require kept_seals

    sealer_stays_out = entries.all_changes(before.entries, (key, old_entry, _) => {
      old_entry is not none or not sealers.has(key)
    })

    sealer_is_remembered = sealers.all_changes(before.sealers, (key, _, sealed_at) => {
      if sealed_at is none { not contests.has(key.0) } else { not entries.has(key) }
    })

    kept_sealers = tx.keeps_rule(
      "nobody who has sealed an order competes",
      sealer_stays_out and sealer_is_remembered,
    )
    proved require kept_sealers

    is_own_card = cards.all_changes(before.cards, ((contest_id, pen_id, user_id), _, new_card) => {
      card = new_card else return not pens.has((contest_id, pen_id))
      user_id == tx.user_id
        and card.owner == user_id
        and entries.get((contest_id, user_id))?.is_withdrawn == false
    })

    kept_own_card =
      tx.keeps_rule("a card is its contestant's own, and stays as long as its pen", is_own_card)
    proved require kept_own_card

    is_in_time = cards.all_changes(before.cards, ((contest_id, pen_id, _), _, new_card) => {
      new_card is none or before.pens.get((contest_id, pen_id))?.status == :open
    })

    kept_in_time = tx.keeps_rule("a card is only taken while its pen is open", is_in_time)
    proved require kept_in_time

    closes_sealed = pens.all_changes(before.pens, (key, old_pen, new_pen) => {
      new_pen?.status != :closed or (old_pen?.status == :open and seals.has(key))
    })

    kept_closing =
      tx.keeps_rule("a pen only closes from open, with its order sealed", closes_sealed)
    proved require kept_closing

    closed_is_final = pens.all_old_rows(before.pens, pen => pen.status is not :closed)
      and seals.all_changes(before.seals, (key, _, _) => before.pens.get(key)?.status != :closed)
      and cards.all_changes(
        before.cards,
        (key, _, _) => before.pens.get((key.0, key.1))?.status != :closed,
      )
    kept_final =
      tx.keeps_rule("a closed pen, its order and its cards never change", closed_is_final)
    proved require kept_final

    nothing_is_stranded = contests.all_changes(before.contests, (id, _, contest) => {
      contest is not none or pens.count_under(id) == 0
    })

    entries_stay = entries.all_changes(
      before.entries,
      (key, _, entry) => entry is not none or not contests.has(key.0),
    )
    kept_whole = tx.keeps_rule(
      "a contest outlasts its pens, and an entry lasts as long as its contest",
      nothing_is_stranded and entries_stay,
    )
    proved require kept_whole
  }
}

// Nobody runs a contest that they've entered.
fn State.is_run_by(self, tx: saved_state.Tx, contest_id: Str) -> Bool {
  tx.role >= Role.organizer.rank() and not @entries.has((contest_id, tx.user_id))
}
