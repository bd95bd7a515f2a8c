// These tests break each rule in rules.stet on purpose. The mutations never do, so nothing else
// would notice if a rule were weakened or removed.
import ../share/scoring { placed, sample_official }

fn spring_show() -> Contest {
  Contest {
    title: "Spring Show",
    venue: "Hexham Mart",
    date: time.date(Moment.epoch()),
    entry_code: "",
    judge_id: "jude",
  }
}

fn junior() -> Entry { Entry { age_group: :junior, club: "" } }

fn pen(status: PenStatus) -> Pen {
  Pen {
    number: 1,
    title: "Ewes",
    species: :sheep,
    advice: "",
    status,
    has_spoken_reasons: status is :hearing,
  }
}

fn spoken_pen(status: PenStatus) -> Pen { Pen { ..pen(status), has_spoken_reasons: true } }

// The pen keeps its number, or gets the next, so that a clash can't be why an edit is refused.
fn put_pen(edit db: State, pen_id: Str, new_pen: Pen) {
  number = db.pens.get(("show", pen_id))?.number else (db.pens.size() + 1)
  db.pens.put(("show", pen_id), Pen { ..new_pen, number })
}

fn seal_by(user_id: Str) -> Private<Seal> {
  Private(user_id, Seal { official: sample_official(), reasons: "" })
}

fn seal_pen(edit db: State, user_id: Str, pen_id: Str) {
  db.seals.put(("show", pen_id), seal_by(user_id))
  db.insiders.put(("show", user_id), Moment.epoch())
}

fn put_card(edit db: State, user_id: Str, pen_id: Str, order: Int = 4321) {
  db.cards.put(("show", pen_id, user_id), Private(user_id, Card { placing: placed(order) }))
}

fn put_mark(edit db: State, judge_id: Str, pen_id: Str, user_id: Str = "ann") {
  db.marks.put(("show", pen_id, user_id), Private<Mark>(judge_id, 41))
  db.insiders.put(("show", judge_id), Moment.epoch())
}

// Returns whether the rules let this person make the edit. Olga is an organizer, and Ann has
// entered. So did "promoted", who was then made an organizer, and "withdrawn". There's a pen of
// each status, whose id is that status's name. Jude is the judge, but it was the last judge who
// sealed the open, hearing and closed pens, for which Ann has handed in cards. "spoken" is like the
// open one, but has spoken reasons. The last judge marked Ann in the hearing and closed pens.
fn is_allowed(user_id: Str, make_edit: fn(edit State)) -> Bool {
  var before = State {}
  before.contests.insert("show", spring_show())
  before.contests.insert("empty", Contest { ..spring_show(), entry_code: "another" })
  before.entries.insert(("show", "ann"), junior())
  before.entries.insert(("show", "promoted"), junior())
  before.entries.insert(("show", "withdrawn"), Entry { ..junior(), is_withdrawn: true })
  for status in PenStatus.all { put_pen(edit before, status.name, pen(status)) }
  put_pen(edit before, "unsealed", pen(:open))
  put_pen(edit before, "sealed early", pen(:waiting))
  seal_pen(edit before, "last judge", "sealed early")
  put_pen(edit before, "spoken", spoken_pen(:open))
  before.speaking_orders.insert(("show", "hearing"), ["ann"])
  for pen_id in ["open", "spoken", "hearing", "closed"] {
    seal_pen(edit before, "last judge", pen_id)
    put_card(edit before, "ann", pen_id, 1234)
  }

  put_card(edit before, "withdrawn", "hearing")
  for pen_id in ["hearing", "closed"] { put_mark(edit before, "last judge", pen_id) }

  role = if user_id is "olga" | "promoted" { Role.organizer } else { Role.member }
  var after = copy before, tx = saved_state.fake_tx(user_id, Moment.epoch(), role.rank())
  make_edit(edit after)
  saved_state.run_rules(before, after, edit tx)
  tx.broken_rule is none
}

test "only an organizer can set someone else's name" {
  user_id = each("ann", "bo", "olga")
  expect is_allowed(user_id, db => db.names.put("ann", "Ann")) == (user_id != "bo")
}

test "only an organizer sets up a contest" {
  user_id = each("ann", "olga", "promoted")
  expect is_allowed(user_id, db => db.contests.put("fair", spring_show())) == (user_id != "ann")
  renamed = Contest { ..spring_show(), title: "Fair" }
  expect is_allowed(user_id, db => db.contests.put("show", renamed)) == (user_id == "olga")
  expect is_allowed(user_id, db => db.contests.remove("empty")) == (user_id != "ann")
}

test "a contestant makes their own entry" {
  user_id = each("bo", "ann", "olga")
  expect is_allowed(user_id, db => db.entries.put(("show", "bo"), junior())) == (user_id == "bo")
}

test "only an organizer changes an entry" {
  user_id = each("ann", "olga", "promoted")
  withdrawn = Entry { ..junior(), is_withdrawn: true }
  expect is_allowed(user_id, db => db.entries.put(("show", "ann"), withdrawn))
    == (user_id == "olga")
}

test "a contest's judge doesn't compete in it" {
  expect not is_allowed("jude", db => db.entries.put(("show", "jude"), junior()))

  judge_id = each("ann", "bo")
  contest = Contest { ..spring_show(), judge_id }
  expect is_allowed("olga", db => db.contests.put("show", contest)) == (judge_id == "bo")
}

test "only an organizer adds, opens or removes a pen" {
  user_id = each("ann", "jude", "olga", "promoted")
  may = user_id == "olga"
  expect is_allowed(user_id, db => put_pen(edit db, "new", pen(:waiting))) == may
  expect is_allowed(user_id, db => put_pen(edit db, "waiting", pen(:open))) == may
  expect is_allowed(user_id, db => db.pens.remove(("show", "waiting"))) == may
}

test "only the judge seals an order, in their own name" {
  (user_id, pen_id) = (each("ann", "jude", "olga", "last judge"), each("waiting", "open"))
  expect is_allowed(user_id, db => seal_pen(edit db, "jude", pen_id)) == (user_id == "jude")
  expect not is_allowed("olga", db => seal_pen(edit db, "olga", pen_id))
  expect not is_allowed(user_id, db => db.seals.remove(("show", "open")))
}

test "the judge can't seal an order in the name of someone else, who could then read it" {
  owner = each("jude", "ann")
  expect is_allowed("jude", db => {
    seal_pen(edit db, "jude", "open")
    db.seals.put(("show", "open"), seal_by(owner))
  }) == (owner == "jude")
}

test "nobody who has sealed an order competes" {
  expect not is_allowed("last judge", db => db.entries.put(("show", "last judge"), junior()))
  expect not is_allowed("ann", db => db.insiders.put(("show", "ann"), Moment.epoch()))
  expect not is_allowed("olga", db => db.insiders.remove(("show", "last judge")))
  expect not is_allowed("jude", db => db.seals.put(("show", "waiting"), seal_by("jude")))
}

test "a card is its contestant's own" {
  user_id = each("ann", "promoted", "jude", "olga")
  expect is_allowed(user_id, db => put_card(edit db, "ann", "open")) == (user_id == "ann")
  expect not is_allowed(user_id, db => db.cards.remove(("show", "open", "ann")))
  expect not is_allowed("jude", db => put_card(edit db, "jude", "open"))
  expect not is_allowed("ann", db => db.cards.put(("show", "open", "ann"), Private("jude", Card {
    placing: placed(4321),
  })))
}

test "a withdrawn contestant can't hand in a card, or reinstate themselves" {
  expect not is_allowed("withdrawn", db => put_card(edit db, "withdrawn", "open"))
  expect not is_allowed("withdrawn", db => db.entries.put(("show", "withdrawn"), junior()))
}

test "a card is only taken while its pen is open" {
  (user_id, pen_id) =
    (each("ann", "promoted"), each("waiting", "open", "hearing", "closed", "missing"))
  expect is_allowed(user_id, db => put_card(edit db, user_id, pen_id)) == (pen_id == "open")
}

test "a pen only closes from open, with its order sealed" {
  pen_id = each("waiting", "sealed early", "open", "new")
  expect is_allowed("olga", db => put_pen(edit db, pen_id, pen(:closed))) == (pen_id == "open")
  expect not is_allowed("olga", db => put_pen(edit db, "unsealed", pen(:closed)))
}

test "a pen with spoken reasons only closes once it's hearing them" {
  pen_id = each("waiting", "open", "spoken", "hearing")
  expect is_allowed("olga", db => put_pen(edit db, pen_id, spoken_pen(:closed)))
    == (pen_id == "hearing")
  expect is_allowed("olga", db => put_pen(edit db, pen_id, pen(:closed))) == (pen_id == "open")
}

test "reasons start from open, with the order sealed and the numbers given" {
  pen_id = each("spoken", "unsealed", "sealed early", "closed", "new")
  expect is_allowed("olga", db => {
    put_pen(edit db, pen_id, pen(:hearing))
    db.speaking_orders.put(("show", pen_id), ["ann"])
  }) == (pen_id == "spoken")

  expect not is_allowed("olga", db => put_pen(edit db, pen_id, pen(:hearing)))
}

test "once reasons start, the pen doesn't go back, and its order, cards and numbers are final" {
  key = ("show", "hearing")
  expect not is_allowed("olga", db => put_pen(edit db, "hearing", spoken_pen(:open)))
  expect not is_allowed("olga", db => put_pen(edit db, "hearing", spoken_pen(:waiting)))
  expect not is_allowed("jude", db => seal_pen(edit db, "jude", "hearing"))
  expect not is_allowed("olga", db => db.cards.remove(("show", "hearing", "ann")))
  expect not is_allowed("olga", db => db.speaking_orders.put(key, ["promoted", "ann"]))
  expect not is_allowed("olga", db => db.speaking_orders.remove(key))
  expect not is_allowed("olga", db => db.speaking_orders.put(("show", "spoken"), ["ann"]))
}

test "only the judge gives a mark, in their own name, and is remembered for it" {
  user_id = each("jude", "ann", "olga", "last judge")
  expect is_allowed(user_id, db => put_mark(edit db, "jude", "hearing")) == (user_id == "jude")
  expect not is_allowed("olga", db => put_mark(edit db, "olga", "hearing"))
  expect not is_allowed(user_id, db => db.marks.remove(("show", "hearing", "ann")))

  key = ("show", "hearing", "ann")
  expect not is_allowed("jude", db => db.marks.put(key, Private<Mark>("jude", 41)))
  expect not is_allowed("jude", db => {
    put_mark(edit db, "jude", "hearing")
    db.marks.put(key, Private<Mark>("ann", 41))
  })
}

test "a mark is only given while its pen is hearing reasons, to a contestant with a card" {
  pen_id = each("waiting", "spoken", "hearing", "closed", "missing")
  user_id = each("ann", "promoted", "withdrawn")
  expect is_allowed("jude", db => put_mark(edit db, "jude", pen_id, user_id))
    == (pen_id == "hearing" and user_id == "ann")
}

test "a closed pen, its order, its cards and its marks never change" {
  expect not is_allowed("olga", db => db.marks.remove(("show", "closed", "ann")))
  expect not is_allowed("olga", db => db.cards.remove(("show", "closed", "ann")))
  expect not is_allowed("olga", db => put_pen(edit db, "closed", pen(:open)))
  expect not is_allowed("olga", db => db.pens.remove(("show", "closed")))
  expect not is_allowed("jude", db => seal_pen(edit db, "jude", "closed"))
}

test "a contest outlasts its pens, and an entry lasts as long as its contest" {
  expect not is_allowed("olga", db => db.contests.remove("show"))
  expect not is_allowed("olga", db => db.entries.remove(("show", "ann")))
}

// The waiting, open, hearing and closed pens are 1 to 4, and the highest is 7.
fn set_number(edit db: State, pen_id: Str, number: Int) {
  saved = db.pens.get(("show", pen_id)) else pen(:waiting)
  db.pens.put(("show", pen_id), Pen { ..saved, number })
}

test "no two pens in a contest have the same number" {
  (pen_id, number) = (each("waiting", "new"), each(2, 4, 7, 8))
  expect is_allowed("olga", db => set_number(edit db, pen_id, number)) == (number == 8)
  expect is_allowed("olga", db => db.pens.put(("empty", "new"), Pen { ..pen(:waiting), number }))
}

test "two pens may swap numbers, unless one has closed" {
  (pen_id, number) = each(("open", 2), ("hearing", 3), ("closed", 4))
  expect is_allowed("olga", db => {
    set_number(edit db, "waiting", number)
    set_number(edit db, pen_id, 1)
  }) == (pen_id != "closed")
}

test "a contest's pens are listed by number, whatever their ids" {
  var db = State {}
  for (pen_id, number) in [("a", 10), ("b", 2), ("c", 3)] { set_number(edit db, pen_id, number) }
  expect db.pens_in("show").map(it => it.0) == ["b", "c", "a"]
}
