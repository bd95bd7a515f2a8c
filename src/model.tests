// Plays generated contests on the real server and on a plain model, and compares them. The claims
// stop at the exports, so this covers the rest of the way: sign-in, the wire, a restart, the
// spreadsheet and who the page says sealed each order. The model calls none of the server's code.
import calls { Edit, Seen }
import test_tabs
import server/scenarios { Reply, TestClient, kill, start }
import ../share/age_group { AgeGroup }
import ../share/placing { Animal, Placing }
import ../share/scoring { Cuts, Mark, Official }
import ./cards
import ./contestants
import ./entering { EntryDetails }
import ./helpers { Show, ShowPen, details, id_of, invited, judged_show, keeping, sheep }
import ./main { play }
import ./marking { Marking }
import ./pens
import ./sealing { Verdict }
import ./standings
import ./state

// These are few and small, so that steps meet and totals tie.
type Kid = ann | bo | cy | dee | ed
type PenIndex = Int where 0 <= it <= 2
type SmallNumber = Int where 0 <= it <= 5
type SmallCut = Int where 1 <= it <= 5
type SmallMark = Int where 0 <= it <= 4
type OrderIndex = Int where 0 <= it <= 23

table Club | typed: Str | identity: Str {
  nowhere  | " "        | ""
  tyne     | "Tyne"     | "tyne"
  shouted  | " TYNE"    | "tyne"
  wear     | "Wear"     | "wear"
}

table Judge | called: Str {
  jude      | "Jude"
  namesake  | "Jude"
  organizer | "Olive"
}

data Key { order: OrderIndex, top: SmallCut, middle: SmallCut, bottom: SmallCut }

type Step =
  | open(PenIndex)
  | appoint(Judge)
  | seal(PenIndex, Key)
  | hand_in(PenIndex, Kid, OrderIndex)
  | all_hand_in(PenIndex, OrderIndex)
  | set_spoken(PenIndex, Bool)
  | renumber(PenIndex, SmallNumber)
  | start_reasons(PenIndex)
  | mark(PenIndex, Kid, Mark)
  | mark_to_a_tie(PenIndex, SmallMark)
  | close(PenIndex)
  | set_withdrawn(Kid, Bool)
  | correct(Kid, AgeGroup, Club)
  | crash

type Steps = List<Step> where it.size <= 24

// ## The model

data ModelKid { kid: Kid, age_group: AgeGroup, club: Club, is_withdrawn: Bool = false }

data ModelPen {
  number: Int,
  is_open: Bool = false,
  is_hearing: Bool = false,
  is_closed: Bool = false,
  is_spoken: Bool = false,
  key: Key? = none,
  sealer: Judge? = none,
  cards: Map<Kid, OrderIndex> = Map(),
  marks: Map<Kid, (Mark, Judge)> = Map(),
}

data Model { kids: List<ModelKid>, pens: List<ModelPen>, judge: Judge = :jude }

// Each index gives a different one of the 24 orders.
fn animals_in(order: OrderIndex) -> List<Animal> {
  var left: List<Animal> = [1, 2, 3, 4]
  [left.remove(order / 6), left.remove(order / 2 % 3), left.remove(order % 2), left.remove(0)]
}

fn Key.score(self, order: OrderIndex) -> Int {
  (official, card, cuts) = (animals_in(@order), animals_in(order), [@top, @middle, @bottom])
  var points = 50
  for upper in 0..4 {
    for lower in (upper + 1)..4 {
      if (card.find(official[lower]) else 0) < (card.find(official[upper]) else 0) {
        points -= cuts[upper..lower].sum()
      }
    }
  }

  points
}

fn Model.by_number(self) -> List<ModelPen> { @pens.sorted_by(pen => pen.number) }

fn Model.scores(self, kid: Kid) -> List<Int?> {
  @by_number().filter(pen => pen.is_closed).map(pen => {
    key = pen.key else panic("a closed pen is sealed")
    pen.cards.get(kid).map(order => key.score(order))
  })
}

// One for each closed pen.
fn Model.marks(self, kid: Kid) -> List<Int?> {
  @by_number().filter(pen => pen.is_closed).map(pen => pen.marks.get(kid).map(mark => Int(mark.0)))
}

fn Model.reasons(self, kid: Kid) -> Int { @marks(kid).sum(mark => mark else 0) }
fn Model.total(self, kid: Kid) -> Int { @scores(kid).sum(score => score else 0) + @reasons(kid) }
fn Model.rank(self, kid: Kid) -> (Int, Int) { (-@total(kid), -@reasons(kid)) }

fn Model.best_first(self) -> List<ModelKid> {
  @kids.filter(it => not it.is_withdrawn).sorted_by(it => @rank(it.kid))
}

// Those who tie take the place of the first of them.
fn Model.place(self, kid: Kid, best_first: [ModelKid]) -> Int {
  1 + (best_first.find_where(it => @rank(it.kid) == @rank(kid)) else panic("they're listed"))
}

fn Model.sheet(self) -> List<Text> {
  var heading: Text = "Place,Name,Age group,Place in age group,Club,Total"
  closed = @by_number().filter(pen => pen.is_closed)
  has_reasons = closed.any(pen => pen.is_spoken)
  if has_reasons { heading.add(",Reasons") }
  for pen in closed {
    heading.add(",Pen {pen.number}")
    if pen.is_spoken { heading.add(",Pen {pen.number} reasons") }
  }

  var rows: List<Text> = [heading]
  everyone = @best_first()
  for ModelKid { kid, age_group, club, .. } in everyone {
    place = @place(kid, everyone)
    in_group = @place(kid, everyone.filter(it => it.age_group == age_group))
    var row: Text =
      "{place},{kid.name},{age_group.label},{in_group},{club.typed.trim()},{@total(kid)}"
    if has_reasons { row.add(",{@reasons(kid)}") }
    for index, score in @scores(kid) {
      row.add(if score is some(points) { ",{points}" } else { "," })
      if closed[index].is_spoken {
        row.add(if @marks(kid)[index] is some(mark) { ",{mark}" } else { "," })
      }
    }

    rows.push(row)
  }

  rows
}

// Each club's name in lower case, its score and its marks, best first.
fn Model.clubs(self) -> List<(Text, Int, Int)> {
  var clubs = List<(Text, Int, Int)>()
  for name in ["tyne", "wear"] {
    var team = @best_first().filter(it => it.club.identity == name).map(it => it.kid)
    team.truncate(3)
    if not team.is_empty() {
      clubs.push((name, team.sum(kid => @total(kid)), team.sum(kid => @reasons(kid))))
    }
  }

  clubs.sorted_by(club => (-club.1, -club.2))
}

fn Model.marking(self, pen: ModelPen, kid: Kid) -> Marking {
  (mark, judge) = pen.marks.get(kid) else return :not_heard
  if judge == @judge { :given(mark) } else { :by_another_judge }
}

// The judge's list while the pen is hearing reasons. The kids are declared in alphabetical order.
fn Model.speakers(self, pen: ModelPen) -> List<(Int, Text, Marking)> {
  var listed = List<(Int, Text, Marking)>()
  for index, kid in Kid.all.filter(kid => pen.cards.has(kid)) {
    if not @kids[Int(kid)].is_withdrawn { listed.push((index + 1, kid.name, @marking(pen, kid))) }
  }

  listed
}

fn Model.sealed_by(self, pen: ModelPen) -> List<Text> {
  if not pen.is_closed { return [] }
  sealer = pen.sealer else panic("a closed pen is sealed")
  if sealer == @judge { return ["Sealed by {sealer.called}"] }
  ["Sealed by {sealer.called}, who isn't this contest's current judge"]
}

// ## The server, beside it

data Game {
  model: Model,
  show: Show,
  judges: List<TestClient>,
  kids: List<TestClient>,
  pens: List<ShowPen>,
}

fn new_game() -> Game {
  (show, jude) = judged_show()
  kids = Kid.all.map(kid => ModelKid {
    kid,
    age_group: if kid is :bo | :dee { :senior } else { :junior },
    club: if kid is :cy { :wear } else { :tyne },
  })

  Game {
    judges: [jude, invited("jude2", called: "Jude"), copy show.organizer],
    kids: kids.map(it => show.contestant(it.kid.name, it.age_group, it.details().club)),
    pens: List.filled_by(3, _ => show.added_pen()),
    model: Model { kids, pens: List.filled_by(3, i => ModelPen { number: i + 1 }) },
    show,
  }
}

fn Game.judge(self) -> TestClient { @judges[Int(@model.judge)] }

fn ModelKid.details(self) -> EntryDetails {
  EntryDetails { age_group: @age_group, club: state.Club.of(@club.typed) else panic("it's short") }
}

fn placing_of(order: OrderIndex) -> Placing {
  Placing.from_list(animals_in(order)) else panic("each animal is there once")
}

fn Key.verdict(self) -> Verdict {
  cuts = Cuts { top: @top, middle: @middle, bottom: @bottom }
  Verdict { official: Official { placing: placing_of(@order), cuts }, reasons: "" }
}

// Expects the server to have taken a call or refused it, as the model says. Returns `is_allowed`.
fn is_taken(reply: Reply, is_allowed: Bool) -> Bool {
  expect if is_allowed { reply.status() == 200 } else { reply.status() is 400 | 403 }
  is_allowed
}

fn Game.take_step(edit self, step: Step) {
  (id, organizer) = (copy @show.id, copy @show.organizer)
  match step {
    :open(index) => {
      reply = organizer.post_call(Server.pens.open(id, @pens[index].as_seen()))
      edit pen = @model.pens[index]
      if is_taken(reply, not (pen.is_open or pen.is_hearing or pen.is_closed)) {
        pen.is_open = true
      }
    }
    :appoint(judge) => {
      @show.appoint(@judges[Int(judge)])
      @model.judge = judge
    }
    :seal(index, key) => {
      (judge, client) = (@model.judge, @judge())
      edit pen = @model.pens[index]
      seen = Seen.of(if pen.sealer == judge { pen.key.map(it => it.verdict()) } else { none })
      reply = client.post_call(Server.sealing.seal(id, @pens[index].id, seen, key.verdict()))
      if is_taken(reply, not pen.is_hearing and not pen.is_closed) {
        pen.key = key
        pen.sealer = judge
      }
    }
    :hand_in(index, kid, order) => {
      reply =
        @kids[Int(kid)].post_call(Server.cards.hand_in(id, @pens[index].id, placing_of(order)))
      is_withdrawn = @model.kids[Int(kid)].is_withdrawn
      edit pen = @model.pens[index]
      if is_taken(reply, pen.is_open and not is_withdrawn) { pen.cards[kid] = order }
    }
    :all_hand_in(index, order) => for kid in Kid.all {
      @take_step(:hand_in(index, kid, order * Int(kid) % 24))
    }
    :set_spoken(index, is_spoken) => {
      edit pen = @model.pens[index]
      was = pens.Details { ..sheep(), has_spoken_reasons: pen.is_spoken }
      change = keeping(pen.number, was, pens.Details { ..was, has_spoken_reasons: is_spoken })
      reply = organizer.post_call(Server.pens.update(id, @pens[index].id, none, change))
      if is_taken(reply, not pen.is_closed and (is_spoken or not pen.is_hearing)) {
        pen.is_spoken = is_spoken
      }
    }
    :renumber(index, number) => {
      holder = @model.pens.find_where(pen => pen.number == number)
      other = if holder == index { none } else { holder }
      change = @pens[index].renumbering(number)
      reply = organizer.post_call(
        Server.pens.update(id, @pens[index].id, other.map(at => @pens[at].id), change)
      )
      moves_a_closed_pen = [index, other else index].any(at => @model.pens[at].is_closed)
      if is_taken(reply, number != 0 and not moves_a_closed_pen) {
        if other is some(at) { @model.pens[at].number = @model.pens[index].number }
        @model.pens[index].number = number
      }
    }
    :start_reasons(index) => {
      reply = organizer.post_call(Server.pens.start_reasons(id, @pens[index].as_seen()))
      edit pen = @model.pens[index]
      if is_taken(reply, pen.is_open and pen.is_spoken and pen.key is not none) {
        pen.is_open = false
        pen.is_hearing = true
      }
    }
    :mark(index, kid, mark) => {
      (judge, is_withdrawn) = (@model.judge, @model.kids[Int(kid)].is_withdrawn)
      seen = Seen.of(@model.marking(@model.pens[index], kid))
      reply = @judge()
        .post_call(Server.marking.give(id, @pens[index].id, id_of(organizer, kid.name), seen, mark))
      edit pen = @model.pens[index]
      if is_taken(reply, pen.is_hearing and pen.cards.has(kid) and not is_withdrawn) {
        pen.marks[kid] = (mark, judge)
      }
    }

    // Everyone gets the same for this pen, so those whose cards differ are split by their marks.
    :mark_to_a_tie(index, least) => for kid, order in copy @model.pens[index].cards {
      key = @model.pens[index].key else return
      @take_step(:mark(index, kid, Mark.of(least + 50 - key.score(order)) else continue))
    }
    :close(index) => {
      reply = organizer.post_call(Server.pens.close(id, @pens[index].as_seen()))
      edit pen = @model.pens[index]
      if is_taken(
        reply,
        if pen.is_spoken { pen.is_hearing } else { pen.is_open and pen.key is not none },
      ) {
        pen.is_open = false
        pen.is_hearing = false
        pen.is_closed = true
      }
    }
    :set_withdrawn(kid, is_withdrawn) => {
      @show.set_withdrawn(@kids[Int(kid)], is_withdrawn)
      @model.kids[Int(kid)].is_withdrawn = is_withdrawn
    }
    :correct(kid, age_group, club) => {
      was = copy @model.kids[Int(kid)]
      @model.kids[Int(kid)] = ModelKid { ..was, age_group, club }
      change = Edit.of(was.details(), @model.kids[Int(kid)].details())
      _ = organizer.send(Server.contestants.correct(id, id_of(organizer, kid.name), change))
    }
    :crash => {
      kill()
      start([])
    }
  }
}

fn Game.compare(self) {
  expect @show.sheet() == @model.sheet()
  clubs = @judge().send(Server.standings.of_contest(@show.id)).clubs
  expect clubs.map(club => (club.name.lower_ascii(), club.total, club.marks_in_all))
    == @model.clubs()

  for ModelKid { kid, .. } in @model.best_first() {
    sent = @kids[Int(kid)].send(Server.pens.list(@show.id))
    expect sent.map(it => it.heading.number) == @model.by_number().map(pen => pen.number)
    expect sent.map(it => it.my_card)
      == @model.by_number().map(pen => pen.cards.get(kid).map(placing_of))
    expect sent.map(it => it.am_heard) == @model.by_number().map(pen => pen.marks.has(kid))
    (scores, marks) = (@model.scores(kid), @model.marks(kid))
    expect sent.filter_map(it => it.my_score)
      == List.filled_by(scores.size, i => (scores[i] else 0) + (marks[i] else 0))
  }

  for index, pen in @model.pens {
    if not pen.is_hearing { continue }
    listed = @judge().send(Server.marking.speakers(@show.id, @pens[index].id))
    expect listed.map(it => (it.number, it.name, it.marking)) == @model.speakers(pen)
    unheard = @show.organizer.send(Server.marking.still_to_be_heard(@show.id, @pens[index].id))
    expect unheard.map(it => it.number)
      == @model.speakers(pen).filter(it => it.2 is :not_heard).map(it => it.0)
  }
}

// Opening a page is slow, so this is only done at the end.
fn Game.compare_sealers(self) {
  for index, pen in @model.pens {
    expect @pens[index].sealed_by(@judge()) == @model.sealed_by(pen)
  }
}

test "a whole contest agrees with a plain model" (key: Key, order: OrderIndex, steps: Steps)
    with scenarios, test_tabs {
  set_time_limit(5m)
  play(() => {
    var game = new_game()

    // Two pens are under way from the start, and all three are closed at the end if they can be, so
    // that even a few steps give scores to compare.
    opening: [Step] = [:seal(0, key), :open(0), :all_hand_in(0, order), :open(1)]
    ending: [Step] = [:seal(1, key), :close(2), :close(0), :close(1)]
    for step in opening + steps + ending {
      game.take_step(step)
      game.compare()
    }

    game.compare_sealers()
  })
}

test "a contest that is hearing reasons agrees with the model" (
  key: Key,
  order: OrderIndex,
  least: SmallMark,
  steps: Steps,
) with scenarios {
  set_time_limit(5m)
  play(() => {
    var game = new_game()

    // One pen is marked to a tie before the drawn steps, and another is ready for its reasons.
    for index in [PenIndex(0), 2] {
      opening: [Step] = [
        :set_spoken(index, true),
        :seal(index, key),
        :open(index),
        :all_hand_in(index, order),
      ]
      for step in opening { game.take_step(step) }
    }

    marking: [Step] = [:start_reasons(0), :mark_to_a_tie(0, least)]
    ending: [Step] = [:close(0), :start_reasons(2), :mark(2, :bo, least), :close(1), :close(2)]
    for step in marking + steps + ending {
      game.take_step(step)
      game.compare()
    }
  })
}
