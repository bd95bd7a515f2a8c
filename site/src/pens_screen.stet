// A contest's first screen lists its pens.
import icons { Icon }
import ../../share/scoring
import ../../src/contests { Summary }
import ../../src/pens { Overview }
import ../../src/setup
import ../../src/state { PenStatus }
import ./contest_forms { DisabledJudge }
import ./contest_layout { ContestLayout }
import ./layout { Empty }
import ./pen_forms { NewPenDialog }
import ./pen_parts { HeardOrNot, NextStepButton, PenTitle, Progress, StatusBadge }
import ./ranker { Tags }

view PensScreen(contest_id: Text) at "/contests/{contest_id}" in ContestLayout {
  live contest = await Server.contests.one(contest_id)
  live listed = await Server.pens.list(contest_id)

  // A contestant at the ringside wants the open pens first.
  live in_order = @listed.sorted_by(it => if @contest.parts.is_contestant {
    urgency(it.heading.status)
  } else {
    0
  })

  var is_adding = false

  if @contest.parts.is_organizer {
    <div class="row">
      if @contest.judge is none {
        <p class="warning">
          "There's no judge yet. " <a href="/contests/{contest_id}/setup">"Appoint one"</a>
        </p>
      } else if judges_work(@listed) is some(work) {
        <JudgeWarning contest_id={contest_id} work={work}/>
      }
      <button class="primary end" on.click={@is_adding = true}>
        <Icon name={icons.plus}/>"Add a pen"
      </button>
    </div>
  }
  if @listed.is_empty() {
    <Empty icon={icons.fence} title="No pens yet">
      "Each pen holds four animals, numbered 1 to 4. They'll appear here as they're added."
    </Empty>
  }
  <ul class="pens tiles">
    for overview in @in_order key overview.heading.id {
      <PenTile contest={@contest} overview={overview}/>
    }
  </ul>
  if @is_adding {
    <NewPenDialog contest_id={contest_id} on.close={@is_adding = false}/>
  }
}

table urgency(status: PenStatus) -> Int {
  :open    => 0
  :hearing => 1
  else     => 2
}

// What these pens need a judge to do, if anything.
fn judges_work(listed: [Overview]) -> Text? {
  match (listed.any(it => not it.is_sealed), listed.any(it => it.heading.status is :hearing)) {
    (true, true) => "seal an order or mark reasons"
    (true, false) => "seal an order"
    (false, true) => "mark reasons"
    (false, false) => none
  }
}

// Only an organizer may ask, so the screen can't await this.
view JudgeWarning(contest_id: Str, work: Str) {
  live disabled_judge = Server.setup.disabled_judge(contest_id)

  if @disabled_judge is some(some(name)) {
    <p class="judge-warning">
      <DisabledJudge name={name} work={work}/> " "
      <a href="/contests/{contest_id}/setup">"Go to Setup"</a>
    </p>
  }
}

view PenTile(contest: Summary, overview: Overview) {
  pen = overview.heading

  <li class="card tile" class.is-open={pen.status is :open | :hearing}>
    <PenTitle pen={pen}>
      <a href="/contests/{contest.id}/pens/{pen.id}">{pen.details.title}</a>
    </PenTitle>
    if contest.parts.is_contestant {
      <MyCard overview={overview}/>
    } else {
      <Progress overview={overview}/>
    }
    <div class="row">
      <StatusBadge status={pen.status}/>
      if overview.my_score is some(score) {
        most = scoring.full_marks
          + if pen.details.has_spoken_reasons { scoring.top_mark } else { 0 }
        <p class="score small end"><strong>"{score}"</strong>" / {most}"</p>
      }
      if contest.parts.is_organizer {
        <div class="end"><NextStepButton contest_id={contest.id} overview={overview}/></div>
      }
    </div>
  </li>
}

// Until its pen closes, a card is left off the list, where a neighbor might glimpse it.
view MyCard(overview: Overview) {
  match (overview.heading.status, overview.my_card) {
    (:waiting, _) => {}
    (:open, none) => <p class="with-icon warning">
      <Icon name={icons.pencil}/>"Your card isn't in yet"
    </p>
    (:open, some(_)) => <p class="with-icon success">
      <Icon name={icons.circle_check}/>"Your card is in"
    </p>
    (:hearing, some(_)) => if overview.my_number is some(number) {
      <p>"Speaking number {number}"</p>
      <HeardOrNot is_heard={overview.am_heard}/>
    }
    (:hearing | :closed, none) => <p class="muted">"You had no card in."</p>
    (:closed, some(card)) => <p class="row">
      <span class="muted">"Your card"</span><Tags placing={card}/>
      if overview.my_number is some(number) {
        <span class="muted">"Speaking number {number}"</span>
      }
    </p>
  }
}
