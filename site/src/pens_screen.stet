// A contest's first screen lists its pens.
import icons { Icon }
import ../../share/scoring
import ../../src/contests { Summary }
import ../../src/pens { Overview }
import ./contest_layout { ContestLayout }
import ./layout { Empty }
import ./pen_forms { NewPenDialog }
import ./pen_parts { NextStepButton, PenTitle, Progress, StatusBadge }
import ./ranker { Tags }

view PensScreen(contest_id: Text) at "/contests/{contest_id}" in ContestLayout {
  live contest = await Server.contests.one(contest_id)
  live listed = await Server.pens.list(contest_id)
  var is_adding = false

  if @contest.parts.is_organizer {
    <div class="row">
      if @contest.judge is none {
        <p class="warning">
          "There's no judge yet. " <a href="/contests/{contest_id}/setup">"Appoint one"</a>
        </p>
      }
      <button class="primary end" on.click={@is_adding = true}>
        <Icon name={icons.plus}/>"Add a pen"
      </button>
    </div>
  }
  if @listed.is_empty() {
    <Empty icon={icons.fence} title="No pens yet">
      "Each pen holds four animals, numbered 1 to 4. They'll appear here as they're added."
    </Empty>
  }
  <ul class="pens tiles">
    for overview in @listed key overview.heading.id {
      <PenTile contest={@contest} overview={overview}/>
    }
  </ul>
  if @is_adding {
    <NewPenDialog contest_id={contest_id} on.close={@is_adding = false}/>
  }
}

view PenTile(contest: Summary, overview: Overview) {
  pen = overview.heading

  <li class="card tile" class.is-open={pen.status is :open}>
    <PenTitle pen={pen}>
      <a href="/contests/{contest.id}/pens/{pen.id}">{pen.details.title}</a>
    </PenTitle>
    if contest.parts.is_contestant {
      <MyCard overview={overview}/>
    } else {
      <Progress overview={overview}/>
    }
    <footer class="row">
      <StatusBadge status={pen.status}/>
      if overview.my_score is some(score) {
        <p class="score small end"><strong>"{score}"</strong>" / {scoring.full_marks}"</p>
      }
      if contest.parts.is_organizer {
        <div class="end"><NextStepButton contest_id={contest.id} overview={overview}/></div>
      }
    </footer>
  </li>
}

view MyCard(overview: Overview) {
  if overview.my_card is some(card) {
    <p class="row"><span class="muted">"Your card"</span><Tags placing={card}/></p>
  } else if overview.heading.status is :open {
    <p class="with-icon warning"><Icon name={icons.pencil}/>"Your card isn't in yet"</p>
  } else if overview.heading.status is :closed {
    <p class="muted">"You had no card in."</p>
  }
}
