// One pen. What's under its title depends on who is looking, and on whether it has closed.
import calls
import icons { Icon }
import router
import widgets/dialog
import ../../src/contests
import ../../src/pens { Overview }
import ../../src/results
import ../../src/sealing
import ./card_desk { CardDesk }
import ./contest_layout { ContestLayout }
import ./judge_desk { JudgeDesk }
import ./pen_forms { EditPenDialog }
import ./pen_parts { NextStepButton, PenTitle, StatusBadge }
import ./pen_results { Results }
import ./roll_call { RollCall }

view PenScreen(
  contest_id: Text,
  pen_id: Text,
) at "/contests/{contest_id}/pens/{pen_id}" in ContestLayout {
  live contest = await Server.contests.one(contest_id)
  live overview = await Server.pens.one(contest_id, pen_id)
  live verdict = await Server.sealing.verdict(contest_id, pen_id)
  live outcome = await Server.results.of_pen(contest_id, pen_id)
  live pen = @overview.heading

  <title>"Pen {@pen.number}: {@pen.details.title}"</title>
  <div class="row pen-bar">
    <a class="button ghost icon" href="/contests/{contest_id}" aria-label="All pens">
      <Icon name={icons.arrow_left}/>
    </a>
    <PenTitle pen={@pen}>{@pen.details.title}</PenTitle>
    <StatusBadge status={@pen.status}/>
    if @contest.parts.is_organizer and @pen.status is not :closed {
      <OrganizerButtons contest_id={contest_id} overview={@overview}/>
    }
  </div>
  if not @pen.details.advice.is_blank() { <p class="prose">{@pen.details.advice}</p> }
  <JudgeDesk
    contest_id={contest_id}
    pen={@overview}
    verdict={@verdict}
    is_judging={@contest.parts.is_judge and @outcome is none}
  />
  if @outcome is some(revealed) {
    <Results results={revealed}/>
  } else {
    if @contest.parts.is_organizer { <RollCall contest_id={contest_id} pen={@overview}/> }
    if @contest.parts.is_contestant { <CardDesk contest_id={contest_id} pen={@overview}/> }
  }
}

view OrganizerButtons(contest_id: Str, overview: Overview) {
  live pen = overview.heading
  live decision = calls.deciding_on(@pen)
  var is_editing = false

  <div class="row end">
    <button class="ghost" on.click={@is_editing = true}>"Edit"</button>
    <button
      class="ghost"
      on.click={
        detail = if @pen.status is :hearing {
          "Its cards, its sealed order and its marks will be thrown away."
        } else {
          "Its cards and its sealed order will be thrown away."
        }
        if await dialog.confirm(
          "Remove pen {@pen.number}?",
          detail: detail,
          accept: "Remove it",
          is_destructive: true,
        ) {
          await Server.pens.remove(contest_id, @decision.seen)
          router.replace("/contests/{contest_id}")
        }
      }
    >
      "Remove"
    </button>
    <NextStepButton contest_id={contest_id} overview={overview}/>
  </div>
  if @is_editing {
    <EditPenDialog key={@pen.id} contest_id={contest_id} pen={@pen} on.close={@is_editing = false}/>
  }
}
