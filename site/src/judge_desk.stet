// The judge's part of a pen's screen.
import ../../src/pens { Overview }
import ../../src/sealing { Verdict }
import ./marking_desk { MarkingDesk }
import ./sealing_desk { SealingDesk }
import ./secrets { ForgetOnLeaving }

// This shows nothing unless `is_judging`. Draw it even then, so that it's still there to tell the
// judge if a Close or a change of judge has ended their correction.
pub view JudgeDesk(contest_id: Str, pen: Overview, verdict: Verdict?, is_judging: Bool) {
  <ForgetOnLeaving>
    if is_judging and pen.heading.status is :hearing {
      <MarkingDesk contest_id={contest_id} pen_id={pen.heading.id}/>
    }
    <SealingDesk contest_id={contest_id} pen={pen} verdict={verdict} is_judging={is_judging}/>
  </ForgetOnLeaving>
}
