// Where the judge seals a pen's order, and looks at it or corrects it until it's final.
import calls
import icons { Icon }
import widgets/toasts
import ../../share/placing
import ../../share/scoring { Cut, Cuts, Official }
import ../../src/pens { Overview }
import ../../src/sealing { Verdict }
import ../../src/state { Reasons }
import ./cuts_drawing { CutsDrawing }
import ./ranker { Ranker }
import ./secrets { SecretInput, SecretTextarea }

pub view SealingDesk(contest_id: Str, pen: Overview, verdict: Verdict?, is_judging: Bool) {
  var is_correcting = false
  live is_final = pen.heading.status is :hearing
  live may_seal = is_judging and pen.heading.status is :waiting | :open

  task report_a_lost_correction {
    run while @is_correcting and not @may_seal

    toasts.show(
      "Your correction wasn't saved, and the sealed order stands.",
      kind: :warning,
      duration: 0s,
    )
    @is_correcting = false
  }

  if not is_judging { return }
  if verdict is some(sealed) and (@is_final or not @is_correcting) {
    <SealedOrder verdict={sealed} is_final={@is_final} on.correct={@is_correcting = true}/>
  } else if @is_final {
    <p class="alert">
      "An earlier judge sealed this pen's order. It's final, since reasons have started."
    </p>
  } else {
    if pen.is_sealed and verdict is none {
      <p class="alert warning">
        "An earlier judge sealed an order for this pen. It stands unless you seal your own."
      </p>
    }
    <SealForm
      key={pen.heading.id}
      contest_id={contest_id}
      pen_id={pen.heading.id}
      sealed={verdict}
      on.close={@is_correcting = false}
    />
  }
}

// The order starts out covered, since the judge may be standing among the contestants.
view SealedOrder(verdict: Verdict, is_final: Bool, on.correct) {
  var is_shown = false

  <div class="card stack desk">
    <h3 class="with-icon"><Icon name={icons.lock}/>"Your order is sealed"</h3>
    <p class="muted">"Nobody else can see it until the pen closes."</p>
    if @is_shown {
      <CutsDrawing official={verdict.official}/>
      if not verdict.reasons.is_blank() { <p class="prose">{verdict.reasons}</p> }
    }
    <div class="row">
      <button on.click={@is_shown = not @is_shown}>
        if @is_shown { "Cover it" } else { "Show my order" }
      </button>
      if not is_final {
        <button class="ghost" on.click={on.correct()}>"Correct it"</button>
      }
    </div>
  </div>
}

view SealForm(contest_id: Str, pen_id: Str, sealed: Verdict?, on.close) {
  live decision = calls.deciding_on(sealed)
  var order = sealed?.official.placing else placing.in_tag_order
  var top: Cut? = sealed?.official.cuts.top
  var middle: Cut? = sealed?.official.cuts.middle
  var bottom: Cut? = sealed?.official.cuts.bottom
  var reasons: Reasons = sealed?.reasons else ""

  fn entered_cuts() -> Cuts {
    (some(top_cut), some(middle_cut), some(bottom_cut)) =
      (@top, @middle, @bottom) else fail calls.invalid("Enter all three cuts.")

    worst = scoring.worst_deduction(top_cut, middle_cut, bottom_cut)
    if worst > scoring.full_marks {
      fail calls.invalid(
        "Those cuts are too large. A card that's exactly backwards would lose {worst} of its 50 points."
      )
    }

    Cuts { top: top_cut, middle: middle_cut, bottom: bottom_cut }
  }

  <form
    class="card"
    on.submit={
      verdict = Verdict {
        official: Official { placing: @order, cuts: entered_cuts() },
        reasons: @reasons,
      }
      await Server.sealing.seal(contest_id, pen_id, @decision.seen, verdict)
      toasts.show("Your order is sealed.", kind: :success)
      await on.close()  // Reasons may have started since, and taken this form away.
    }
  >
    <div class="columns seal-form">
      <div class="stack">
        <h3>"The official order"</h3>
        <Ranker label="The official order" order={edit @order}/>
      </div>
      <div class="stack">
        <h3>"The cuts"</h3>
        <p class="muted">
          "How far apart is each pair? 1 is very close, and 7 or more is obvious."
        </p>
        <div class="cut-fields">
          <CutField label="{@order.first} over {@order.second}" value={edit @top}/>
          <CutField label="{@order.second} over {@order.third}" value={edit @middle}/>
          <CutField label="{@order.third} over {@order.fourth}" value={edit @bottom}/>
        </div>
        <div>
          <label>
            "Your reasons, shown when the pen closes (optional)"
            <SecretTextarea value={edit @reasons}/>
          </label>
        </div>
      </div>
    </div>
    <footer>
      if sealed is not none {
        <button type="button" on.click={on.close()}>"Cancel"</button>
      }
      <button class="primary"><Icon name={icons.stamp}/>"Seal {@order.written()}"</button>
    </footer>
  </form>
}

view CutField(label: Str, ...input) {
  <div><label>{label} <SecretInput inputmode="numeric" required .../></label></div>
}
