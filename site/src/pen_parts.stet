// What the list of pens and a pen's own screen both show.
import calls
import icons { Icon }
import widgets/dialog
import ../../src/pens { Heading, Overview }
import ../../src/state { PenStatus }

pub view PenTitle(pen: Heading, children: view()) {
  <div class="pen-title">
    <span class="species" aria-hidden="true">{pen.details.species.picture}</span>
    <div>
      <small class="muted">
        "Pen {pen.number} · {pen.details.species.label}"
        if pen.details.has_spoken_reasons { " · Spoken reasons" }
      </small>
      <h2>children()</h2>
    </div>
  </div>
}

pub view StatusBadge(status: PenStatus) {
  match status {
    :waiting => <span class="badge">"Not open yet"</span>
    :open => <span class="badge success">"Open"</span>
    :hearing => <span class="badge hue-2">"Hearing reasons"</span>
    :closed => <span class="badge hue-1">"Closed"</span>
  }
}

// What a pen is waiting for, as its organizer and its judge see it.
pub view Progress(overview: Overview) {
  turnout = overview.turnout else return

  <p class="facts">
    if overview.heading.status is :closed {
      <span><Icon name={icons.eye}/>"Order revealed"</span>
    } else if overview.is_sealed {
      <span><Icon name={icons.lock}/>"Order sealed"</span>
    } else {
      <span class="warning"><Icon name={icons.lock_open}/>"Not sealed yet"</span>
    }
    if overview.heading.status is not :waiting {
      <span>
        <Icon name={icons.clipboard_check}/>
        "{turnout.cards_in} of {turnout.cards_due.with_noun("card", "cards")} in"
      </span>
    }
    if overview.heading.status is :hearing {
      <span>
        <Icon name={icons.mic}/>
        "{turnout.cards_in - turnout.still_to_hear} of {turnout.cards_in} heard"
      </span>
    }
  </p>
  if overview.heading.status is :open {
    <progress
      aria-label="Cards in"
      value={turnout.cards_in}
      max={max(1, turnout.cards_due)}
    ></progress>
  }
}

// Tells a contestant whether the judge has marked them, but not the mark.
pub view HeardOrNot(is_heard: Bool) {
  if is_heard {
    <p class="with-icon success"><Icon name={icons.circle_check}/>"You've been heard"</p>
  } else {
    <p class="with-icon warning"><Icon name={icons.mic}/>"You haven't been heard yet"</p>
  }
}

// The organizer's button that moves a pen on.
pub view NextStepButton(contest_id: Str, overview: Overview) {
  live pen = overview.heading
  live decision = calls.deciding_on(@pen)

  match @pen.status {
    :waiting => <button on.click={await Server.pens.open(contest_id, @decision.seen)}>
      "Open pen {@pen.number}"
    </button>
    :open if @pen.details.has_spoken_reasons => <button
      aria-label="Start reasons for pen {@pen.number}"
      disabled={not overview.is_sealed}
      on.click={
        if await dialog.confirm(
          "Start reasons for pen {@pen.number}?",
          detail: "{missing_cards(overview)} The cards and the order will be final, and stay secret until the pen closes.",
          accept: "Start reasons",
        ) {
          await Server.pens.start_reasons(contest_id, @decision.seen)
        }
      }
    >
      "Start reasons"
    </button>
    :open | :hearing => <button
      disabled={not overview.is_sealed}
      on.click={
        if await dialog.confirm(
          "Close pen {@pen.number}?",
          detail: closing_warning(overview),
          accept: "Close it",
        ) {
          await Server.pens.close(contest_id, @decision.seen)
        }
      }
    >
      "Close pen {@pen.number}"
    </button>
    :closed => {}
  }
}

fn closing_warning(overview: Overview) -> Text {
  missing = if overview.heading.status is :hearing {
    missing_speakers(overview)
  } else {
    missing_cards(overview)
  }

  "{missing} Everyone will see the official order, and the pen can't be reopened."
}

fn missing_speakers(overview: Overview) -> Text {
  missing = overview.turnout?.still_to_hear else panic("an organizer is sent it")
  if missing == 0 { return "Everyone with a card has been heard." }
  "{missing.with_noun("contestant hasn't", "contestants haven't")} been heard, and will get no marks."
}

fn missing_cards(overview: Overview) -> Text {
  turnout = overview.turnout else panic("an organizer is sent it")
  missing = turnout.cards_due - turnout.cards_in
  if missing == 0 {
    "Every card is in."
  } else {
    "{missing.with_noun("card is", "cards are")} still to come, and will score 0."
  }
}
