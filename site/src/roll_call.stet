// Shows the organizer how many cards are in, and who they're still waiting for.
import locale
import ../../src/cards { Straggler }
import ../../src/contestants
import ../../src/marking
import ../../src/pens { Overview }
import ./pen_parts { Progress }

pub view RollCall(contest_id: Str, pen: Overview) {
  live missing = Server.cards.still_to_come(contest_id, pen.heading.id)
  live addresses = Server.contestants.addresses(contest_id)

  <div class="card stack">
    <h3>"Cards"</h3>
    <Progress overview={pen}/>
    if pen.heading.status is :waiting {
      <p class="muted">"Contestants can hand in their cards once you open the pen."</p>
    } else if pen.heading.status is :hearing {
      <StillToBeHeard contest_id={contest_id} pen_id={pen.heading.id}/>
    } else if @missing is some(stragglers) and not stragglers.is_empty() {
      <p>"Still to hand in:"</p>
      <ul class="row stragglers">
        for straggler in in_the_browsers_order(stragglers) {
          <li class="badge">
            if @addresses?.get(straggler.id) is some(address) and address.has_namesake {
              "{straggler.name} ({address.email})"
            } else {
              {straggler.name}
            }
          </li>
        }
      </ul>
    }
    if pen.heading.status is :open and not pen.is_sealed {
      next_step = if pen.heading.details.has_spoken_reasons {
        "start reasons"
      } else {
        "close this pen"
      }
      <p class="muted">"You can {next_step} once the judge has sealed its order."</p>
    }
  </div>
}

view StillToBeHeard(contest_id: Str, pen_id: Str) {
  live unheard = Server.marking.still_to_be_heard(contest_id, pen_id)

  if @unheard is some(speakers) and not speakers.is_empty() {
    <p>"Still to be heard:"</p>
    <ul class="row stragglers">
      for speaker in speakers { <li class="badge">"{speaker.number}. {speaker.name}"</li> }
    </ul>
  }
}

// This isn't the order in share/alphabetical.stet. It goes by the reader's language and counts
// extra spaces, so "Mary  Zed" comes before "Mary Abel". It's meant to stay that way.
fn in_the_browsers_order(take stragglers: List<Straggler>) -> List<Straggler> {
  var sorted = stragglers
  locale.sort_by(edit sorted, it => it.name)
  sorted
}
