// Where a contestant places a pen's animals, and hands in their card.
import icons { Icon }
import ../../share/placing { Placing }
import ../../src/cards
import ../../src/pens { Overview }
import ./layout { Empty }
import ./pen_parts { HeardOrNot }
import ./ranker { Ranker, Tags }

pub view CardDesk(contest_id: Str, pen: Overview) {
  if pen.heading.status is :waiting {
    <Empty icon={icons.hourglass} title="This pen isn't open yet">
      "Your card will appear here as soon as it opens."
    </Empty>
  } else if pen.heading.status is :hearing {
    <FinalCard pen={pen}/>
  } else {
    <CardForm
      key={pen.heading.id}
      contest_id={contest_id}
      pen_id={pen.heading.id}
      handed_in={pen.my_card}
      has_spoken_reasons={pen.heading.details.has_spoken_reasons}
    />
  }
}

view FinalCard(pen: Overview) {
  if pen.my_card is some(card) and pen.my_number is some(number) {
    <div class="card stack desk">
      <h3 class="with-icon"><Icon name={icons.lock}/>"Your card is final"</h3>
      <div class="score-line">
        <Tags placing={card} class="large"/>
        <p class="score">"Speaking number " <strong>"{number}"</strong></p>
      </div>
      <HeardOrNot is_heard={pen.am_heard}/>
      <p class="muted">"The judge can't see your card, so show them this screen when you speak."</p>
    </div>
  } else {
    <Empty icon={icons.lock} title="You had no card in">
      "Reasons have started, so it's too late to hand one in."
    </Empty>
  }
}

view CardForm(contest_id: Str, pen_id: Str, handed_in: Placing?, has_spoken_reasons: Bool) {
  var order = handed_in else placing.in_tag_order
  var is_changing = false

  // The card that's shown as handed in is always the server's, and never what's being rearranged.
  if handed_in is some(card) and not @is_changing {
    <div class="card stack desk">
      <h3 class="with-icon success"><Icon name={icons.circle_check}/>"Your card is in"</h3>
      <Tags placing={card} class="large"/>
      <p class="muted">
        until = if has_spoken_reasons { "reasons start" } else { "then" }
        "Nobody else can see it until the pen closes, and you can change it until {until}."
      </p>
      <div class="row">
        <button
          on.click={
            @order = card
            @is_changing = true
          }
        >
          "Change my card"
        </button>
      </div>
    </div>
  } else {
    <form
      class="card desk"
      on.submit={
        await Server.cards.hand_in(contest_id, pen_id, @order)
        @is_changing = false
      }
    >
      <hgroup>
        <h3>"Your card"</h3>
        <p>"Put the best animal at the top. Drag them, or use the arrows."</p>
      </hgroup>
      <Ranker label="Your order" order={edit @order}/>
      if handed_in is some(card) {
        <p class="alert warning">
          "Your card still says {card.written()} until you hand this one in."
        </p>
      }
      <footer>
        if handed_in is not none {
          <button type="button" on.click={@is_changing = false}>"Cancel"</button>
        }
        <button class="primary">"Hand in {@order.written()}"</button>
      </footer>
    </form>
  }
}
