// Shows how a card came by its score.
import icons { Icon }
import ../../share/placing { Placing }
import ../../share/scoring { Official, Pair, full_marks }
import ./cuts_drawing { CutsDrawing }
import ./ranker { Tags }

// `who` begins a sentence, as "You" or a name does.
pub view Explanation(official: Official, card: Placing, who: Str) {
  live reversals = official.reversals(card)
  live score = official.score(card)

  <div class="stack explanation">
    <div class="score-line">
      <div><p class="muted">"{who} placed them"</p><Tags placing={card} class="large"/></div>
      <p class="score"><strong>"{@score}"</strong>" / {full_marks}"</p>
    </div>
    <div>
      <p class="muted">"The judge's order, with the cuts between them"</p>
      <CutsDrawing official={official} reversals={@reversals}/>
    </div>
    if @reversals.is_empty() {
      <p class="with-icon success">
        <Icon name={icons.party_popper}/>"A perfect card. All six pairs are the right way round."
      </p>
    } else {
      <ul class="list deductions">
        for pair in @reversals key (pair.better, pair.worse) {
          <li>
            <div>
              <span>"{who} put {pair.worse} over {pair.better}"</span>
              <small>{why_it_costs(pair)}</small>
            </div>
            <strong class="danger number">"−{pair.cost}"</strong>
          </li>
        }
      </ul>
      <p class="sum">
        "{full_marks} − {@reversals.map(pair => "{pair.cost}").join(" − ")} = {@score}"
      </p>
    }
  </div>
}

fn why_it_costs(pair: Pair) -> Text {
  cuts = if pair.cuts.size == 1 {
    "a cut of {pair.cost}"
  } else {
    "cuts of {pair.cuts.map(cut => "{cut}").join(" + ")}"
  }

  "{how_clear(pair.cost)}: the judge had {pair.better} ahead by {cuts}."
}

table how_clear(cost: Int) -> Str {
  1..=3 => "A close call"
  4..=6 => "A clear difference"
  else  => "An obvious difference"
}
