// A made-up pen that teaches the scoring. It needs no account, and saves nothing.
import icons { Icon }
import ../../share/placing { Animal, Placing }
import ../../share/scoring { Cuts, Official }
import ./explanation { Explanation }
import ./layout { Brand, Layout }
import ./ranker { Ranker, Tag }

const official = Official {
  placing: Placing { first: 3, second: 1, third: 4, fourth: 2 },
  cuts: Cuts { top: 2, middle: 6, bottom: 3 },
}

table description(animal: Animal) -> Str {
  1    => "Long and well fleshed, with a good mouth. A touch narrow behind."
  2    => "Short and thin over the loin. She's lame, and her teeth miss the pad."
  3    => "Long, wide and square. She walks well, and her mouth is right."
  else => "Correct in the mouth, but short, plain and down on her pasterns."
}

view PracticeScreen() at "/practice" in Layout {
  var order = placing.in_tag_order
  var is_revealed = false

  <title>"Practice pen"</title>
  <div class="shell">
    <header>
      <Brand/>
      <div class="row">
        <a class="button ghost" href="/"><Icon name={icons.arrow_left}/>"Contests"</a>
      </div>
    </header>
    <main class="flow">
      <hgroup>
        <h1>"Practice pen"</h1>
        <p>
          "Here are four breeding ewes. Put them in order, and see how a judge would score you."
        </p>
      </hgroup>
      <div class="columns results">
        <div class="card stack">
          <ul class="list descriptions">
            for animal in placing.in_tag_order.animals() {
              <li><Tag animal={animal}/><div>{description(animal)}</div></li>
            }
          </ul>
          <Ranker label="Your order" order={edit @order}/>
          if @is_revealed {
            <p class="muted">"Keep moving them to see what other cards would score."</p>
          } else {
            <button class="primary" on.click={@is_revealed = true}>
              "Score {@order.written()}"
            </button>
          }
        </div>
        <div class="stack">
          if @is_revealed {
            <div class="card"><Explanation official={official} card={@order} who="You"/></div>
          }
          <HowScoringWorks/>
        </div>
      </div>
    </main>
  </div>
}

view HowScoringWorks() {
  <div class="card stack">
    <h2>"How scoring works"</h2>
    <p>
      "The judge puts the animals in order, and gives each gap between neighbors a number called a "
      <strong>"cut"</strong>
      ". A small cut is a close call, and a large one is an obvious difference."
    </p>
    <p>
      "You start with 50 points. Four animals make six pairs, and each pair that you have the wrong way round costs you the sum of the cuts between those two."
    </p>
    <p>"If your card isn't in when the pen closes, you score 0. So always hand one in."</p>
  </div>
}
