// What a pen shows once it has closed.
import fields
import icons { Icon }
import extra/data_table
import widgets/dialog
import ../../share/placing { Placing }
import ../../share/scoring { Official }
import ../../src/results { PenResults, ScoredCard, Sealer }
import ./cuts_drawing { CutsDrawing }
import ./explanation { Explanation }
import ./ranker { Tags }

pub view Results(results: PenResults) {
  live official = results.verdict.official
  live mine = results.cards.first_where(card => card.is_mine)

  <SealedBy sealer={results.sealer}/>
  <div class="columns results">
    <div class="card stack my-result">
      if @mine?.placing is some(card) {
        <h3>"Your score"</h3>
        <Explanation official={@official} card={card} who="You"/>
      } else {
        <h3>"The official order"</h3>
        <CutsDrawing official={@official}/>
        if @mine is not none {
          <p class="alert warning">
            "You had no card in when this pen closed, so you score 0 for it."
          </p>
        }
      }
    </div>
    <div class="stack">
      if not results.verdict.reasons.is_blank() {
        <div class="card stack">
          <h3>"The judge's reasons"</h3><p class="prose reasons">{results.verdict.reasons}</p>
        </div>
      }
      <Agreement official={@official} cards={results.cards.filter_map(card => card.placing)}/>
      <div class="card stack">
        <hgroup>
          <h3>"Everyone's cards"</h3><p>"Choose a card to see where its points went."</p>
        </hgroup>
        <CardsTable official={@official} cards={results.cards}/>
      </div>
    </div>
  </div>
}

view SealedBy(sealer: Sealer) {
  <p class="with-icon sealer" class.warning={not sealer.is_current_judge}>
    <Icon name={icons.stamp}/>
    if sealer.is_current_judge {
      "Sealed by {sealer.name}"
    } else {
      "Sealed by {sealer.name}, who isn't this contest's current judge"
    }
  </p>
}

// Shows which pairs caught people out.
view Agreement(official: Official, cards: List<Placing>) {
  if cards.is_empty() { return }
  <div class="card stack">
    <h3>"Who agreed with the judge"</h3>
    <ul class="agreement">
      for pair in official.pairs() key (pair.better, pair.worse) {
        agreed = cards.count(card => not pair.is_reversed_on(card))
        <li>
          <span>"{pair.better} over {pair.worse}"</span>
          <span class="bar"><span style.width="{100 * agreed / cards.size}%"></span></span>
          <span class="number muted">"{agreed} of {cards.size}"</span>
        </li>
      }
    </ul>
  </div>
}

data Row { name: Text, score: Int, id: Text }
Row is fields.Fields

view CardsTable(official: Official, cards: List<ScoredCard>) {
  var explained_id: Text? = none
  live by_id = Map.of(cards, card => (card.id, card))
  live rows = cards.map(card => Row { name: card.name, score: card.score, id: card.id })
  live columns = [
    data_table.column("name", "Name", cell_class: "wrap"),
    data_table.column("card", "Card", has_data: false),
    data_table.column("score", "Score"),
  ]
  live table = data_table.table(@rows, row => row.id, @columns, default_sort: "-score")

  <data_table.Table
    table={@table}
    label="Everyone's cards"
    cards={false}
    empty="Nobody has entered."
    class="scores"
  >
    view cell(row, field) {
      card = @by_id.get(row.id) else return
      match field {
        "name" => <Name name={card.name} is_mine={card.is_mine}/>
        "card" => if card.placing is some(placing) {
          <button
            class="plain"
            aria-label="Explain {card.name}'s card"
            on.click={@explained_id = row.id}
          >
            <Tags placing={placing}/>
          </button>
        } else {
          <span class="muted">"No card"</span>
        }
        else => "{card.score}"
      }
    }
  </data_table.Table>
  if @table.page_count > 1 { <data_table.Footer table={@table}/> }

  if @by_id.get(@explained_id else "") is some(card) and card.placing is some(placing) {
    <dialog.Dialog aria-label="{card.name}'s card" on.close={@explained_id = none}>
      <div class="stack">
        <Explanation official={official} card={placing} who={card.name}/>
        <button autofocus on.click={@explained_id = none}>"Done"</button>
      </div>
    </dialog.Dialog>
  }
}

pub view Name(name: Str, is_mine: Bool) {
  <span>
    {name} if is_mine { " " <span class="badge success mine">"You"</span> }
  </span>
}
