// What a pen shows once it has closed.
import fields
import icons { Icon }
import extra/data_table
import widgets/dialog
import ../../share/alphabetical { single_spaced }
import ../../share/placing { Placing }
import ../../share/scoring { Official, full_marks, top_mark }
import ../../src/results { PenResults, ScoredCard, Sealer }
import ./cuts_drawing { CutsDrawing }
import ./explanation { Explanation }
import ./ranker { Tags }

pub view Results(results: PenResults) {
  live official = results.verdict.official
  live mine = results.cards.first_where(card => card.is_mine)

  <SealedBy sealer={results.sealer}/>
  <div class="columns results">
    <div class="card stack my-result">
      if @mine?.placing is some(card) {
        <h3>"Your score"</h3>
        if results.has_spoken_reasons and @mine is some(scored) {
          <PlacingAndReasons card={scored}/>
          <h3>"Your placing"</h3>
        }
        <Explanation official={@official} card={card} who="You"/>
      } else {
        <h3>"The official order"</h3>
        <CutsDrawing official={@official}/>
        if @mine is not none {
          <p class="alert warning">
            "You had no card in when this pen closed, so you score 0 for it."
          </p>
        }
      }
    </div>
    <div class="stack">
      if not results.verdict.reasons.is_blank() {
        <div class="card stack">
          <h3>"The judge's reasons"</h3><p class="prose reasons">{results.verdict.reasons}</p>
        </div>
      }
      <Agreement official={@official} cards={results.cards.filter_map(card => card.placing)}/>
      <div class="card stack">
        <hgroup>
          <h3>"Everyone's cards"</h3><p>"Choose a card to see where its points went."</p>
        </hgroup>
        <CardsTable
          official={@official}
          cards={results.cards}
          has_spoken_reasons={results.has_spoken_reasons}
        />
      </div>
    </div>
  </div>
}

view SealedBy(sealer: Sealer) {
  <p class="with-icon sealer" class.warning={not sealer.is_current_judge}>
    <Icon name={icons.stamp}/>
    if sealer.is_current_judge {
      "Sealed by {sealer.name}"
    } else {
      "Sealed by {sealer.name}, who isn't this contest's current judge"
    }
  </p>
}

view PlacingAndReasons(card: ScoredCard) {
  <div class="score-line my-total">
    <div>
      <p>"{card.score} for placing"</p>
      <p>
        if card.mark is some(mark) { "{mark} for reasons" } else { "Not heard" }
      </p>
      <MarkedBy card={card}/>
    </div>
    <p class="score"><strong>"{card.total}"</strong>" / {full_marks + top_mark}"</p>
  </div>
}

view MarkedBy(card: ScoredCard) {
  if card.marked_by is some(name) { <small class="marker warning">"Marked by {name}"</small> }
}

// Shows which pairs caught people out.
view Agreement(official: Official, cards: List<Placing>) {
  if cards.is_empty() { return }
  <div class="card stack">
    <h3>"Who agreed with the judge"</h3>
    <ul class="agreement">
      for pair in official.pairs() key (pair.better, pair.worse) {
        agreed = cards.count(card => not pair.is_reversed_on(card))
        <li>
          <span>"{pair.better} over {pair.worse}"</span>
          <span class="bar"><span style.width="{100 * agreed / cards.size}%"></span></span>
          <span class="number muted">"{agreed} of {cards.size}"</span>
        </li>
      }
    </ul>
  </div>
}

data Row { name: Text, score: Int, mark: Int, total: Int, id: Text }
Row is fields.Fields

// With reasons there's no room on a phone for a column of cards, so each goes under its name.
fn columns_for(has_spoken_reasons: Bool) -> List<data_table.Column> {
  name = data_table.column("name", "Name", cell_class: "wrap")
  if has_spoken_reasons {
    [
      name,
      data_table.column("score", "Placing", sortable: false),
      data_table.column("mark", "Reasons", sortable: false),
      data_table.column("total", "Total"),
    ]
  } else {
    [name, data_table.column("card", "Card", has_data: false), data_table.column("total", "Score")]
  }
}

view CardsTable(official: Official, cards: List<ScoredCard>, has_spoken_reasons: Bool) {
  var explained_id: Text? = none
  live by_id = Map.of(cards, card => (card.id, card))
  live rows = cards.map(card => Row {
    name: single_spaced(card.name),
    score: card.score,
    mark: card.mark else 0,
    total: card.total,
    id: card.id,
  })

  live columns = columns_for(has_spoken_reasons)
  live table = data_table.table(@rows, row => row.id, @columns, default_sort: "-total")

  <data_table.Table
    table={@table}
    label="Everyone's cards"
    cards={false}
    empty="Nobody has entered."
    class="scores"
    class.with-reasons={has_spoken_reasons}
  >
    view cell(row, field) {
      card = @by_id.get(row.id) else return
      match field {
        "name" if has_spoken_reasons => <div class="who with-card">
          <Name name={card.name} is_mine={card.is_mine}/>
          <CardButton card={card} on.explain={@explained_id = row.id}/>
          <MarkedBy card={card}/>
        </div>
        "name" => <Name name={card.name} is_mine={card.is_mine}/>
        "card" => <CardButton card={card} on.explain={@explained_id = row.id}/>
        "score" => "{card.score}"
        "mark" => if card.mark is some(mark) {
          "{mark}"
        } else {
          <small class="muted">"Not heard"</small>
        }
        else => "{card.total}"
      }
    }
  </data_table.Table>
  if @table.page_count > 1 { <data_table.Footer table={@table}/> }

  if @by_id.get(@explained_id else "") is some(card) and card.placing is some(placing) {
    <dialog.Dialog aria-label="{card.name}'s card" on.close={@explained_id = none}>
      <div class="stack">
        <Explanation official={official} card={placing} who={card.name}/>
        <button autofocus on.click={@explained_id = none}>"Done"</button>
      </div>
    </dialog.Dialog>
  }
}

view CardButton(card: ScoredCard, on.explain) {
  if card.placing is some(placing) {
    <button class="plain" aria-label="Explain {card.name}'s card" on.click={on.explain()}>
      <Tags placing={placing}/>
    </button>
  } else {
    <span class="muted">"No card"</span>
  }
}

pub view Name(name: Str, is_mine: Bool) {
  <span>
    {name} if is_mine { " " <span class="badge success mine">"You"</span> }
  </span>
}
