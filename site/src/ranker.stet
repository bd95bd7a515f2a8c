// Four ear tags to put in order, by dragging or with buttons.
import browser
import icons { Icon }
import extra/sortable
import ../../share/placing { Animal, Placing }

const position_names: [Str] = ["Best", "Second", "Third", "Last"]

fn placing_of(animals: [Animal]) -> Placing {
  Placing.from_list(animals) else panic("a move keeps every animal")
}

fn moved(order: Placing, move: sortable.Move<Animal>) -> Placing {
  var animals = order.animals()
  move.apply(edit animals, animal => animal)
  placing_of(animals)
}

// `order` gives the list its first order. From then on it's always what the list shows, even while
// an animal is being moved.
pub view Ranker(label: Str, edit order: Placing) {
  var settled = @order  // What Escape goes back to.
  live board = sortable.board(
    [@settled.animals()],
    animal => animal,
    animal => "Animal {animal}",
    on.move: @settled = moved(@settled, value),
  )
  live shown = if @board.planned is some(move) { moved(@settled, move) } else { @settled }

  task report_order {
    restart on @shown

    @order = @shown
  }

  // A click outside the list cancels a move before the button that was clicked hears of it. This
  // listener runs earlier still, so the animal stays where it's shown.
  fn settle_at_each_click() { window.on_click(_ => @settled = @shown, capture: true) }

  // At either end this does nothing. The button there is only `aria-disabled`, since one that's
  // `disabled` would lose the focus.
  fn nudge(animal: Animal, steps: Int) {
    from = @settled.position_of(animal)
    var animals = @settled.animals()
    animals.swap(from, (from + steps).clamp(0, 3))
    @settled = placing_of(animals)
  }

  <div class="ranker" on.mount={settle_at_each_click()}>
    <ol aria-hidden="true">
      for name in position_names { <li>{name}</li> }
    </ol>
    <sortable.Column board={@board} index={0} label={label}>
      view row(animal) {
        position = @shown.position_of(animal)
        <div class="ranked">
          <Tag animal={animal}/>
          <button
            type="button"
            class="icon end"
            aria-label="Move {animal} up"
            aria-disabled={position == 0}
            on.click={nudge(animal, -1)}
          >
            <Icon name={icons.arrow_up}/>
          </button>
          <button
            type="button"
            class="icon"
            aria-label="Move {animal} down"
            aria-disabled={position == 3}
            on.click={nudge(animal, 1)}
          >
            <Icon name={icons.arrow_down}/>
          </button>
        </div>
      }
    </sortable.Column>
  </div>
}

pub view Tag(animal: Animal) { <span class="tag">"{animal}"</span> }

// A placing on one line, with the best animal first.
pub view Tags(placing: Placing, ...span) {
  <span class="tags" role="img" aria-label={placing.written()} ...>
    for position, animal in placing.animals() key position { <Tag animal={animal}/> }
  </span>
}
