// Four ear tags to put in order, by dragging or with buttons.
import icons { Icon }
import extra/sortable { Sortable }
import ../../share/placing { Animal, Placing }

const position_names: [Str] = ["Best", "Second", "Third", "Last"]

pub view Ranker(label: Str, edit order: Placing) {
  fn reorder(animals: [Animal]) {
    @order = Placing.from_list(animals) else panic("a move keeps every animal")
  }

  fn drop(move: sortable.Move<Animal>) {
    var animals = @order.animals()
    move.apply(edit animals, animal => animal)
    reorder(animals)
  }

  // At either end this does nothing. The button there is only `aria-disabled`, since one that's
  // `disabled` would lose the focus.
  fn nudge(animal: Animal, steps: Int) {
    from = @order.position_of(animal)
    var animals = @order.animals()
    animals.swap(from, (from + steps).clamp(0, 3))
    reorder(animals)
  }

  <div class="ranker">
    <ol aria-hidden="true">
      for name in position_names { <li>{name}</li> }
    </ol>
    <Sortable
      items={@order.animals()}
      id={animal => animal}
      name={animal => "Animal {animal}"}
      label={label}
      on.move={drop(value)}
    >
      view row(animal) {
        position = @order.position_of(animal)
        <div class="ranked">
          <Tag animal={animal}/>
          <button
            type="button"
            class="icon end"
            aria-label="Move {animal} up"
            aria-disabled={position == 0}
            on.click={nudge(animal, -1)}
          >
            <Icon name={icons.arrow_up}/>
          </button>
          <button
            type="button"
            class="icon"
            aria-label="Move {animal} down"
            aria-disabled={position == 3}
            on.click={nudge(animal, 1)}
          >
            <Icon name={icons.arrow_down}/>
          </button>
        </div>
      }
    </Sortable>
  </div>
}

pub view Tag(animal: Animal) { <span class="tag">"{animal}"</span> }

// A placing on one line, with the best animal first.
pub view Tags(placing: Placing, ...span) {
  <span class="tags" role="img" aria-label={placing.written()} ...>
    for position, animal in placing.animals() key position { <Tag animal={animal}/> }
  </span>
}
