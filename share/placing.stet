// An order of a pen's four animals, from best to worst.

// An animal is known by the number on its tag.
pub type Animal = Int where 1 <= it <= 4

// Position 0 is the best.
pub type Position = Int where 0 <= it <= 3

pub data Placing { first: Animal, second: Animal, third: Animal, fourth: Animal }
  where are_distinct(first, second, third, fourth), "Place each of the four animals once."

pub fn are_distinct(a: Int, b: Int, c: Int, d: Int) -> Bool {
  a != b and a != c and a != d and b != c and b != d and c != d
}

pub const in_tag_order = Placing { first: 1, second: 2, third: 3, fourth: 4 }

// Returns none unless `animals` has each of the four once.
pub fn Placing.from_list(animals: [Animal]) -> Placing? {
  [first, second, third, fourth] = animals else return none
  if are_distinct(first, second, third, fourth) {
    Placing { first, second, third, fourth }
  } else {
    none
  }
}

pub fn Placing.animals(self) -> List<Animal> { [@first, @second, @third, @fourth] }

pub fn Placing.animal_at(self, position: Position) -> Animal {
  match position {
    0 => @first
    1 => @second
    2 => @third
    else => @fourth
  }
}

pub fn Placing.position_of(self, animal: Animal) -> Position {
  claim @animal_at(result) == animal

  if animal == @first {
    0
  } else if animal == @second {
    1
  } else if animal == @third {
    2
  } else {
    3
  }
}

// As it's called out in the ring, such as 3-1-4-2.
pub fn Placing.written(self) -> Text { "{@first}-{@second}-{@third}-{@fourth}" }
