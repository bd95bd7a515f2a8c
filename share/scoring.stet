// How a card is scored. The server scores real cards with this, and the page scores practice ones.
// scoring_spec.stet states the brief's rule separately, and the claims here hold this code to it.
import ./placing { Animal, Placing, Position }
import ./scoring_spec {
  cost_of_all_pairs, cost_of_pair, cuts_between, each_cut_between, is_above, is_reversed,
  times_listed,
}

pub const full_marks = 50

// What the judge gives for someone's spoken reasons.
pub type Mark = Int where 0 <= it <= 50, "A mark is a whole number from 0 to 50."

pub const top_mark: Mark = 50

// How far apart two neighbors in the official order are.
pub type Cut = Int where 1 <= it <= 50, "A cut is a whole number from 1 to 50."

// A deduction is never capped, so it's the cuts that have to keep a score from going below 0.
pub data Cuts { top: Cut, middle: Cut, bottom: Cut }
  where worst_deduction(top, middle, bottom) <= full_marks,
    "Those cuts are too large. The worst card would lose more than its 50 points."

// What a card loses if it's exactly backwards. Three of the six pairs span the top cut, four the
// middle one, and three the bottom one.
pub fn worst_deduction(top: Cut, middle: Cut, bottom: Cut) -> Int {
  3 * top + 4 * middle + 3 * bottom
}

pub data Official { placing: Placing, cuts: Cuts }

// Two animals, of which the judge has `better` above `worse`. `cuts` are those between them.
pub data Pair { better: Animal, worse: Animal, cuts: List<Cut>, cost: Int }

pub fn Cuts.list(self) -> List<Cut> { [@top, @middle, @bottom] }

// How far the animal in this position is behind the best one.
pub fn Cuts.distance_to(self, position: Position) -> Int {
  match position {
    0 => 0
    1 => @top
    2 => @top + @middle
    else => @top + @middle + @bottom
  }
}

// All six pairs, from the top of the official order down.
pub fn Official.pairs(self) -> List<Pair> {
  claim every pair in result { is_above(@placing, pair.better, pair.worse) }
  claim every pair in result { pair.cost == cuts_between(self, pair.better, pair.worse) }
  claim every pair in result { pair.cuts == each_cut_between(self, pair.better, pair.worse) }
  claim every a: Animal, b: Animal {
    times_listed(result, a, b) == if is_above(@placing, a, b) { 1 } else { 0 }
  }

  Placing { first, second, third, fourth } = @placing
  Cuts { top, middle, bottom } = @cuts
  [
    Pair { better: first, worse: second, cuts: [top], cost: top },
    Pair { better: first, worse: third, cuts: [top, middle], cost: top + middle },
    Pair { better: first, worse: fourth, cuts: [top, middle, bottom], cost: top + middle + bottom },
    Pair { better: second, worse: third, cuts: [middle], cost: middle },
    Pair { better: second, worse: fourth, cuts: [middle, bottom], cost: middle + bottom },
    Pair { better: third, worse: fourth, cuts: [bottom], cost: bottom },
  ]
}

pub fn Pair.is_reversed_on(self, card: Placing) -> Bool {
  claim result == is_above(card, @worse, @better)

  card.position_of(@worse) < card.position_of(@better)
}

// The pairs that a card has the wrong way round, which explain its score.
pub fn Official.reversals(self, card: Placing) -> List<Pair> {
  claim every pair in result { is_reversed(self, card, pair.better, pair.worse) }
  claim every pair in result { pair.cost == cuts_between(self, pair.better, pair.worse) }
  claim every pair in result { pair.cuts == each_cut_between(self, pair.better, pair.worse) }
  claim every pair in result { pair.cost == pair.cuts.sum() }
  claim result.sum(pair => pair.cost) == cost_of_all_pairs(self, card)

  // No reversed pair is left out of the explanation, and none is in it twice.
  claim every a: Animal, b: Animal {
    times_listed(result, a, b) == if is_reversed(self, card, a, b) { 1 } else { 0 }
  }

  pairs = @pairs()
  var reversed = List<Pair>()
  for done, pair in pairs {
    invariant reversed.sum(found => found.cost)
      == pairs[..done].sum(seen => cost_of_pair(self, card, seen.better, seen.worse))
    invariant every a: Animal, b: Animal {
      times_listed(reversed, a, b)
        == if is_reversed(self, card, a, b) { times_listed(pairs[..done], a, b) } else { 0 }
    }

    if pair.is_reversed_on(card) { reversed.push(pair) }
  }

  proof pairs_cover_every_cost(self, card)
  reversed
}

// Going through the pairs in the judge's order adds up to the same as going through them by tag.
proof fn pairs_cover_every_cost(official: Official, card: Placing) {
  spec order = official.placing
  claim cost_of_all_pairs(official, card)
    == cost_of_pair(official, card, order.first, order.second)
      + cost_of_pair(official, card, order.first, order.third)
      + cost_of_pair(official, card, order.first, order.fourth)
      + cost_of_pair(official, card, order.second, order.third)
      + cost_of_pair(official, card, order.second, order.fourth)
      + cost_of_pair(official, card, order.third, order.fourth)
}

pub fn Official.score(self, card: Placing) -> Int {
  claim result == 50 - cost_of_all_pairs(self, card)

  // Handing in a card is never worse than the 0 for handing in none, and only the judge's own order
  // gets full marks.
  claim 0 <= result <= 50
  claim (result == 50) == (card == @placing)

  full_marks - @reversals(card).sum(pair => pair.cost)
}
