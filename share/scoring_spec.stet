// The brief's rule, for the claims in scoring.stet: "Each reversed pair costs exactly the sum of
// the cuts between those two animals in the official order." None of this runs, and it calls none
// of the code that it judges.
import ./placing { Placing }
import ./scoring { Official }

pub spec fn is_above(order: Placing, a: Int, b: Int) -> Bool {
  (order.first == a and (order.second == b or order.third == b or order.fourth == b))
    or (order.second == a and (order.third == b or order.fourth == b))
    or (order.third == a and order.fourth == b)
}

pub spec fn is_reversed(official: Official, card: Placing, a: Int, b: Int) -> Bool {
  is_above(official.placing, a, b) and is_above(card, b, a)
}

// The cut below `upper` counts if `a` is at or above that animal, and `b` is below it.
spec fn cut_if_between(order: Placing, upper: Int, cut: Int, a: Int, b: Int) -> Int {
  if (a == upper or is_above(order, a, upper)) and is_above(order, upper, b) { cut } else { 0 }
}

pub spec fn cuts_between(official: Official, a: Int, b: Int) -> Int {
  order = official.placing
  cut_if_between(order, order.first, official.cuts.top, a, b)
    + cut_if_between(order, order.second, official.cuts.middle, a, b)
    + cut_if_between(order, order.third, official.cuts.bottom, a, b)
}

pub spec fn cost_of_pair(official: Official, card: Placing, a: Int, b: Int) -> Int {
  if is_reversed(official, card, a, b) {
    cuts_between(official, a, b)
  } else if is_reversed(official, card, b, a) {
    cuts_between(official, b, a)
  } else {
    0
  }
}

pub spec fn cost_of_all_pairs(official: Official, card: Placing) -> Int {
  cost_of_pair(official, card, 1, 2)
    + cost_of_pair(official, card, 1, 3)
    + cost_of_pair(official, card, 1, 4)
    + cost_of_pair(official, card, 2, 3)
    + cost_of_pair(official, card, 2, 4)
    + cost_of_pair(official, card, 3, 4)
}
