// The brief's rule, for the claims in scoring.stet: "Each reversed pair costs exactly the sum of
// the cuts between those two animals in the official order." None of this runs, and it calls none
// of the code that it judges.
import ./placing { Placing }
import ./scoring { Cut, Official, Pair }

pub spec fn is_above(order: Placing, a: Int, b: Int) -> Bool {
  (order.first == a and (order.second == b or order.third == b or order.fourth == b))
    or (order.second == a and (order.third == b or order.fourth == b))
    or (order.third == a and order.fourth == b)
}

pub spec fn is_reversed(official: Official, card: Placing, a: Int, b: Int) -> Bool {
  is_above(official.placing, a, b) and is_above(card, b, a)
}

// The cut below `upper` counts if `a` is at or above that animal, and `b` is below it.
spec fn spans_cut_below(order: Placing, upper: Int, a: Int, b: Int) -> Bool {
  (a == upper or is_above(order, a, upper)) and is_above(order, upper, b)
}

spec fn cut_if_between(order: Placing, upper: Int, cut: Int, a: Int, b: Int) -> Int {
  if spans_cut_below(order, upper, a, b) { cut } else { 0 }
}

pub spec fn cuts_between(official: Official, a: Int, b: Int) -> Int {
  order = official.placing
  cut_if_between(order, order.first, official.cuts.top, a, b)
    + cut_if_between(order, order.second, official.cuts.middle, a, b)
    + cut_if_between(order, order.third, official.cuts.bottom, a, b)
}

// The same cuts one by one, from the top down, as a contestant reads them.
pub spec fn each_cut_between(official: Official, a: Int, b: Int) -> [Cut] {
  Official { placing: order, cuts } = official
  (if spans_cut_below(order, order.first, a, b) { [cuts.top] } else { [] })
    + (if spans_cut_below(order, order.second, a, b) { [cuts.middle] } else { [] })
    + (if spans_cut_below(order, order.third, a, b) { [cuts.bottom] } else { [] })
}

pub spec fn cost_of_pair(official: Official, card: Placing, a: Int, b: Int) -> Int {
  if is_reversed(official, card, a, b) {
    cuts_between(official, a, b)
  } else if is_reversed(official, card, b, a) {
    cuts_between(official, b, a)
  } else {
    0
  }
}

pub spec fn cost_of_all_pairs(official: Official, card: Placing) -> Int {
  cost_of_pair(official, card, 1, 2)
    + cost_of_pair(official, card, 1, 3)
    + cost_of_pair(official, card, 1, 4)
    + cost_of_pair(official, card, 2, 3)
    + cost_of_pair(official, card, 2, 4)
    + cost_of_pair(official, card, 3, 4)
}

pub spec fn times_listed(pairs: [Pair], better: Int, worse: Int) -> Int {
  pairs.count(pair => pair.better == better and pair.worse == worse)
}
