// Reads a placing such as 3142.
pub fn placed(digits: Int) -> Placing {
  Placing {
    first: digits / 1000,
    second: digits / 100 % 10,
    third: digits / 10 % 10,
    fourth: digits % 10,
  }
}

// No two of the six pairs cost the same, so a wrong pair gives a wrong score.
pub fn sample_official() -> Official {
  Official { placing: placed(3142), cuts: Cuts { top: 2, middle: 6, bottom: 3 } }
}

test "scores that were worked out by hand" {
  official = sample_official()
  expect official.score(placed(3142)) == 50
  expect official.score(placed(1342)) == 48  // the top pair
  expect official.score(placed(3412)) == 44  // the middle pair
  expect official.score(placed(3124)) == 47  // the bottom pair
  expect official.score(placed(1432)) == 40  // 2 + 8
  expect official.score(placed(1234)) == 34  // 2 + 11 + 3
  expect official.score(placed(2413)) == 11  // all six
}

test "a score is explained by each reversed pair and its cuts" {
  expect sample_official().reversals(placed(1234)) == [
    Pair { better: 3, worse: 1, cuts: [2], cost: 2 },
    Pair { better: 3, worse: 2, cuts: [2, 6, 3], cost: 11 },
    Pair { better: 4, worse: 2, cuts: [3], cost: 3 },
  ]
}

test "with the largest cuts, a card that's exactly backwards scores 0" {
  official = Official { placing: placed(1234), cuts: Cuts { top: 5, middle: 5, bottom: 5 } }
  expect official.score(placed(4321)) == 0
}

test "a placing has each of the four animals once" {
  expect Placing.from_list([3, 1, 4, 2]) == placed(3142)
  expect Placing.from_list([3, 1, 4, 3]) is none
  expect Placing.from_list([3, 1, 4]) is none
  expect Placing.from_list([3, 1, 4, 2, 1]) is none
}
