test "a new pen gets one more than the highest number, or after 999 the lowest that's free" {
  expect next_number([]) == 1 and next_number([2, 998]) == 999
  expect next_number([1, 2, 4, 999]) == 3
  expect next_number([1, 1000]) == 2  // An earlier release could go past 999.

  var taken = List.filled_by(999, i => i + 1)
  expect next_number(taken) is none
  _ = taken.remove(997)
  expect next_number(taken) == 998
}
