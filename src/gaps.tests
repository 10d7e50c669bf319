fn gaps_among(numbers: [Number]) -> Gaps {
  Gaps.among(numbers.map(number => Transition { number, time: 0, from: :halted, to: :running }))
}

test "a gap is a whole run of lost numbers, and may begin at 1" {
  expect gaps_among([3, 4, 4, 6, 10]).runs
    == [Gap { first: 1, last: 2 }, Gap { first: 5, last: 5 }, Gap { first: 7, last: 9 }]
  expect gaps_among([1, 2, 2, 3]).runs.is_empty() and gaps_among([]).runs.is_empty()
}

test "a gap may reach up to the highest number" {
  highest = Int.max_value()
  gaps = gaps_among([highest, highest])
  expect gaps.around(highest - 1) == Gap { first: 1, last: highest - 1 }
  expect gaps.around(highest) is none
}

test "only the lost numbers are in a gap" {
  gaps = gaps_among([3, 4, 6, 10])
  expect List.filled_by(12, i => i + 1).filter(number => gaps.around(number) is not none)
    == [1, 2, 5, 7, 8, 9]
}
