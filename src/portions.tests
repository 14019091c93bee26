fn portion(rate: Rate, amount: Money) -> Portion { Portion { rate, amount } }

test "portions at one rate add up, and the highest rate comes first" {
  expect by_rate([portion(5, 1), portion(0, 0), portion(20, 2), portion(5, 3)])
    == [portion(20, 2), portion(5, 4), portion(0, 0)]
}

test "a leftover cent goes to the largest fraction, whatever its rate" {
  expect after_saving([portion(20, 1), portion(5, 2)], 0.01) == [portion(20, 1), portion(5, 1.99)]
}

test "leftover cents go one each to the higher rates when their fractions tie" {
  expect after_saving([portion(0, 10), portion(20, 10), portion(5, 10)], 0.05)
    == [portion(20, 9.98), portion(5, 9.98), portion(0, 9.99)]
}

test "a saving is split among rates, and not among the portions that make them up" {
  expect after_saving([portion(5, 1), portion(20, 1.50), portion(5, 1)], 0.01)
    == [portion(20, 1.50), portion(5, 1.99)]
}

test "a rate that has nothing gets none of a saving" {
  expect after_saving([portion(20, 0)], 0) == [portion(20, 0)]
  expect after_saving([portion(20, 0), portion(5, 0.01), portion(0, 0.01)], 0.01)
    == [portion(20, 0), portion(5, 0), portion(0, 0.01)]
}

test "the largest amounts are split exactly" {
  half: Money = 500_000_000_000
  expect after_saving([portion(5, half), portion(20, half)], 999_999_999_999.99)
    == [portion(20, 0), portion(5, 0.01)]
}
