import ./budget { max_steps }

fn free(high: Int, gain: i128) -> Variable { Variable { range: Range { low: 0, high }, gain } }

// A sum of the first variables, each times its factor.
fn sum_of(factors: [Int], low: Int, high: Int) -> Variable {
  terms = List.filled_by(factors.size, at => Term { variable: at, factor: factors[at] })
  Variable { range: Range { low, high }, terms }
}

fn most_gained(variables: [Variable], to_beat: i128 = -1) -> i128? {
  var budget = Budget(max_steps)
  var tableau = Tableau(variables, edit budget)
  tableau.solve(variables.map(variable => variable.range), to_beat, edit budget)
}

// The most is at 15/4 and 9/4, where it's 41.25.
fn two_products() -> List<Variable> {
  [free(100, 8), free(100, 5), sum_of([1, 1], 0, 6), sum_of([9, 5], 0, 45)]
}

test "the solution is exact, and can be solved again for narrower ranges" {
  var budget = Budget(max_steps), ranges = two_products().map(variable => variable.range)
  var tableau = Tableau(two_products(), edit budget)
  expect tableau.solve(ranges, 0, edit budget) == 41
  expect tableau.values(ranges).map(value => (value.numerator, value.denominator))
    == [(15, 4), (9, 4), (6, 1), (45, 1)]

  ranges[0].high = 3
  expect tableau.solve(ranges, 0, edit budget) == 39
  expect tableau.values(ranges).map(value => value.floor()) == [3, 3, 6, 42]
}

test "there's no solution that doesn't beat the given gain" {
  expect most_gained(two_products(), to_beat: 40) == 41
  expect most_gained(two_products(), to_beat: 41) is none
}

test "there's no solution if the ranges can't all be met" {
  expect most_gained([free(2, 1), free(2, 1), sum_of([1, 1], 5, 9)]) is none
}

test "numbers that outgrow a row are too complex, and don't overflow" {
  expect most_gained([free(1, i128(1) << 62)]) fails TooComplex {}
  expect most_gained([
    free(9, 1 << 61),
    free(9, 1 << 61),
    sum_of([7, 1009], 0, 50),
  ]) fails TooComplex {}
}
