// Lemmas that tie the arithmetic in deals.stet to the unit-by-unit rules in rules.stet.
part of deals

// How many of a multi-buy's first units are free.
pub spec fn free_places(units: Int, buy: Quantity, pay_for: Quantity) -> Int {
  if units <= 0 { return 0 }
  free_places(units - 1, buy, pay_for) + if (units - 1) % buy >= pay_for { 1 } else { 0 }
}

proof fn free_places_by_sets(units: Int, buy: Quantity, pay_for: Quantity) {
  claim if units >= 0 and pay_for <= buy {
    free_places(units, buy, pay_for)
      == units / buy * (buy - pay_for) + max(units % buy - pay_for, 0)
  }

  if units > 0 { free_places_by_sets(units - 1, buy, pay_for) }
}

pub proof fn free_cents_of_copies(
  prices: [Int],
  cents: Int,
  count: Int,
  buy: Quantity,
  pay_for: Quantity,
) {
  require count >= 0
  claim free_cents(prices + copies(cents, count), buy, pay_for)
    == free_cents(prices, buy, pay_for) + cents * (
      free_places(prices.size + count, buy, pay_for) - free_places(prices.size, buy, pay_for)
    )

  if count > 0 { free_cents_of_copies(prices, cents, count - 1, buy, pay_for) }
}

pub spec fn cents_at(basket: [Line], line: Int) -> Int { basket.get(line)?.price.units else 0 }

// The price of each picked unit, in the order of the picks.
pub spec fn prices_by_pick(picks: [Pick], basket: [Line]) -> [Int] {
  picks.flat_map(pick => copies(cents_at(basket, pick.line), pick.count))
}

spec fn descends(prices: [Int]) -> Bool {
  every at in 1..prices.size { prices[at - 1] >= prices[at] }
}

// A sum over the picked units can be taken a pick at a time.
proof fn sum_by_pick(picks: [Pick], basket: [Line], worth: fn(Int) -> Int) {
  claim unit_prices(picks, basket).sum(worth) == picks.sum(pick => if pick.line < basket.size {
    worth(cents_at(basket, pick.line)) * pick.count
  } else {
    0
  })

  if basket.last() is some(last) {
    earlier = basket[..basket.size - 1]
    sum_by_pick(picks, earlier, worth)
    prove copies(last.price.units, units_from_line(picks, earlier.size)).sum(worth)
      == worth(last.price.units) * units_from_line(picks, earlier.size)
    sum_scaled(
      picks,
      worth(last.price.units),
      pick => if pick.line == earlier.size { pick.count } else { 0 },
      pick => if pick.line == earlier.size { worth(last.price.units) * pick.count } else { 0 },
    )
  }
}

// Sorting the picks by price puts their units in the basket's order.
pub proof fn sorted_picks_follow_the_basket(row: [Pick], picks: [Pick], basket: [Line]) {
  require is_permutation(row, picks), has_dearest_first(basket)
  require every pick in picks { pick.line < basket.size }
  require every at in 1..row.size {
    cents_at(basket, row[at - 1].line) >= cents_at(basket, row[at].line)
  }

  claim prices_by_pick(row, basket) == unit_prices(picks, basket)

  a = prices_by_pick(row, basket)
  b = unit_prices(picks, basket)
  prove every cents in a + b { a.count_of(cents) == b.count_of(cents) } by {
    sum_by_pick(picks, basket, each => if each == cents { 1 } else { 0 })
    count_by_pick(row, basket, cents)
    permutation_sum(row, picks, pick => if cents_at(basket, pick.line) == cents {
      pick.count
    } else {
      0
    })
  }

  picks_descend(row, basket)
  lines_descend(picks, basket)
  permutation_sorted(a, b, (x, y) => x > y)
}

proof fn count_by_pick(row: [Pick], basket: [Line], cents: Int) {
  claim prices_by_pick(row, basket).count_of(cents)
    == row.sum(pick => if cents_at(basket, pick.line) == cents { pick.count } else { 0 })

  if row.last() is some(last) {
    earlier = row[..row.size - 1]
    count_by_pick(earlier, basket, cents)
  }
}

proof fn picks_descend(row: [Pick], basket: [Line]) {
  require every at in 1..row.size {
    cents_at(basket, row[at - 1].line) >= cents_at(basket, row[at].line)
  }

  spec prices = prices_by_pick(row, basket)
  claim descends(prices)
  claim if row.last() is some(last) { prices.last() == cents_at(basket, last.line) }

  if row.last() is some(last) {
    earlier = row[..row.size - 1]
    picks_descend(earlier, basket)
  }
}

proof fn lines_descend(picks: [Pick], basket: [Line]) {
  require has_dearest_first(basket)

  spec prices = unit_prices(picks, basket)
  claim descends(prices)
  claim if basket.last() is some(last) {
    every cents in prices { cents >= last.price.units }
  }

  if basket.size > 0 { lines_descend(picks, basket[..basket.size - 1]) }
}
