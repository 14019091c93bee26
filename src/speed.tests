// Orders that a search could get lost in, though their cheapest price is easy to see.
import random
import tasks
import ./budget { max_steps }
import ./bulk_model { PriceList }
import ./money { Money }
import ./order { Line, Quantity }
import ./pricing { price }
import ./promotions { Part, Promotion }
import ./samples { any_of, bundle, line, multi_buy, skus_of, some_of }

// The test fails if pricing goes over these limits, which are far above what it should need.
fn price_promptly(basket: [Line], promotions: [Promotion]) -> Money {
  tasks.isolated(
    limits: tasks.Limits { cpu: :total(10s), memory: 128 << 20 },
    () => price(basket, promotions).total,
  )
}

// Products at 10.00, 11.00 and so on.
fn products(prefix: Str, count: Int, each_of: Int) -> List<Line> {
  List.filled_by(count, at => line("{prefix}{at}", Money(10 + at), each_of))
}

test "a three-course meal deal for a banquet is priced promptly" {
  courses = ["starter", "main", "dessert"].map(course => products(course, 4, each_of: 200))
  meal = bundle(25, courses.map(course => any_of(skus_of(course))))
  expect price_promptly(courses.flat_map(course => course), [meal]) == 800 * 25
}

// Products that no other range shares, and how many of their units go in each set of a bundle.
data Range { lines: List<Line>, per_set: Quantity }

// Prices are often round, so that ties come up.
fn random_ranges(edit rng: random.Rng, count: Int) -> List<Range> {
  (most_products, most_each) = if rng.chance(0.5) { (20, 3) } else { (4, 200) }
  List.filled_by(count, range => {
    lines = List.filled_by(rng.between(1, most_products), at => {
      cents = if rng.chance(0.5) { rng.between(0, 4) * 500 } else { rng.between(1, 2000) }
      line("{range}-{at}", Money.units(cents), rng.between(1, most_each))
    })

    Range { lines, per_set: rng.between(1, 3) }
  })
}

// With only one bundle, each set takes the dearest units that are left, for as long as that pays.
fn cheapest_with_one_bundle(ranges: [Range], set_price: Money) -> Money {
  var units =
    ranges.map(range => range.lines.flat_map(each => List.filled(each.quantity, each.price.units)))
  for edit prices in units { prices.sort() }
  var total = units.sum(prices => prices.sum())
  loop {
    var shelf = 0
    for at, range in ranges {
      for _ in 0..range.per_set { shelf += units[at].pop() else return Money.units(total) }
    }

    total -= max(shelf - set_price.units, 0)
  }
}

test "any one bundle whose parts share no product is priced promptly" (seed: u64) {
  var rng = random.new(seed)
  count = rng.between(2, 8)
  ranges = random_ranges(edit rng, count)
  set_price = Money.units(rng.between(0, 1500 * ranges.sum(range => range.per_set)))
  deal = bundle(set_price, ranges.map(range => any_of(skus_of(range.lines), range.per_set)))
  expect price_promptly(ranges.flat_map(range => range.lines), [deal])
    == cheapest_with_one_bundle(ranges, set_price)
}

test "a pick-any-six box that's written as six parts is priced promptly" {
  wines = products("wine", 30, each_of: 2)
  box = bundle(50, List.filled(6, any_of(skus_of(wines))))
  expect price_promptly(wines, [box]) == 10 * 50
}

// Each part lists its products in its own order, and perhaps one that wasn't bought.
fn spelled_out(range: Range, edit rng: random.Rng) -> List<Part> {
  var parts = List<Part>(), left = Int(range.per_set)
  while left > 0 {
    var skus = skus_of(range.lines)
    if rng.chance(0.3) { skus.push("unsold {left}") }
    rng.shuffle(edit skus)
    quantity = rng.between(1, min(left, 2))
    parts.push(any_of(skus, quantity))
    left -= quantity
  }

  parts
}

test "a bundle is priced as promptly when its parts are split into smaller ones" (seed: u64) {
  var rng = random.new(seed)
  count = rng.between(1, 3)
  var ranges = random_ranges(edit rng, count), parts = List<Part>()
  for edit range in ranges {
    range.per_set = rng.between(1, 8)
    parts.append(spelled_out(range, edit rng))
  }

  rng.shuffle(edit parts)
  set_price = Money.units(rng.between(0, 1500 * ranges.sum(range => range.per_set)))
  expect price_promptly(ranges.flat_map(range => range.lines), [bundle(set_price, parts)])
    == cheapest_with_one_bundle(ranges, set_price)
}

test "two multi-buys that tie are priced promptly on many units" {
  promotions = [multi_buy(["screw"], 3, pay_for: 2), multi_buy(["screw"], 6, pay_for: 4)]
  expect price_promptly([line("screw", 1, 100_001)], promotions) == 66_668
}

// The tiers often save the same share of the price, which leaves the search most to choose from.
fn random_tier(edit rng: random.Rng, screws: Line) -> Promotion {
  scale = rng.between(1, 4)
  buy = rng.between(3, 5) * scale
  pay_for = buy - scale
  if rng.chance(0.5) {
    multi_buy([screws.sku], buy, pay_for)
  } else {
    bundle(screws.price * pay_for, [any_of([screws.sku], buy)])
  }
}

test "any quantity tiers on one product are priced promptly" (seed: u64) {
  var rng = random.new(seed)
  basket = [line("screw", Money.units(rng.between(1, 500)), rng.between(20_000, 50_000))]
  tiers = List.filled_by(rng.between(2, 4), _ => random_tier(edit rng, basket[0]))
  expect price_promptly(basket, tiers) == PriceList(basket, tiers).cheapest_price(basket)
}

// Prices are often round or all the same, so that ties come up.
fn random_bulk_order(edit rng: random.Rng) -> List<Line> {
  (step, most_steps) = [(100, 35), (500, 4), (1000, 1)][rng.below(3)]
  List.filled_by(rng.between(3, 6), at => {
    line("p{at}", Money.units(step * rng.between(1, most_steps)), rng.between(100, 999))
  })
}

// A bundle is often at a price per unit that others have too.
fn random_bulk_deal(order: [Line], edit rng: random.Rng) -> Promotion {
  if rng.chance(0.4) {
    buy = rng.between(2, 6)
    skus = skus_of(some_of(order, edit rng))
    return multi_buy(skus, buy, pay_for: rng.between(buy / 2, buy - 1))
  }

  parts = List.filled_by(rng.between(1, 3), _ => {
    any_of(skus_of(some_of(order, edit rng)), rng.between(1, 3))
  })

  cents_each = if rng.chance(0.5) { 750 } else { rng.between(300, 2000) }
  bundle(Money.units(cents_each * parts.sum(part => Int(part.quantity))), parts)
}

// No model can price these. But the cheapest price is never more than that of the same units bought
// in two goes, and leaving out a few units tries the neighbors of the plan that was found.
fn expect_bulk_order_priced(seed: u64, limit: Int) {
  var rng = random.new(seed)
  order = random_bulk_order(edit rng)
  deals = List.filled_by(rng.between(3, 4), _ => random_bulk_deal(order, edit rng))
  few = order.map(each => Line { ..each, quantity: rng.between(0, 2) })
  rest = List.filled_by(order.size, at => {
    Line { ..order[at], quantity: order[at].quantity - few[at].quantity }
  })

  expect price(order, deals, limit).total
    <= price(rest, deals, limit).total + PriceList(few, deals).cheapest_price(few)
}

// A rare order needs a little over a tenth of the limit. test/large.sh has the hardest so far.
test "any bulk order under three or four deals is priced well within the limit" (seed: u64) {
  expect_bulk_order_priced(seed, limit: max_steps / 5)
}

test "a fixed sample of those orders is priced within a tenth of the limit" {
  set_time_limit(120s)
  for seed in 0..500 { expect_bulk_order_priced(u64(seed), limit: max_steps / 10) }
}

// Each deal takes a quarter off, so very many plans nearly tie at each price. The expected prices
// came from a separate program, which tries every deal for each unit in turn.
test "a bulk order under multi-buys that give the same share off is priced" {
  order = [
    line("a", 19.99, 888),
    line("b", 14.99, 443),
    line("c", 19.99, 555),
    line("d", 4.99, 994),
    line("e", 14.99, 871),
    line("f", 14.99, 140),
    line("g", 14.99, 446),
  ]

  deals = [
    multi_buy(skus_of(order), 20, pay_for: 15),
    multi_buy(skus_of(order), 16, pay_for: 12),
    multi_buy(["b", "c", "d", "e", "f"], 16, pay_for: 12),
  ]

  expect price(order, deals, max_steps / 10).total == 46_727.47
}

test "a bulk order is priced when such multi-buys list different products" {
  order = [
    line("a", 19.99, 895),
    line("b", 19.99, 379),
    line("c", 4.99, 827),
    line("d", 14.99, 952),
    line("e", 19.99, 142),
    line("f", 14.99, 954),
    line("g", 14.99, 385),
  ]

  deals = [
    multi_buy(["a", "b", "d", "e", "f"], 28, pay_for: 21),
    multi_buy(skus_of(order), 12, pay_for: 9),
    multi_buy(["a", "e", "g"], 8, pay_for: 6),
    multi_buy(["b", "c", "g"], 20, pay_for: 15),
  ]

  expect price(order, deals, max_steps / 10).total == 50_090.99
}

// The linear program takes over half of these steps, so little can be spent on the search first.
test "a bulk order of six products that only the linear program can finish is priced" {
  set_time_limit(120s)
  order = [
    line("a", 15, 572),
    line("b", 15, 284),
    line("c", 10, 654),
    line("d", 10, 182),
    line("e", 20, 520),
    line("f", 10, 936),
  ]

  deals = [
    bundle(60, [
      any_of(["a", "b", "c", "d", "e"], 3),
      any_of(["a"], 2),
      any_of(["d", "e", "f"], 3),
    ]),
    multi_buy(["a", "b", "c", "d"], 6, pay_for: 3),
    bundle(30, [any_of(["a", "b", "c", "d", "f"]), any_of(["c", "f"], 2), any_of(["e"])]),
    bundle(52.50, [
      any_of(["b", "c", "d", "f"], 3),
      any_of(["b", "e", "f"]),
      any_of(skus_of(order), 3),
    ]),
  ]

  expect price(order, deals, max_steps / 10) succeeds
}
