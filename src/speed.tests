// Orders that a search could get lost in, though their cheapest price is easy to see.
import random
import tasks
import ./bulk_model { PriceList }
import ./money { Money }
import ./order { Line, Quantity, Sku }
import ./pricing { price }
import ./promotions { Part, Promotion }
import ./samples { any_of, bundle, line, multi_buy }

// The test fails if pricing goes over these limits, which are far above what it should need.
fn price_promptly(basket: [Line], promotions: [Promotion]) -> Money {
  tasks.isolated(
    limits: tasks.Limits { cpu: :total(10s), memory: 128 << 20 },
    () => price(basket, promotions).total,
  )
}

fn skus_of(lines: [Line]) -> List<Sku> { lines.map(each => each.sku) }

// Products at 10.00, 11.00 and so on.
fn products(prefix: Str, count: Int, each_of: Int) -> List<Line> {
  List.filled_by(count, at => line("{prefix}{at}", Money(10 + at), each_of))
}

test "a three-course meal deal for a banquet is priced promptly" {
  courses = ["starter", "main", "dessert"].map(course => products(course, 4, each_of: 200))
  meal = bundle(25, courses.map(course => any_of(skus_of(course))))
  expect price_promptly(courses.flat_map(course => course), [meal]) == 800 * 25
}

// Products that no other range shares, and how many of their units go in each set of a bundle.
data Range { lines: List<Line>, per_set: Quantity }

// Prices are often round, so that ties come up.
fn random_ranges(edit rng: random.Rng, count: Int) -> List<Range> {
  (most_products, most_each) = if rng.chance(0.5) { (20, 3) } else { (4, 200) }
  List.filled_by(count, range => {
    lines = List.filled_by(rng.between(1, most_products), at => {
      cents = if rng.chance(0.5) { rng.between(0, 4) * 500 } else { rng.between(1, 2000) }
      line("{range}-{at}", Money.units(cents), rng.between(1, most_each))
    })

    Range { lines, per_set: rng.between(1, 3) }
  })
}

// With only one bundle, each set takes the dearest units that are left, for as long as that pays.
fn cheapest_with_one_bundle(ranges: [Range], set_price: Money) -> Money {
  var units =
    ranges.map(range => range.lines.flat_map(each => List.filled(each.quantity, each.price.units)))
  for edit prices in units { prices.sort() }
  var total = units.sum(prices => prices.sum())
  loop {
    var shelf = 0
    for at, range in ranges {
      for _ in 0..range.per_set { shelf += units[at].pop() else return Money.units(total) }
    }

    total -= max(shelf - set_price.units, 0)
  }
}

test "any one bundle whose parts share no product is priced promptly" (seed: u64) {
  var rng = random.new(seed)
  count = rng.between(2, 8)
  ranges = random_ranges(edit rng, count)
  set_price = Money.units(rng.between(0, 1500 * ranges.sum(range => range.per_set)))
  deal = bundle(set_price, ranges.map(range => any_of(skus_of(range.lines), range.per_set)))
  expect price_promptly(ranges.flat_map(range => range.lines), [deal])
    == cheapest_with_one_bundle(ranges, set_price)
}

test "a pick-any-six box that's written as six parts is priced promptly" {
  wines = products("wine", 30, each_of: 2)
  box = bundle(50, List.filled(6, any_of(skus_of(wines))))
  expect price_promptly(wines, [box]) == 10 * 50
}

// Each part lists its products in its own order, and perhaps one that wasn't bought.
fn spelled_out(range: Range, edit rng: random.Rng) -> List<Part> {
  var parts = List<Part>(), left = Int(range.per_set)
  while left > 0 {
    var skus = skus_of(range.lines)
    if rng.chance(0.3) { skus.push("unsold {left}") }
    rng.shuffle(edit skus)
    quantity = rng.between(1, min(left, 2))
    parts.push(any_of(skus, quantity))
    left -= quantity
  }

  parts
}

test "a bundle is priced as promptly when its parts are split into smaller ones" (seed: u64) {
  var rng = random.new(seed)
  count = rng.between(1, 3)
  var ranges = random_ranges(edit rng, count), parts = List<Part>()
  for edit range in ranges {
    range.per_set = rng.between(1, 8)
    parts.append(spelled_out(range, edit rng))
  }

  rng.shuffle(edit parts)
  set_price = Money.units(rng.between(0, 1500 * ranges.sum(range => range.per_set)))
  expect price_promptly(ranges.flat_map(range => range.lines), [bundle(set_price, parts)])
    == cheapest_with_one_bundle(ranges, set_price)
}

test "two multi-buys that tie are priced promptly on many units" {
  promotions = [multi_buy(["screw"], 3, pay_for: 2), multi_buy(["screw"], 6, pay_for: 4)]
  expect price_promptly([line("screw", 1, 100_001)], promotions) == 66_668
}

// The tiers often save the same share of the price, which leaves the search most to choose from.
fn random_tier(edit rng: random.Rng, screws: Line) -> Promotion {
  scale = rng.between(1, 4)
  buy = rng.between(3, 5) * scale
  pay_for = buy - scale
  if rng.chance(0.5) {
    multi_buy([screws.sku], buy, pay_for)
  } else {
    bundle(screws.price * pay_for, [any_of([screws.sku], buy)])
  }
}

test "any quantity tiers on one product are priced promptly" (seed: u64) {
  var rng = random.new(seed)
  basket = [line("screw", Money.units(rng.between(1, 500)), rng.between(20_000, 50_000))]
  tiers = List.filled_by(rng.between(2, 4), _ => random_tier(edit rng, basket[0]))
  expect price_promptly(basket, tiers) == PriceList(basket, tiers).cheapest_price(basket)
}
