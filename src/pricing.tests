import random
import ./budget { TooComplex }
import ./bulk_model { PriceList }
import ./model
import ./money { Money }
import ./samples { amount_off, any_of, bundle, deal_for, line, multi_buy, percent_off }

test "only the best threshold discount applies" {
  promotions = [amount_off(10, above: 50), percent_off(10, above: 80), amount_off(50, above: 500)]
  expect price([line("coat", 50)], promotions).total == 50
  expect price([line("coat", 90)], promotions).total == 80
  expect price([line("coat", 200)], promotions).applied
    == [Applied { promotion: 1, times: 1, saving: 20 }]
}

test "a percentage is rounded once, on the whole basket" {
  expect price([line("pin", 0.05, 3)], [percent_off(10, above: 0)]).total == 0.13
}

test "the deal that saves most by itself isn't always the one to take" {
  basket = [line("a", 10), line("b", 10), line("c", 10), line("d", 10)]
  promotions = [
    bundle(12, [any_of(["b"]), any_of(["c"])]),
    bundle(15, [any_of(["a"]), any_of(["b"])]),
    bundle(15, [any_of(["c"]), any_of(["d"])]),
  ]

  expect price(basket, promotions).total == 30
}

test "a deal that saves nothing isn't applied" {
  expect price([line("a", 5, 2)], [bundle(each(10, 11), [any_of(["a"], 2)])]).applied == []
}

test "one unit can't fill two parts of a bundle" {
  promotions = [bundle(1, [any_of(["a"]), any_of(["a", "b"])])]
  expect price([line("a", 5)], promotions).total == 5
  expect price([line("a", 5, 3)], promotions).total == 6
}

test "a threshold goes by shelf prices, and its discount comes off the price after deals" {
  promotions = [multi_buy(["shirt"], 3, pay_for: 2), percent_off(10, above: 100)]
  expect price([line("shirt", 40, 3)], promotions).total == 72
}

test "the largest amounts don't overflow" {
  basket = [line("yacht", 999_999_000_000), line("rope", 1, 100_000)]
  promotions = [
    bundle(1_000_000_000_000, [any_of(["yacht", "rope"])]),
    percent_off(99.99, above: 0),
  ]
  expect price(basket, promotions).total == 99_999_910
}

test "no way of using the promotions is cheaper" (seed: u64) {
  var rng = random.new(seed)
  for _ in 0..10 {
    basket = model.random_order(edit rng)
    promotions = model.random_promotions(edit rng)
    expect price(basket, promotions).total == model.cheapest_price(basket, promotions)
  }
}

test "a limit gives the cheapest price or none, and never a guess" (seed: u64) {
  var rng = random.new(seed)
  basket = model.random_order(edit rng)
  promotions = model.random_promotions(edit rng)
  unlimited = price(basket, promotions)
  cheapest = model.cheapest_price(basket, promotions)
  expect price(basket, promotions, limit: 0) fails TooComplex {}
  for _ in 0..10 {
    limit = rng.between(0, 2 * unlimited.steps)
    pricing = price(basket, promotions, limit) catch _ { continue }
    expect pricing.total == cheapest and pricing.steps <= limit
    expect pricing == unlimited
  }
}

test "the two slow pricers agree" (seed: u64) {
  var rng = random.new(seed)
  basket = model.random_order(edit rng)
  promotions = model.random_promotions(edit rng)
  expect PriceList(basket, promotions).cheapest_price(basket)
    == model.cheapest_price(basket, promotions)
}

// Prices a random order under rival deals, and then what's kept as its units come back.
fn expect_cheapest_in_bulk(seed: u64, products: Int, most_each: Int) {
  var rng = random.new(seed)
  var kept = bulk_model.random_order(edit rng, products, most_each)
  promotions = bulk_model.random_rivals(edit rng, kept)
  prices = PriceList(kept, promotions)
  for _ in 0..3 {
    expect price(kept, promotions).total == prices.cheapest_price(kept)
    for edit each in kept { each.quantity -= rng.between(0, each.quantity.ceil_div(3)) }
  }
}

test "no way is cheaper with up to 500 units of one product" (seed: u64) {
  expect_cheapest_in_bulk(seed, products: 1, most_each: 500)
}

test "no way is cheaper with up to 40 units each of two products" (seed: u64) {
  expect_cheapest_in_bulk(seed, products: 2, most_each: 40)
}

test "no way is cheaper with up to 8 units each of four products" (seed: u64) {
  expect_cheapest_in_bulk(seed, products: 4, most_each: 8)
}

test "no way is cheaper with up to 2 units each of eight products" (seed: u64) {
  expect_cheapest_in_bulk(seed, products: 8, most_each: 2)
}

// A hundred sevens would save 300.00, and leave three units over.
test "the better deal gives up a set if that lets its rival save more" {
  promotions = [multi_buy(["a"], 7, pay_for: 4), multi_buy(["a"], 5, pay_for: 3)]
  expect price([line("a", 1, 703)], promotions).applied == [
    Applied { promotion: 0, times: 99, saving: 297 },
    Applied { promotion: 1, times: 2, saving: 4 },
  ]
}

// The 3 for 2 saves more on each "a", but the "b" is only in a set if the bundle takes two of them.
test "a weaker deal can need all but one unit of a batch that suits both" {
  promotions = [multi_buy(["a"], 3, pay_for: 2), bundle(22, [any_of(["a", "b"], 3)])]
  expect price([line("a", 10, 5), line("b", 9)], promotions).total == 20 + 22
}

// Neither model can price 50 products, but departments that share no deal can be priced one by one.
test "an order from ten departments costs the sum of their cheapest prices" (seed: u64) {
  var rng = random.new(seed)
  var basket = List<Line>(), promotions = List<Promotion>(), expected: Money = 0
  for department in 0..10 {
    prefix = "{department}-"
    lines = model.random_order(edit rng).map(each => Line { ..each, sku: "{prefix}{each.sku}" })
    deals = model.random_promotions(edit rng).filter_map(promotion => deal_for(prefix, promotion))
    expected += PriceList(lines, deals).cheapest_price(lines)
    basket.append(lines)
    promotions.append(deals)
  }

  rng.shuffle(edit basket)
  rng.shuffle(edit promotions)
  expect price(basket, promotions).total == expected
}
