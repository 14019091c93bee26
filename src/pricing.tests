import random
import ./model
import ./samples { amount_off, any_of, bundle, line, multi_buy, percent_off }

test "only the best threshold discount applies" {
  promotions = [amount_off(10, above: 50), percent_off(10, above: 80), amount_off(50, above: 500)]
  expect price([line("coat", 50)], promotions).total == 50
  expect price([line("coat", 90)], promotions).total == 80
  expect price([line("coat", 200)], promotions).applied
    == [Applied { promotion: 1, times: 1, saving: 20 }]
}

test "a percentage is rounded once, on the whole basket" {
  expect price([line("pin", 0.05, 3)], [percent_off(10, above: 0)]).total == 0.13
}

test "the deal that saves most by itself isn't always the one to take" {
  basket = [line("a", 10), line("b", 10), line("c", 10), line("d", 10)]
  promotions = [
    bundle(12, [any_of(["b"]), any_of(["c"])]),
    bundle(15, [any_of(["a"]), any_of(["b"])]),
    bundle(15, [any_of(["c"]), any_of(["d"])]),
  ]

  expect price(basket, promotions).total == 30
}

test "a deal that saves nothing isn't applied" {
  expect price([line("a", 5, 2)], [bundle(each(10, 11), [any_of(["a"], 2)])]).applied == []
}

test "one unit can't fill two parts of a bundle" {
  promotions = [bundle(1, [any_of(["a"]), any_of(["a", "b"])])]
  expect price([line("a", 5)], promotions).total == 5
  expect price([line("a", 5, 3)], promotions).total == 6
}

test "a threshold goes by shelf prices, and its discount comes off the price after deals" {
  promotions = [multi_buy(["shirt"], 3, pay_for: 2), percent_off(10, above: 100)]
  expect price([line("shirt", 40, 3)], promotions).total == 72
}

test "the largest amounts don't overflow" {
  basket = [line("yacht", 999_999_000_000), line("rope", 1, 100_000)]
  promotions = [
    bundle(1_000_000_000_000, [any_of(["yacht", "rope"])]),
    percent_off(99.99, above: 0),
  ]
  expect price(basket, promotions).total == 99_999_910
}

test "no way of using the promotions is cheaper" (seed: u64) {
  var rng = random.new(seed)
  for _ in 0..10 {
    basket = model.random_order(edit rng)
    promotions = model.random_promotions(edit rng)
    expect price(basket, promotions).total == model.cheapest_price(basket, promotions)
  }
}
