import random
import ./bulk_model
import ./model
import ./pricing { price }
import ./promotions { Promotion }
import ./samples { amount_off, any_of, bundle, line, multi_buy, taxed }
import ./tax_model

fn taxable(basket: [Line], promotions: [Promotion]) -> List<Money> {
  levies_on(price(basket, promotions)).map(levy => levy.taxable)
}

test "each rate's tax is rounded once, and a half goes up" {
  basket = [taxed(5, "a", 0.05), taxed(5, "b", 0.05), taxed(10, "c", 0.04)]
  expect levies_on(price(basket, []))
    == [Levy { rate: 10, taxable: 0.04, tax: 0 }, Levy { rate: 5, taxable: 0.10, tax: 0.01 }]
}

test "a rate is listed if an item has it, even one that costs nothing" {
  basket = [line("bread", 2), taxed(0, "milk", 1), taxed(5, "bag", 0), taxed(20, "wine", 9, 0)]
  expect levies_on(price(basket, []))
    == [Levy { rate: 5, taxable: 0, tax: 0 }, Levy { rate: 0, taxable: 3, tax: 0 }]
}

test "a multi-buy's saving comes off the rate of its cheapest unit" {
  basket = [taxed(20, "a", 3, 2), taxed(5, "b", 2)]
  expect taxable(basket, [multi_buy(["a", "b"], 3, pay_for: 2)]) == [6, 0]
}

test "at one price, the higher rates are free first over all of a multi-buy's sets" {
  basket = [taxed(5, "a", 1, 5), taxed(20, "b", 1, 2), taxed(10, "c", 1, 2)]
  expect taxable(basket, [multi_buy(["a", "b", "c"], 3, pay_for: 2)]) == [0, 1, 5]
}

test "the units that a multi-buy takes don't go by their rates, which can change the tax" {
  two_for_one = multi_buy(["a", "b", "c"], 2, pay_for: 1)
  high_rate_in_set = [taxed(5, "a", 10), taxed(5, "b", 10), taxed(20, "c", 10)]
  high_rate_left_out = [taxed(20, "c", 10), taxed(5, "a", 10), taxed(5, "b", 10)]
  expect total_tax(levies_on(price(high_rate_in_set, [copy two_for_one]))) == 1
  expect total_tax(levies_on(price(high_rate_left_out, [two_for_one]))) == 2.50
}

// Set by set, the higher rate would get all three cents.
test "a bundle's saving is split once, over all its sets" {
  basket = [taxed(20, "a", 1, 3), taxed(5, "b", 1, 3)]
  expect taxable(basket, [bundle(1.99, [any_of(["a"]), any_of(["b"])])]) == [2.98, 2.99]
}

test "a threshold discount is split by what each rate has left after deals" {
  basket = [taxed(20, "a", 10, 2), taxed(5, "b", 30)]
  expect taxable(basket, [amount_off(4, above: 0), multi_buy(["a"], 2, pay_for: 1)]) == [9, 27]
}

test "the largest amounts are taxed exactly" {
  basket = [taxed(100, "yacht", 999_999_000_000), taxed(99.999, "rope", 1, 1_000_000)]
  expect total_tax(levies_on(price(basket, []))) == 999_999_999_990
}

fn expect_as_modeled(basket: [Line], promotions: [Promotion]) {
  pricing = price(basket, promotions)
  expect levies_on(pricing) == tax_model.levies(basket, promotions, pricing)
}

test "the tax on a small basket agrees with the model" (seed: u64) {
  var rng = random.new(seed)
  for _ in 0..20 {
    order = model.random_order(edit rng)
    basket = tax_model.with_random_rates(order, edit rng)
    expect_as_modeled(basket, model.random_promotions(edit rng))
  }
}

test "the tax on many sets of units at a few prices agrees with the model" (seed: u64) {
  var rng = random.new(seed)
  order =
    List.filled_by(6, at => line("p{at}", Money.units(199 * rng.between(1, 3)), rng.between(1, 12)))
  basket = tax_model.with_random_rates(order, edit rng)
  expect_as_modeled(basket, bulk_model.random_rivals(edit rng, basket))
}
