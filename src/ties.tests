import random
import ./model
import ./money { Money }
import ./order { Item }
import ./pricing { price }
import ./sale { Sale }
import ./samples {
  amount_off, any_of, bundle, line, multi_buy, percent_off, skus_of, some_of, taxed,
}
import ./settlement { settle }
import ./tax_model

// With so few amounts, promotions often tie. The large discounts can also hide a difference between
// deals, by rounding it away or by taking the price down to nothing.
fn close_rival(edit rng: random.Rng, order: [Line]) -> Promotion {
  skus = skus_of(some_of(order, edit rng))
  match rng.below(8) {
    0..=2 => multi_buy(skus, rng.between(2, 3), pay_for: 1)
    3..=5 => bundle(Money(5 * rng.between(1, 3)), [any_of(skus, rng.between(1, 3))])
    6 => amount_off(Money(5 * rng.between(1, 4)), above: Money(10 * rng.between(0, 4)))
    else => percent_off(if rng.chance(0.7) { 50 } else { 99.9 }, above: Money(10 * rng.below(5)))
  }
}

fn positions(pricing: Pricing) -> List<Size> { pricing.applied.map(applied => applied.promotion) }

test "without any deal that's shown as new, the kept items would cost more" (seed: u64) {
  var rng = random.new(seed)
  for _ in 0..20 {
    order = List.filled_by(4, at => line("p{at}", Money(5 * rng.between(1, 2)), rng.between(1, 2)))
    promotions = List.filled_by(rng.between(2, 6), _ => close_rival(edit rng, order))
    returning = rng.sample(order, 2).map(each => Item { sku: each.sku })
    settlement = settle(Sale { order, paid: 100, promotions }, returning)
    cheapest = model.cheapest_price(settlement.kept, promotions)
    expect settlement.pricing.total == cheapest

    before = positions(settlement.at_purchase else panic("a small order can be priced"))
    new = positions(settlement.pricing).filter(at => not before.has(at))
    for doubted in new {
      others = (before + new).filter(at => at != doubted).map(at => promotions[at])
      expect model.cheapest_price(settlement.kept, others) > cheapest
    }
  }
}

test "of threshold discounts that tie and are both new, the first in the file is shown" {
  promotions = [percent_off(10, above: 50), amount_off(10, above: 50), amount_off(30, above: 100)]
  sale = Sale { order: [line("shirt", 20, 6)], paid: 90, promotions }
  expect positions(settle(sale, [Item { sku: "shirt" }]).pricing) == [0]
}

test "a tie that the limit leaves undecided shows the cheapest that was found" {
  promotions = [amount_off(10, above: 50), percent_off(10, above: 75)]
  kept = [line("shirt", 20, 5)]
  cheapest = price(kept, promotions)
  order = [line("shirt", 20, 6)]
  whole = price(order, promotions)
  expect positions(favor_purchase(cheapest, whole, order, kept, promotions, limit: 1_000_000))
    == [1]
  expect favor_purchase(cheapest, whole, order, kept, promotions, limit: 0) == cheapest
}

// Either deal saves 10.00 on what's kept, but the multi-buy takes it all off the taxed mug.
test "tax follows the purchase's deal, even if a new one that ties would be taxed less" {
  pair = bundle(10, [any_of(["mug", "pot"]), any_of(["tea"])])
  rival = multi_buy(["mug", "tea"], 2, pay_for: 1)
  order = [taxed(20, "mug", 10), line("tea", 10), line("pot", 30)]
  promotions: List<Promotion> = if each(true, false) { [pair, rival] } else { [rival, pair] }
  sale = Sale { order, paid: 22, tax_paid: 2, promotions }
  expect settle(sale, [Item { sku: "pot" }]).kept_price() == 11
}

// Without a shirt, the two deals on clothes tie. The ham and wine have two cheapest combinations.
test "a tie in one section doesn't change the tax in another" {
  order = [
    line("ham", 10, 3),
    taxed(20, "wine", 10, 3),
    line("shirt", 20, 2),
    line("wool-socks", 8),
    line("socks", 5),
  ]

  promotions = [
    multi_buy(["wine"], 3, pay_for: 1),
    multi_buy(["ham", "wine"], 5, pay_for: 2),
    multi_buy(["shirt", "wool-socks", "socks"], 3, pay_for: 2),
    multi_buy(["wool-socks", "socks"], 2, pay_for: 1),
  ]

  sale = Sale { order, paid: 77, tax_paid: 2, promotions }
  expect settle(sale, []).refund_now == 0
  expect settle(sale, [Item { sku: "shirt" }]).refund_now == 17
}

// The whole order is too complex for this limit, as checking a kit of so many parts takes more.
test "a tie favors the purchase even if another section is too complex to price" {
  order = [line("shirt", 20, 2), line("wool-socks", 8), line("socks", 5), line("nail", 1, 9000)]
  promotions = [
    multi_buy(["shirt", "wool-socks", "socks"], 3, pay_for: 2),
    multi_buy(["wool-socks", "socks"], 2, pay_for: 1),
    bundle(1, List.filled(9000, any_of(["nail"]))),
  ]

  returning = [Item { sku: "shirt" }, Item { sku: "nail", quantity: 9000 }]
  settlement = settle(Sale { order, paid: 46, promotions }, returning, 50_000_000)
  expect settlement.at_purchase is none
  expect positions(settlement.pricing) == [0]
}

test "among ties, rates don't change what's shown, and the tax is that of what's shown" (
  seed: u64,
) {
  var rng = random.new(seed)
  for _ in 0..20 {
    plain = List.filled_by(4, at => line("p{at}", Money(5 * rng.between(1, 2)), rng.between(1, 2)))
    order = tax_model.with_random_rates(plain, edit rng)
    promotions = List.filled_by(rng.between(2, 6), _ => close_rival(edit rng, order))
    returning = rng.sample(order, 2).map(each => Item { sku: each.sku })
    untaxed = settle(Sale { order: plain, paid: 100, promotions }, returning).pricing
    settlement = settle(Sale { order, paid: 100, tax_paid: 10, promotions }, returning)
    shown = settlement.pricing
    expect shown.plan == untaxed.plan and shown.applied == untaxed.applied
    expect shown.steps == untaxed.steps
    expect settlement.tax?.levies == tax_model.levies(settlement.kept, promotions, shown)
  }
}
