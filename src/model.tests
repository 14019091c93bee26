// A slow and obvious pricer, which shares no code with the real one, and small sales to try it on.
import random
import ./money { Money }
import ./order { Line, Sku }
import ./promotions { Hundredths, Part, Promotion }
import ./samples { amount_off, any_of, bundle, line, multi_buy, percent_off, some_of }

data Unit { sku: Text, cents: Int }

// Tries every way to group the units, with every threshold discount or none.
pub fn cheapest_price(basket: [Line], promotions: [Promotion]) -> Money {
  units = basket.flat_map(each => List.filled(each.quantity, Unit {
    sku: each.sku,
    cents: each.price.units,
  }))

  shelf = Money.units(units.sum(unit => unit.cents))
  after_best_discount(cheapest_grouping(units, promotions), shelf, promotions)
}

// What's left of a subtotal, in cents, after whichever threshold discount takes off most.
pub fn after_best_discount(subtotal: Int, shelf: Money, promotions: [Promotion]) -> Money {
  var best = subtotal
  for promotion in promotions {
    if promotion is :amount_off(offer) and shelf > offer.above {
      best = min(best, max(subtotal - offer.amount.units, 0))
    }

    if promotion is :percent_off(offer) and shelf > offer.above {
      best = min(best, subtotal * (10_000 - offer.percent.units) / 10_000)
    }
  }

  Money.units(best)
}

// Each subset of the units is a bit mask. It's either one set, or splits into two smaller subsets.
fn cheapest_grouping(units: [Unit], promotions: [Promotion]) -> Int {
  var best = List<Int>()
  for mask in 0..(1 << units.size) {
    var members = List<Unit>()
    for at, unit in units {
      if ((mask >> at) & 1) == 1 { members.push(unit) }
    }

    var cents = price_as_one_set(members, promotions), half = (mask - 1) & mask
    while half > 0 {
      cents = min(cents, best[half] + best[mask - half])
      half = (half - 1) & mask
    }

    best.push(cents)
  }

  best[best.size - 1]
}

fn price_as_one_set(units: [Unit], promotions: [Promotion]) -> Int {
  var best = units.sum(unit => unit.cents)
  for promotion in promotions {
    if promotion is :multi_buy(offer)
        and units.size == offer.buy
        and units.all(unit => offer.skus.has(unit.sku)) {
      best = min(best, units.map(unit => unit.cents).sorted().last_items(offer.pay_for).sum())
    }

    if promotion is :bundle(offer)
        and fills(units, offer.parts.flat_map(part => List.filled(part.quantity, part))) {
      best = min(best, offer.price.units)
    }
  }

  best
}

// Whether the units can be matched one for one with the places.
fn fills(units: [Unit], places: [Part]) -> Bool {
  if units.size != places.size { return false }
  for at, unit in units {
    if places[0].skus.has(unit.sku) and fills(units[..at] + units[at + 1..], places[1..]) {
      return true
    }
  }

  units.is_empty()
}

// With only a few products, promotions often compete for them.
const skus: List<Sku> = ["a", "b", "c", "d", "e"]

// Up to 9 units. Prices are often round, so that ties and exact thresholds come up.
pub fn random_order(edit rng: random.Rng) -> List<Line> {
  var order = skus.map(sku => line(sku, random_price(edit rng, 8), 0))
  for _ in 0..rng.between(1, 9) { order[rng.below(skus.size)].quantity += 1 }
  order
}

pub fn random_promotions(edit rng: random.Rng) -> List<Promotion> {
  List.filled_by(rng.between(1, 5), _ => random_promotion(edit rng))
}

fn random_promotion(edit rng: random.Rng) -> Promotion {
  match rng.below(8) {
    0..=2 => {
      buy = rng.between(2, 5)
      multi_buy(some_of(skus, edit rng), buy, pay_for: rng.between(1, buy - 1))
    }
    3..=5 => {
      parts =
        List.filled_by(rng.between(1, 3), _ => any_of(some_of(skus, edit rng), rng.between(1, 2)))
      bundle(random_price(edit rng, 12), parts)
    }
    6 => amount_off(random_price(edit rng, 10), above: random_price(edit rng, 25))
    else => percent_off(Hundredths.units(rng.between(0, 10_000)), above: random_price(edit rng, 25))
  }
}

fn random_price(edit rng: random.Rng, most: Int) -> Money {
  if rng.chance(0.6) {
    Money(rng.between(0, most))
  } else {
    Money.units(rng.between(0, most * 100))
  }
}
