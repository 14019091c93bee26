// A second slow pricer, for orders with many units of a few products. It shares no code with the
// real one. It counts units where model.tests tells them apart, so it can price hundreds of them.
import random
import ./model { after_best_discount }
import ./money { Money }
import ./order { Line, Sku }
import ./promotions { Hundredths, Promotion }
import ./samples { amount_off, any_of, bundle, line, multi_buy, percent_off, skus_of, some_of }

// One set that earns a deal: how many units of each line it has, and what it costs.
data Offer { counts: List<Int>, cents: Int }

// The cheapest price, before threshold discounts, of every basket that could be kept of an order.
pub type PriceList { order: List<Line>, promotions: List<Promotion>, cents: List<Int> }

// A basket is either bought at shelf prices, or is one set and a smaller basket.
pub fn PriceList.new(take order: List<Line>, take promotions: List<Promotion>) -> PriceList {
  offers = promotions.flat_map(promotion => offers_of(promotion, order))
  offsets = offers.map(offer => position_of(offer.counts, order))
  var cents = List<Int>(), counts = List.filled(order.size, 0)
  loop {
    var best = shelf_cents(counts, order)
    for at, offer in offers {
      if fits(offer.counts, counts) {
        best = min(best, offer.cents + cents[cents.size - offsets[at]])
      }
    }

    cents.push(best)
    if not advance(edit counts, order) { return PriceList { order, promotions, cents } }
  }
}

// `kept` has to have the order's lines, in the same order.
pub fn PriceList.cheapest_price(self, kept: [Line]) -> Money {
  counts = kept.map(each => Int(each.quantity))
  shelf = Money.units(shelf_cents(counts, @order))
  after_best_discount(@cents[position_of(counts, @order)], shelf, @promotions)
}

// Baskets are listed as an odometer counts, with the first line turning fastest.
fn position_of(counts: [Int], order: [Line]) -> Int {
  var position = 0
  for at, each in reverse order { position = position * (each.quantity + 1) + counts[at] }
  position
}

// Moves on to the next basket, or returns false after the last.
fn advance(edit counts: [Int], order: [Line]) -> Bool {
  for at, each in order {
    counts[at] = (counts[at] + 1) % (each.quantity + 1)
    if counts[at] > 0 { return true }
  }

  false
}

fn fits(needed: [Int], held: [Int]) -> Bool {
  for at, count in needed {
    if count > held[at] { return false }
  }

  true
}

fn shelf_cents(counts: [Int], order: [Line]) -> Int {
  var cents = 0
  for at, each in order { cents += each.price.units * counts[at] }
  cents
}

fn offers_of(promotion: Promotion, order: [Line]) -> List<Offer> {
  match promotion {
    :multi_buy(deal) => ways_to_fill(List.filled(deal.buy, deal.skus), order).map(counts => {
      var prices = List<Int>()
      for at, each in order { prices.grow_by(counts[at], each.price.units) }
      Offer { counts, cents: prices.sorted().last_items(deal.pay_for).sum() }
    })
    :bundle(deal) => {
      places = deal.parts.flat_map(part => List.filled(part.quantity, part.skus))
      ways_to_fill(places, order).map(counts => Offer { counts, cents: deal.price.units })
    }
    :amount_off(_) | :percent_off(_) => []
  }
}

// Each place takes one unit of any of its skus.
fn ways_to_fill(places: [List<Sku>], order: [Line]) -> List<List<Int>> {
  var ways: List<List<Int>> = [List.filled(order.size, 0)]
  for skus in places {
    var longer = Set<List<Int>>()
    for way in ways {
      for at, each in order {
        if not skus.has(each.sku) or way[at] == each.quantity { continue }
        var counts = copy way
        counts[at] += 1
        longer.add(counts)
      }
    }

    ways = longer.keys()
  }

  ways
}

// An order of this many products, with between half of `most_each` and all of it on each line.
pub fn random_order(edit rng: random.Rng, products: Int, most_each: Int) -> List<Line> {
  List.filled_by(products, at => {
    cents = if rng.chance(0.5) { rng.between(0, 4) * 500 } else { rng.between(500, 2000) }
    line("p{at}", Money.units(cents), rng.between(most_each.ceil_div(2), most_each))
  })
}

// Two to four deals and a threshold discount. Most of the deals save something, and about as much
// as each other, so the cheapest price tends to need several of them.
pub fn random_rivals(edit rng: random.Rng, order: [Line]) -> List<Promotion> {
  var promotions = List.filled_by(rng.between(2, 4), _ => random_deal(edit rng, order))
  shelf = order.sum(each => each.price.units * each.quantity)
  above = Money.units(rng.between(0, shelf))
  promotions.push(
    if rng.chance(0.5) {
      amount_off(Money.units(rng.between(0, shelf / 4)), above)
    } else {
      percent_off(Hundredths.units(rng.between(0, 5000)), above)
    }
  )

  rng.shuffle(edit promotions)
  promotions
}

fn random_deal(edit rng: random.Rng, order: [Line]) -> Promotion {
  if rng.chance(0.5) {
    buy = rng.between(2, 7)
    skus = skus_of(some_of(order, edit rng, at_most: 3))
    return multi_buy(skus, buy, pay_for: rng.between(buy / 2, buy - 1))
  }

  var shelf = 0
  parts = List.filled_by(rng.between(1, 3), _ => {
    lines = some_of(order, edit rng, at_most: 3)
    quantity = rng.between(1, 3)
    shelf += lines[0].price.units * quantity
    any_of(skus_of(lines), quantity)
  })

  bundle(Money.units(shelf * rng.between(12, 19) / 20), parts)
}
