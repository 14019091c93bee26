import random
import ./model
import ./sale { Visit }
import ./samples { amount_off, line, taxed }
import ./tax_model

const shirt = Item { sku: "shirt" }

fn three_shirts(paid: Amount, take returns: List<Visit> = []) -> Sale {
  Sale { order: [line("shirt", 20, 3)], paid, returns }
}

test "with no promotions, an item is refunded at its shelf price" {
  expect settle(three_shirts(60), [shirt]).refund_now == 20
}

test "earlier refunds are taken off" {
  settlement = settle(three_shirts(60, [Visit { items: [shirt], refunded: 20 }]), [shirt])
  expect settlement.total_refund == 40
  expect settlement.refund_now == 20
}

test "an earlier refund that was too large is owed back" {
  expect settle(three_shirts(60, [Visit { items: [shirt], refunded: 25 }]), []).refund_now == -5
}

test "the total refund stops at zero, and at the payment" {
  expect settle(three_shirts(30), [shirt]).total_refund == 0
  expect settle(three_shirts(30), [shirt, shirt, shirt]).total_refund == 30
}

test "what came back on an earlier visit can't come back again" {
  sale = three_shirts(60, [Visit { items: [shirt, shirt], refunded: 40 }])
  expect settle(sale, [shirt, shirt]) fails :too_many("shirt", 3, 4)
}

test "a return that loses a threshold discount makes an earlier refund too generous" {
  var sale = Sale {
    order: [line("coat", 98), line("scarf", 15), line("socks", 5)],
    paid: 98,
    promotions: [amount_off(20, above: 100)],
  }

  scarf = Item { sku: "scarf" }
  expect settle(sale, [scarf]).refund_now == 15
  sale.returns = [Visit { items: [scarf], refunded: 15 }]
  expect settle(sale, [Item { sku: "socks" }]).refund_now == -15
}

// Brings the units back in a random order, over a random number of visits, and records each visit
// as a clerk would. Returns what the customer is left holding in refunds.
fn return_over_visits(edit sale: Sale, take units: List<Item>, edit rng: random.Rng) -> Money {
  rng.shuffle(edit units)
  loop {
    items = units.split_off(rng.between(0, units.size))
    settlement = settle(sale, items)
    tax = settlement.tax?.refund_now
    sale.returns.push(Visit { items, refunded: settlement.refund_now, tax })
    if units.is_empty() { return sale.returns.sum(visit => visit.refunded) }
  }
}

test "however the items come back, the refunds add up to the spec's total" (seed: u64) {
  var rng = random.new(seed)
  order = model.random_order(edit rng)
  promotions = model.random_promotions(edit rng)
  paid = if rng.chance(0.7) {
    model.cheapest_price(order, promotions)
  } else {
    Money.units(rng.below(5000))
  }

  var kept = copy order, returned = List<Item>(), the_rest = List<Item>()
  for edit each in kept {
    count = rng.between(0, each.quantity)
    each.quantity -= count
    returned.append(List.filled(count, Item { sku: each.sku }))
    the_rest.append(List.filled(each.quantity, Item { sku: each.sku }))
  }

  expected = max(paid - model.cheapest_price(kept, promotions), 0)
  for _ in 0..3 {
    var sale = Sale { order, paid, promotions }
    expect return_over_visits(edit sale, returned, edit rng) == expected
    expect return_over_visits(edit sale, the_rest, edit rng) == paid
  }
}

// What this visit refunds, and the part of it that's tax.
fn refund_and_tax(sale: Sale, sku: Str) -> (Money, Money) {
  settlement = settle(sale, [Item { sku }])
  (settlement.refund_now, settlement.tax?.refund_now else panic("the sale is taxed"))
}

fn lamp_and_bulb(paid: Amount, tax_paid: Amount) -> Sale {
  Sale { order: [taxed(8, "lamp", 50), taxed(8, "bulb", 10)], paid, tax_paid }
}

test "an item is refunded with its own tax" {
  expect refund_and_tax(lamp_and_bulb(64.80, 4.80), "bulb") == (10.80, 0.80)
}

test "the tax part stops at zero, and at the total refund" {
  expect refund_and_tax(lamp_and_bulb(63, 3), "bulb") == (9, 0)
  expect refund_and_tax(lamp_and_bulb(54.50, 4.80), "bulb") == (0.50, 0.50)
  expect refund_and_tax(lamp_and_bulb(53, 4.80), "bulb") == (0, 0)
}

test "in any order, the same returns end at the same total and the same tax" (seed: u64) {
  var rng = random.new(seed)
  untaxed = model.random_order(edit rng)
  order = tax_model.with_random_rates(untaxed, edit rng)
  promotions = model.random_promotions(edit rng)
  paid = Money.units(rng.below(8000))
  tax_paid = Money.units(rng.between(0, paid.units))
  var units = order.flat_map(each => List.filled(each.quantity, Item { sku: each.sku }))
  rng.shuffle(edit units)
  the_rest = units.split_off(rng.between(0, units.size))
  deliveries: List<Amount?> = [none, Money.units(rng.between(0, (paid - tax_paid).units))]
  for delivery in deliveries {
    at_once = settle(Sale { order, paid, tax_paid, delivery, promotions }, units)
    for _ in 0..3 {
      var sale = Sale { order, paid, tax_paid, delivery, promotions }
      expect return_over_visits(edit sale, units, edit rng) == at_once.total_refund
      expect net_tax(sale.returns) == at_once.tax?.total_refund
      expect return_over_visits(edit sale, the_rest, edit rng) == paid
      expect net_tax(sale.returns) == tax_paid
    }
  }
}

test "the delivery is charged until the last item comes back" {
  var sale = Sale { ..three_shirts(66.95), delivery: 6.95 }
  expect settle(sale, []).refund_now == 0
  expect settle(sale, [shirt, shirt]).refund_now == 40
  expect settle(sale, [shirt, shirt, shirt]).refund_now == 66.95

  sale.returns = [Visit { items: [shirt, shirt], refunded: 40 }]
  expect settle(sale, [shirt]).refund_now == 26.95
}

test "keeping only an item that costs nothing still keeps the delivery charged" {
  sale = Sale { order: [line("shirt", 20), line("sticker", 0)], paid: 25, delivery: 5 }
  expect settle(sale, [shirt]).refund_now == 20
}

test "an order with no units has nothing to charge a delivery with" {
  order = each(List<Line>(), [line("shirt", 20, 0)])
  expect settle(Sale { order, paid: 5, delivery: 5 }, []).refund_now == 5
}

test "the tax part stops at the total refund that the delivery leaves" {
  expect refund_and_tax(Sale { ..lamp_and_bulb(69.80, 4.80), delivery: 5 }, "bulb") == (10.80, 0.80)
  expect refund_and_tax(Sale { ..lamp_and_bulb(59.50, 4.80), delivery: 5 }, "bulb") == (0.50, 0.50)
  expect refund_and_tax(Sale { ..lamp_and_bulb(58, 4.80), delivery: 5 }, "bulb") == (0, 0)
}

test "the largest delivery and prices are settled exactly" {
  order = [taxed(100, "yacht", 999_999_999_999), taxed(100, "rope", 1)]
  sale = Sale { order, paid: 1_000_000_000_000, tax_paid: 0, delivery: 1_000_000_000_000 }
  expect refund_and_tax(sale, "rope") == (0, 0)
  expect settle(sale, [Item { sku: "rope" }, Item { sku: "yacht" }]).refund_now == sale.paid
}
