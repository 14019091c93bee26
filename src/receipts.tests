// Receipts that are put together from sections, each of which is compared with itself alone.
import random
import ./money { Money }
import ./order { Item, Line }
import ./pricing { Pricing, price }
import ./promotions { Promotion }
import ./sale { Sale }
import ./samples { any_of, bundle, deal_for, line, multi_buy, skus_of, some_of }
import ./settlement { Settlement, settle }

// Some products and their deals: one section, or a receipt with several.
data Goods { order: List<Line>, deals: List<Promotion> }

fn Goods.renamed(self, prefix: Str) -> Goods {
  Goods {
    order: @order.map(each => Line { ..each, sku: "{prefix}{each.sku}" }),
    deals: @deals.filter_map(deal => deal_for(prefix, deal)),
  }
}

// With only two prices, there are often several cheapest combinations.
fn random_section(edit rng: random.Rng, most_each: Int) -> Goods {
  order = List.filled_by(rng.between(2, 4), at => {
    line("p{at}", Money(5 * rng.between(1, 2)), rng.between(most_each.ceil_div(3), most_each))
  })

  Goods { order, deals: List.filled_by(rng.between(1, 4), _ => random_deal(edit rng, order)) }
}

fn random_deal(edit rng: random.Rng, order: [Line]) -> Promotion {
  skus = skus_of(order)
  if rng.chance(0.4) {
    buy = rng.between(2, 4)
    return multi_buy(some_of(skus, edit rng), buy, pay_for: rng.between(1, buy - 1))
  }

  parts = List.filled_by(rng.between(1, 2), _ => any_of(some_of(skus, edit rng), rng.between(1, 2)))
  bundle(Money(5 * rng.between(1, parts.sum(part => Int(part.quantity)))), parts)
}

// Many products under two multi-buys, which the search finds easy and the linear program doesn't.
fn random_books(edit rng: random.Rng) -> Goods {
  order = List.filled_by(rng.between(20, 30), at => line("p{at}", Money(10 + at)))
  skus = skus_of(order)
  Goods { order, deals: [multi_buy(skus, 4, pay_for: 3), multi_buy(skus, 6, pay_for: 4)] }
}

// One is of books, and a quarter are in bulk.
fn random_sections(edit rng: random.Rng, count: Int) -> List<Goods> {
  List.filled_by(count, at => {
    most_each = if at % 4 == 0 { 900 } else { 3 }
    section = if at == 1 { random_books(edit rng) } else { random_section(edit rng, most_each) }
    section.renamed("{at}-")
  })
}

// Mixes the lists together, and keeps each one's own order.
fn riffled<T: Copy>(lists: [List<T>], edit rng: random.Rng) -> List<T> {
  var turns = List<Int>(), taken = List.filled(lists.size, 0), mixed = List<T>()
  for at, list in lists { turns.grow_by(list.size, at) }
  rng.shuffle(edit turns)
  for at in turns {
    mixed.push(lists[at][taken[at]])
    taken[at] += 1
  }

  mixed
}

fn receipt_of(sections: [Goods], edit rng: random.Rng) -> Goods {
  order = riffled(sections.map(section => section.order), edit rng)
  Goods { order, deals: riffled(sections.map(section => section.deals), edit rng) }
}

// Which units each deal takes, in words that don't depend on their places in the file.
fn takings(pricing: Pricing) -> List<Text> {
  picks = pricing.plan.map(pick => {
    deal = pricing.deals[pick.deal]
    "{pick.count} of {pricing.lines[pick.line].sku} in part {pick.part} of {deal.parts} {deal.charge}"
  })

  picks.sorted()
}

test "a section's deals take the same units on any receipt as they do alone" (seed: u64) {
  var rng = random.new(seed)
  sections = random_sections(edit rng, 24)
  receipt = receipt_of(sections, edit rng)
  expect takings(price(receipt.order, receipt.deals))
    == sections.flat_map(section => takings(price(section.order, section.deals))).sorted()
}

// The check of the plan is the only work that grows faster than the receipt, and is slight here.
test "a receipt is priced with little more than the work of its sections alone" (seed: u64) {
  var rng = random.new(seed)
  sections = random_sections(edit rng, 8)
  alone = sections.map(section => price(section.order, section.deals))
  receipt = receipt_of(sections, edit rng)
  limit = alone.sum(pricing => pricing.steps) + 20_000
  expect price(receipt.order, receipt.deals, limit).total == alone.sum(pricing => pricing.total)
}

fn Goods.settled(self, returning: [Item]) -> Settlement {
  settle(Sale { order: @order, paid: 0, promotions: @deals }, returning)
}

// A third of the time, nothing comes back.
fn random_return(section: Goods, edit rng: random.Rng) -> List<Item> {
  count = rng.below(3)
  rng.sample(section.order, count).map(each => Item { sku: each.sku })
}

test "after a return, a section's deals take the same units on any receipt as alone" (seed: u64) {
  var rng = random.new(seed)
  sections = random_sections(edit rng, 40)
  returns = sections.map(section => random_return(section, edit rng))
  settlement = receipt_of(sections, edit rng).settled(returns.flat_map(items => items))
  shown = takings(settlement.pricing)
  at_purchase = takings(settlement.at_purchase else panic("the receipt is easy to price"))
  for at, section in sections {
    own = shown.filter(taking => taking.contains(" of {at}-"))
    expect own == takings(section.settled(returns[at]).pricing)
    if returns[at].is_empty() {
      expect own == at_purchase.filter(taking => taking.contains(" of {at}-"))
    }
  }
}

// Checking a kit with so many parts takes more steps than this limit allows.
test "a section that's too complex, and has all come back, changes no other's units" (seed: u64) {
  var rng = random.new(seed)
  sections = random_sections(edit rng, 24)
  returning = sections.flat_map(section => random_return(section, edit rng))
  easy = receipt_of(sections, edit rng)
  sale = Sale {
    order: easy.order + [line("nail", 1, 35_000)],
    paid: 0,
    promotions: easy.deals + [bundle(1, List.filled(35_000, any_of(["nail"])))],
  }

  settlement = settle(sale, returning + [Item { sku: "nail", quantity: 35_000 }], 1_000_000_000)
  expect settlement.at_purchase is none
  expect takings(settlement.pricing) == takings(easy.settled(returning).pricing)
}
