// The rules of multi-buys and bundles, as the claims state them. None of this is ever run, so it
// can go a unit at a time. It calls none of the code that it judges.
import ./deals { Deal, Pick }
import ./order { Line, Quantity }
import ./promotions { Part, Promotion }

// Whether the deal has this promotion's terms.
pub spec fn stands_for(deal: Deal, promotion: Promotion) -> Bool {
  match promotion {
    :multi_buy(offer) => deal.parts == [Part { skus: offer.skus, quantity: offer.buy }]
      and deal.charge == :dearest(offer.pay_for)
    :bundle(offer) => deal.parts == offer.parts and deal.charge == :fixed(offer.price)
    :amount_off(_) | :percent_off(_) => false
  }
}

// Whether the plan gives each deal only whole sets of its own products, and uses no unit twice.
pub spec fn keeps_the_rules(plan: [Pick], basket: [Line], deals: [Deal]) -> Bool {
  every pick in plan { is_listed(pick, basket, deals) }
    and every at, line in basket { units_from_line(plan, at) <= line.quantity }
    and every at, deal in deals { are_whole_sets(picks_of(plan, at), deal) }
}

// Whether the pick's product is one that its part of its deal lists.
pub spec fn is_listed(pick: Pick, basket: [Line], deals: [Deal]) -> Bool {
  pick.line < basket.size
    and pick.deal < deals.size
    and pick.part < deals[pick.deal].parts.size
    and deals[pick.deal].parts[pick.part].skus.has(basket[pick.line].sku)
}

// One deal's picks.
pub spec fn picks_of(plan: [Pick], deal: Int) -> [Pick] { plan.filter(pick => pick.deal == deal) }

pub spec fn units_from_line(picks: [Pick], line: Int) -> Int {
  picks.sum(pick => if pick.line == line { pick.count } else { 0 })
}

pub spec fn units_for_part(picks: [Pick], part: Int) -> Int {
  picks.sum(pick => if pick.part == part { pick.count } else { 0 })
}

pub spec fn sets_in(picks: [Pick], deal: Deal) -> Int {
  units_for_part(picks, 0) / deal.parts[0].quantity
}

pub spec fn are_whole_sets(picks: [Pick], deal: Deal) -> Bool {
  every at, part in deal.parts {
    units_for_part(picks, at) == sets_in(picks, deal) * part.quantity
  }
}

// What a deal's picks save on their shelf price, in cents, if the basket has its dearest line
// first.
pub spec fn cents_saved(picks: [Pick], deal: Deal, basket: [Line]) -> Int {
  prices = unit_prices(picks, basket)
  match deal.charge {
    :fixed(price) => prices.sum() - price.units * sets_in(picks, deal)
    :dearest(pay_for) => free_cents(prices, deal.parts[0].quantity, pay_for)
  }
}

// What a multi-buy gives away of a row of units: in each `buy`, those after the first `pay_for`.
pub spec fn free_cents(prices: [Int], buy: Quantity, pay_for: Quantity) -> Int {
  last = prices.last() else return 0
  earlier = prices[..prices.size - 1]
  free_cents(earlier, buy, pay_for) + if earlier.size % buy >= pay_for { last } else { 0 }
}

// The shelf price of each picked unit, in cents, in the basket's order.
pub spec fn unit_prices(picks: [Pick], basket: [Line]) -> [Int] {
  last = basket.last() else return []
  earlier = basket[..basket.size - 1]
  unit_prices(picks, earlier) + copies(last.price.units, units_from_line(picks, earlier.size))
}

pub spec fn copies(cents: Int, count: Int) -> [Int] { range_list(0, count).map(_ => cents) }

pub spec fn has_dearest_first(basket: [Line]) -> Bool {
  every at in 1..basket.size { basket[at - 1].price >= basket[at].price }
}

// What all the deals save together, in cents.
pub spec fn cents_saved_by(plan: [Pick], basket: [Line], deals: [Deal]) -> Int {
  range_list(0, deals.size).sum(at => cents_saved(picks_of(plan, at), deals[at], basket))
}
