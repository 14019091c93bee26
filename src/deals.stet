// Deals are the promotions that use up items: multi-buys and bundles. This module says which ways
// of sharing a basket among them are allowed, and what each way saves.
part proofs/deals

import ./money { Amount, Money }
import ./order { Line, Quantity }
import ./promotions { Part, Parts, Promotion }
import ./rules {
  cents_saved, copies, free_cents, has_dearest_first, is_listed, keeps_the_rules, sets_in, picks_of,
  stands_for, unit_prices, units_for_part, units_from_line,
}

// Each set of units that fills all the parts earns the deal once. A multi-buy has a single part.
pub data Deal {
  promotion: Size,  // its position among the promotions
  parts: Parts,
  charge: Charge,
}
  where if charge is :dearest(pay_for) {
    parts.size == 1 and pay_for < parts[0].quantity
  } else {
    true
  }

// What one set costs.
pub type Charge = fixed(Amount) | dearest(units: Quantity)

// Some units of a line, put toward one part of a deal. A list of these is a plan.
pub data Pick { deal: Size, part: Size, line: Size, count: Quantity }

pub fn deals_among(promotions: [Promotion]) -> List<Deal> {
  // Each multi-buy and bundle becomes one deal with the same terms, and there are no others.
  claim every deal in result {
    deal.promotion < promotions.size and stands_for(deal, promotions[deal.promotion])
  }

  claim every at, promotion in promotions {
    if promotion is :multi_buy(_) | :bundle(_) { result.any(deal => deal.promotion == at) }
  }

  claim result.all_distinct(deal => deal.promotion)

  var deals = List<Deal>()
  for at, promotion in promotions {
    match promotion {
      :multi_buy(offer) => {
        part = Part { skus: offer.skus, quantity: offer.buy }
        deals.push(Deal { promotion: at, parts: [part], charge: :dearest(offer.pay_for) })
      }
      :bundle(offer) =>
        deals.push(Deal { promotion: at, parts: offer.parts, charge: :fixed(offer.price) })
      :amount_off(_) | :percent_off(_) => {}
    }
  }

  deals
}

// Whether the plan gives each deal only whole sets of its own products, and uses no unit twice.
pub fn is_allowed(plan: [Pick], basket: [Line], deals: [Deal]) -> Bool {
  claim result == keeps_the_rules(plan, basket, deals)

  for at, pick in plan {
    invariant every earlier in plan[..at] { is_listed(earlier, basket, deals) }

    part = deals.get(pick.deal)?.parts.get(pick.part) else return false
    line = basket.get(pick.line) else return false
    if not part.skus.has(line.sku) { return false }
  }

  for at, line in basket {
    if plan.sum(pick => if pick.line == at { pick.count } else { 0 }) > line.quantity {
      return false
    }
  }

  for at, deal in deals {
    picks = plan.filter(pick => pick.deal == at)
    sets = deal.sets(picks)
    for position, part in deal.parts {
      if units_in_part(picks, position) != sets * part.quantity { return false }
    }
  }

  true
}

fn units_in_part(picks: [Pick], part: Size) -> Int {
  claim result == units_for_part(picks, part)

  picks.sum(pick => if pick.part == part { pick.count } else { 0 })
}

// How many times this deal's picks earn it.
pub fn Deal.sets(self, picks: [Pick]) -> Int {
  claim result == sets_in(picks, self)

  units_in_part(picks, 0) / @parts[0].quantity
}

// What this deal's picks save on their shelf price. They have to be from an allowed plan.
pub fn Deal.saving(self, picks: [Pick], basket: [Line]) -> Money {
  claim if has_dearest_first(basket) { result.units == cents_saved(picks, self, basket) }

  match @charge {
    :fixed(price) => {
      proof sum_by_pick(picks, basket, cents => cents)
      picks.sum(pick => basket[pick.line].price * pick.count) - price * @sets(picks)
    }
    :dearest(pay_for) => {
      // Forming sets from the dearest unit down makes each free unit as dear as it can be.
      row = picks.sorted_by(pick => -basket[pick.line].price)
      buy = @parts[0].quantity
      var saving: Money = 0, taken = 0
      for at, pick in row {
        invariant taken == prices_by_pick(row[..at], basket).size
        invariant saving.units == free_cents(prices_by_pick(row[..at], basket), buy, pay_for)

        proof free_cents_of_copies(
          prices_by_pick(row[..at], basket),
          cents_at(basket, pick.line),
          pick.count,
          buy,
          pay_for,
        )
        saving += basket[pick.line].price * free_units(taken, pick.count, buy, pay_for)
        taken += pick.count
      }

      prove if has_dearest_first(basket) {
        prices_by_pick(row, basket) == unit_prices(picks, basket)
      } by {
        sorted_picks_follow_the_basket(row, picks, basket)
      }

      saving
    }
  }
}

// In a row of units where each `buy` of them begin with `pay_for` paid ones, how many are free of
// the `count` that follow the first `taken`.
pub fn free_units(taken: Int, count: Int, buy: Quantity, pay_for: Quantity) -> Int {
  free_in_first(taken + count, buy, pay_for) - free_in_first(taken, buy, pay_for)
}

fn free_in_first(units: Int, buy: Quantity, pay_for: Quantity) -> Int {
  claim if units >= 0 and pay_for <= buy { result == free_places(units, buy, pay_for) }

  proof free_places_by_sets(units, buy, pay_for)
  units / buy * (buy - pay_for) + max(units % buy - pay_for, 0)
}
