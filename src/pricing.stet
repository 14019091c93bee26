// The cheapest price of a basket of items: deals first, and then one threshold discount. A lower
// subtotal never ends in a higher price, so the two can be chosen one after the other.
part proofs/pricing

import ./budget { max_steps }
import ./deals { Deal, Pick, deals_among, is_allowed }
import ./money { Amount }
import ./order { Line, shelf_total }
import ./plans { Found, best_plan }
import ./promotions { Promotion, Selection }
import ./rules {
  are_whole_sets, cents_saved, cents_saved_by, has_dearest_first, is_listed, keeps_the_rules,
  sets_in, picks_of, unit_prices, units_for_part,
}

pub data Pricing {
  shelf: Amount,
  lines: List<Line>,  // the basket, from the dearest down
  deals: List<Deal>,  // the ones that were on offer
  plan: List<Pick>,   // the units of those lines that went to each of those deals
  subtotal: Amount,   // after deals
  applied: List<Applied>,
  total: Amount,
  steps: Int,  // the work that it took
}

// Whether no promotion is among the applied ones twice, or without having been used.
pub spec fn Pricing.lists_each_once(self) -> Bool {
  @applied.all_distinct(applied => applied.promotion)
    and every applied in @applied { applied.times > 0 }
}

// Whether the plan keeps the rules, and the figures follow from it.
pub spec fn Pricing.adds_up(self) -> Bool {
  has_dearest_first(@lines)
    and keeps_the_rules(@plan, @lines, @deals)
    and @shelf == @lines.sum(line => line.price * line.quantity)
    and @subtotal.units == @shelf.units - cents_saved_by(@plan, @lines, @deals)
    and @total <= @subtotal
}

// A promotion that lowered the price.
pub data Applied {
  promotion: Size,  // its position among the promotions
  times: Int,
  saving: Amount,
}

// The basket has to be an order, or what's kept of one. This fails with TooComplex, and never
// settles for a dearer price, if the cheapest would take more than `limit` steps to find.
pub fn price(basket: [Line], promotions: [Promotion], limit: Int = max_steps) -> Pricing {
  // An empty basket is always priced, at nothing, whatever the limit.
  claim if basket.all(line => line.quantity == 0) { succeeds and result.total == 0 }

  // It's the price under the search's plan.
  claim if succeeds {
    best_plan(dearest_first(basket), deals_among(promotions), limit) returns found
      and result == price_by(found, basket, promotions)
  }

  price_by(best_plan(dearest_first(basket), deals_among(promotions), limit), basket, promotions)
}

// The search only proposes a plan. It's checked and priced here, by the deals' own rules.
// `discounts` has the threshold discounts to choose from.
pub fn price_by(
  found: Found,
  basket: [Line],
  promotions: [Promotion],
  discounts: Selection = :all,
) -> Pricing {
  // Nothing costs more than it does on the shelf, so an empty basket is free.
  claim result.total <= result.shelf
    and result.shelf == basket.sum(line => line.price * line.quantity)

  // The savings that are shown account for every cent of the difference.
  claim result.shelf - result.applied.sum(applied => applied.saving) == result.total

  // The deals take off just what the plan earns, and that plan keeps the rules.
  claim result.plan == found.picks
    and keeps_the_rules(result.plan, dearest_first(basket), deals_among(promotions))
    and result.subtotal.units
      == result.shelf.units
        - cents_saved_by(result.plan, dearest_first(basket), deals_among(promotions))

  // Then at most one threshold discount comes off, and no other on offer would take off more.
  claim result.total == result.subtotal or any at, promotion in promotions {
    discounts.has(at)
      and result.total == result.subtotal - promotion.discount(result.shelf, result.subtotal)
  }

  claim every at, promotion in promotions {
    if discounts.has(at) {
      result.total <= result.subtotal - promotion.discount(result.shelf, result.subtotal)
    }
  }

  // Each saving that's shown is one that the basket earns, and no promotion is shown twice.
  claim every applied in result.applied {
    is_earned_deal(applied, result.plan, dearest_first(basket), deals_among(promotions))
      or (discounts.has(applied.promotion)
        and is_earned_discount(applied, promotions, result.shelf, result.subtotal))
  }

  claim result.lists_each_once()

  // The lines, deals and steps that it keeps are the ones that it was given.
  claim result.lines == dearest_first(basket)
    and result.deals == deals_among(promotions)
    and result.steps == found.steps
    and result.adds_up()

  shelf = shelf_total(basket) else panic("an order's total is checked when it's read")
  lines = dearest_first(basket)
  deals = deals_among(promotions)
  Found { picks: plan, steps } = found
  if not is_allowed(plan, lines, deals) { panic("the search should only find allowed plans") }

  var applied = applied_deals(plan, lines, deals)
  subtotal: Amount = shelf - applied.sum(deal => deal.saving)
  var total = subtotal
  if best_discount(promotions, discounts, shelf, subtotal) is some(discount) {
    total -= discount.saving
    applied.push(discount)
  }

  Pricing { shelf, lines, deals, plan, subtotal, applied, total, steps }
}

spec fn is_earned_deal(applied: Applied, plan: [Pick], lines: [Line], deals: [Deal]) -> Bool {
  applied.saving > 0 and applied.times > 0 and any at, deal in deals {
    applied.promotion == deal.promotion
      and applied.times == sets_in(picks_of(plan, at), deal)
      and applied.saving.units == cents_saved(picks_of(plan, at), deal, lines)
  }
}

spec fn is_earned_discount(
  applied: Applied,
  promotions: [Promotion],
  shelf: Amount,
  subtotal: Amount,
) -> Bool {
  applied.saving > 0
    and applied.times == 1
    and applied.promotion < promotions.size
    and applied.saving == promotions[applied.promotion].discount(shelf, subtotal)
}

pub fn dearest_first(basket: [Line]) -> List<Line> {
  claim is_permutation(result, basket) and has_dearest_first(result)

  basket.sorted_by(line => -line.price)
}

fn applied_deals(plan: [Pick], lines: [Line], deals: [Deal]) -> List<Applied> {
  proved require has_dearest_first(lines), keeps_the_rules(plan, lines, deals)
  proved require deals.all_distinct(deal => deal.promotion)
  claim result.sum(applied => applied.saving.units) == cents_saved_by(plan, lines, deals)
  claim every applied in result { is_earned_deal(applied, plan, lines, deals) }
  claim result.all_distinct(applied => applied.promotion)

  var applied = List<Applied>()
  for at, deal in deals {
    invariant applied.sum(each => each.saving.units)
      == range_list(0, at).sum(each => cents_saved(picks_of(plan, each), deals[each], lines))
    invariant every each in applied { is_earned_deal(each, plan, lines, deals) }
    invariant every each in applied {
      any earlier in 0..at { deals[earlier].promotion == each.promotion }
    }

    invariant applied.all_distinct(each => each.promotion)

    picks = plan.filter(pick => pick.deal == at)
    prove picks == picks_of(plan, at)
    saving: Amount = deal.saving(picks, lines)
    if saving > 0 {
      proof no_saving_without_a_set(plan, lines, deals, at)
      applied.push(Applied { promotion: deal.promotion, times: deal.sets(picks), saving })
    }
  }

  applied
}

// Threshold discounts don't stack. The largest applies, or the first of those that tie.
fn best_discount(
  promotions: [Promotion],
  offered: Selection,
  shelf: Amount,
  subtotal: Amount,
) -> Applied? {
  claim (result?.saving else 0) <= subtotal
  claim every at, promotion in promotions {
    if offered.has(at) {
      promotion.discount(shelf, subtotal) <= (result?.saving else 0)
    }
  }

  claim if result is some(best) {
    offered.has(best.promotion)
      and is_earned_discount(best, promotions, shelf, subtotal)
      and every at, earlier in promotions[..best.promotion] {
        if offered.has(at) { earlier.discount(shelf, subtotal) < best.saving }
      }
  }

  var best: Applied? = none
  for at, promotion in promotions {
    if not offered.has(at) { continue }
    saving = promotion.discount(shelf, subtotal)
    if saving > (best?.saving else 0) { best = Applied { promotion: at, times: 1, saving } }
  }

  best
}
